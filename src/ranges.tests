fn position_of(number: Number, first: Number, last: Number) -> Position? {
  Range { segment: "s", side: :left, first, last }.house(number)?.position
}

test "a number matches only a range of its own odd or even side" {
  expect position_of(4, 1, 9) is none and position_of(5, 2, 10) is none
  expect position_of(5, 1, 9) == 500 and position_of(6, 2, 10) == 500
}

test "a number past either end doesn't match" {
  expect position_of(1, 3, 9) is none and position_of(11, 3, 9) is none
  expect position_of(1, 9, 3) is none and position_of(11, 9, 3) is none
}

test "a house stands in the middle of its plot" {
  expect position_of(1, 1, 9) == 100 and position_of(9, 1, 9) == 900
  expect position_of(7, 7, 7) == 500
}

test "numbers may count down along the segment" {
  expect position_of(9, 9, 1) == 100 and position_of(3, 9, 1) == 700
}

test "the widest range stays on its segment" {
  expect position_of(0, 0, 999_999_998) == 0 and position_of(999_999_998, 0, 999_999_998) == 999
}
