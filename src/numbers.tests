fn speller_after(ends: [(Number, Number)], digits: [Digit]) -> NumberSpeller {
  ranges = ends.map(((first, last)) => Range { segment: "from {first}", side: :left, first, last })
  var speller = NumberSpeller.new(ranges)
  for digit in digits { speller = speller.after(digit) }
  speller
}

test "only the digits of the range's own odd or even side are offered" {
  expect speller_after([(1, 25)], []).next_digits == [1, 2, 3, 5, 7, 9]
  expect speller_after([(1, 25)], [2]).next_digits == [1, 3, 5]
  expect speller_after([(1, 25), (22, 20)], [2]).next_digits == [0, 1, 2, 3, 5]
}

test "forced digits are filled in, even before the first choice" {
  expect speller_after([(1201, 1239)], []).typed == 12
  expect speller_after([(1, 9), (407, 407)], [4]).typed == 407
}

test "filling stops at a whole number, even if only one digit can follow" {
  speller = speller_after([(1, 11)], [1])
  expect speller.typed == 1 and speller.next_digits == [1]
  expect speller.houses().map(house => house.number) == [1, 11]
  expect speller.exact_houses().map(house => house.number) == [1]
}

test "nothing follows 0, or the ninth digit" {
  expect speller_after([(0, 200)], [0]).next_digits == []
  expect speller_after([(999_999_999, 999_999_999)], []).next_digits == []
}

test "a number in two ranges is two houses" {
  speller = speller_after([(1, 9), (7, 3)], [5])
  expect speller.count() == 2
  expect speller.exact_houses().map(house => house.segment) == ["from 1", "from 7"]
}

test "the numbers that are left are previewed from the lowest" {
  expect speller_after([(101, 109), (19, 1), (10, 12)], [1]).matches.map(span => span.lowest)
    == [1, 10, 11, 101]
}

test "a huge range is counted without being listed" {
  expect speller_after([(1, 999_999_999)], []).count() == 500_000_000
  expect speller_after([(1, 999_999_999)], [7]).count() == 55_555_556
}
