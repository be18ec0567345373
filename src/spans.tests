fn bounds(first: Number, last: Number, prefix: Number) -> List<(Int, Int)> {
  range = Range { segment: "s", side: :left, first, last }
  beginning_with(range, prefix).map(span => (span.lowest, span.highest))
}

test "there's a span for each length of number, on the range's own side" {
  expect bounds(1, 123, 1) == [(1, 1), (11, 19), (101, 123)]
  expect bounds(124, 2, 1) == [(10, 18), (100, 124)]
  expect bounds(2, 8, 3) == [] and bounds(2, 28, 3) == []
}

test "only 0 begins with 0" {
  expect bounds(0, 200, 0) == [(0, 0)] and bounds(1, 99, 0) == []
}

test "the longest numbers are found" {
  expect bounds(1, 999_999_999, 99_999_999)
    == [(99_999_999, 99_999_999), (999_999_991, 999_999_999)]
}

test "the spans hold the numbers whose text begins that way" (first: u8, houses: u8, prefix: u8) {
  last = Int(first) + 2 * Int(houses)
  var found = List<Int>(), expected = List<Int>()
  for (lowest, highest) in bounds(first, last, prefix) {
    for number in lowest..=highest by 2 { found.push(number) }
  }

  for number in Int(first)..=last by 2 {
    if "{number}".starts_with("{prefix}") { expected.push(number) }
  }

  expect found == expected
}
