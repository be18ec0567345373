// Finds the house numbers in a range that begin with some digits. A range can hold half a billion
// numbers, so they're worked out as a few spans and never listed.
import ./ranges { House, Number, Range }

// Every second number from `lowest` to `highest`, all of which are in `range`.
pub data Span { range: Range, lowest: Number, highest: Number }
  where range.lowest() <= lowest <= highest <= range.highest()
    and lowest % 2 == range.first % 2
    and highest % 2 == range.first % 2

pub fn Span.count(self) -> Int { (@highest - @lowest) / 2 + 1 }

pub spec fn Span.holds(self, number: Int) -> Bool {
  @lowest <= number <= @highest and number % 2 == @lowest % 2
}

pub fn Span.houses(self) -> List<House> {
  claim every house: House {
    result.has(house) == (@holds(house.number) and @range.has(house))
  }

  var found = List<House>()
  for index in 0..@count() {
    invariant every house: House {
      found.has(house) == (@lowest <= house.number < @lowest + 2 * index and @range.has(house))
    }

    found.push(@range.house(@lowest + 2 * index) else panic("a span is part of its range"))
  }

  found
}

// Whether dropping some of the last digits of `number`, or none of them, leaves `prefix`.
pub spec fn begins_with(number: Int, prefix: Int) -> Bool { begins_between(number, prefix, prefix) }

spec fn begins_between(number: Int, low: Int, high: Int) -> Bool {
  claim if result { number >= low and (high != 0 or number <= 0) }

  low <= number <= high or (number >= 10 and begins_between(number / 10, low, high))
}

pub fn whole(range: Range) -> Span {
  claim result.range == range and every number: Int { result.holds(number) == range.holds(number) }

  Span { range, lowest: range.lowest(), highest: range.highest() }
}

// For a prefix of 4, these are the range's share of 4, of 40 to 49, of 400 to 499 and so on.
pub fn beginning_with(range: Range, prefix: Number) -> List<Span> {
  claim every span in result { span.range == range }
  claim every number: Int {
    result.any(span => span.holds(number)) == (range.holds(number) and begins_with(number, prefix))
  }

  var found = List<Span>(), low: Int = prefix, high: Int = prefix
  while low <= range.highest() {
    invariant high < 2 * low or high == 0
    invariant every number: Int {
      (range.holds(number) and begins_with(number, prefix))
        == (found.any(span => span.holds(number))
          or (range.holds(number) and begins_between(number, low, high)))
    }

    // What's still to find is either as long as `low` and `high`, or longer.
    prove every number: Int { prefix == 0 or is_here_or_longer(number, low, high) } by {
      if prefix > 0 { here_or_longer(number, low, high) }
    }

    if between(range, low, high) is some(span) { found.push(span) }
    if prefix == 0 { break }  // No longer number begins with 0.
    (low, high) = (low * 10, high * 10 + 9)
  }

  found
}

fn between(range: Range, low: Int, high: Int) -> Span? {
  var lowest = max(low, range.lowest()), highest = min(high, range.highest())
  if lowest % 2 != range.first % 2 { lowest += 1 }
  if highest % 2 != range.first % 2 { highest -= 1 }
  if lowest > highest { return none }
  Span { range, lowest, highest }
}

// A number that begins with 4 is either 4, or begins with one of 40 to 49.
spec fn is_here_or_longer(number: Int, low: Int, high: Int) -> Bool {
  begins_between(number, low, high)
    == (low <= number <= high or (number >= 10 and begins_between(number, low * 10, high * 10 + 9)))
}

proof fn here_or_longer(number: Int, low: Int, high: Int) {
  require low >= 1
  claim is_here_or_longer(number, low, high)

  if number >= 10 { here_or_longer(number / 10, low, high) }
}

// The digit that follows `prefix` in a longer number that begins with it.
pub spec fn digit_after(number: Int, prefix: Int) -> Int {
  claim if number >= 0 { 0 <= result <= 9 }
  claim if number != prefix and begins_with(number, prefix) {
    prefix != 0 and begins_with(number, prefix * 10 + result)
  }

  if number < 10 or number / 10 == prefix { number % 10 } else { digit_after(number / 10, prefix) }
}

pub spec fn first_digit(number: Int) -> Int {
  claim if number >= 0 { 0 <= result <= 9 and begins_with(number, result) }

  if number < 10 { number } else { first_digit(number / 10) }
}

// A number that begins with 47 also begins with 4.
pub proof fn begins_with_less(number: Int, prefix: Int, digit: Int) {
  require prefix >= 1 and 0 <= digit <= 9
  claim if begins_with(number, prefix * 10 + digit) { begins_with(number, prefix) }

  if number >= 10 { begins_with_less(number / 10, prefix, digit) }
}
