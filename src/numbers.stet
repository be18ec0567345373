// Narrows a street's house numbers a digit at a time, and fills in the digits that are forced.
import ./ranges { House, Number, Range, is_on }
import ./spans { Span }

pub type Digit = Int where 0 <= it <= 9

// `typed` is none until there's a digit, and `matches` has the numbers that begin with it.
pub type NumberSpeller {
  pub readonly ranges: List<Range>,
  pub readonly typed: Number?,
  pub readonly matches: List<Span>,
  pub readonly next_digits: List<Digit>,
}
  claim every span in @matches {
    @ranges.has(span.range) and every number: Int {
      if span.holds(number) { span.range.holds(number) and starts_as(number, @typed) }
    }
  }

  claim every range in @ranges {
    every number: Int {
      if range.holds(number) and starts_as(number, @typed) {
        any span in @matches { span.range == range and span.holds(number) }
      }
    }
  }

  // A digit is offered once if it leads to a house, and otherwise not at all.
  claim every at in 1..@next_digits.size { @next_digits[at - 1] < @next_digits[at] }
  claim every digit: Digit {
    @next_digits.has(digit) == any house: House {
      is_on(@ranges, house) and goes_on_with(house.number, @typed, digit)
    }
  }

spec fn starts_as(number: Int, typed: Number?) -> Bool {
  if typed is some(prefix) { spans.begins_with(number, prefix) } else { true }
}

// Whether `digit` comes straight after `typed` in this number.
pub spec fn goes_on_with(number: Int, typed: Number?, digit: Digit) -> Bool {
  claim if result { starts_as(number, typed) } by {
    if typed is some(prefix) and prefix > 0 { spans.begins_with_less(number, prefix, digit) }
  }

  typed != 0 and spans.begins_with(number, (typed else 0) * 10 + digit)
}

// Whether this house is on the street, and its number begins with what's been typed.
pub spec fn NumberSpeller.has_left(self, house: House) -> Bool {
  is_on(@ranges, house) and starts_as(house.number, @typed)
}

pub spec fn NumberSpeller.is_exactly(self, house: House) -> Bool {
  @has_left(house) and @typed == house.number
}

// Whether filling in has gone as far as it can: a number ends here, or no one digit is the only way
// on.
pub spec fn NumberSpeller.is_filled_in(self) -> Bool {
  any house: House { @is_exactly(house) } or @next_digits.size != 1
}

// The digit of this number that comes straight after `typed`.
pub spec fn next_digit(number: Number, typed: Number?) -> Digit {
  claim if starts_as(number, typed) and typed != number { goes_on_with(number, typed, result) }

  if typed is some(prefix) { spans.digit_after(number, prefix) } else { spans.first_digit(number) }
}

// Until a house's whole number has been typed, its next digit is offered.
pub proof fn next_digit_is_offered(speller: NumberSpeller, house: House) {
  require speller.has_left(house) and speller.typed != house.number
  claim speller.next_digits.has(next_digit(house.number, speller.typed))
}

pub fn NumberSpeller.new(ranges: [Range]) -> NumberSpeller {
  claim every house: House { result.has_left(house) == is_on(ranges, house) }
  claim result.is_filled_in()

  narrow(ranges, none).with_forced_digits()
}

pub fn NumberSpeller.after(self, digit: Digit) -> NumberSpeller {
  require @next_digits.has(digit)

  // Exactly the houses that go on with this digit are left, whatever is filled in after it.
  claim every house: House {
    result.has_left(house) == (@has_left(house) and goes_on_with(house.number, @typed, digit))
  }

  claim (result.typed else -1) > (@typed else -1) and result.is_filled_in()

  narrow(@ranges, extended(@typed, digit)).with_forced_digits()
}

// A number that's in two ranges counts as two houses.
pub fn NumberSpeller.count(self) -> Int { @matches.sum(span => span.count()) }

// Every span has a house, so this needn't add up a long list of them.
pub fn NumberSpeller.has_at_most(self, limit: u8) -> Bool {
  claim never panics

  @matches.size <= limit and @matches.sum(span => span.count()) <= limit
}

// Lists every house that's left, so see how many there are first.
pub fn NumberSpeller.houses(self) -> List<House> {
  claim every house: House { result.has(house) == @has_left(house) }

  @matches.flat_map(span => span.houses())
}

// The houses whose whole number has been typed. There's one for each range that holds it.
pub fn NumberSpeller.exact_houses(self) -> List<House> {
  claim every house: House { result.has(house) == @is_exactly(house) }

  number = @typed else return []
  @ranges.filter_map(range => range.house(number))
}

// A digit isn't forced if the driver might want to stop here, as at 1 beside 11.
fn NumberSpeller.forced_digit(self) -> Digit? {
  claim (result is none) == @is_filled_in()
  claim if result is some(forced) {
    @next_digits.has(forced) and every house: House {
      if @has_left(house) { goes_on_with(house.number, @typed, forced) }
    }
  }

  [only] = @next_digits else return none
  prove every house: House {
    if @has_left(house) and @typed != house.number { goes_on_with(house.number, @typed, only) }
  } by {
    next_digit_is_offered(self, house)
  }

  if @exact_houses().is_empty() { only } else { none }
}

fn NumberSpeller.with_forced_digits(take self) -> NumberSpeller {
  claim every house: House { result.has_left(house) == (old self).has_left(house) }
  claim (result.typed else -1) >= (old @typed else -1) and result.is_filled_in()

  var speller = self
  while speller.forced_digit() is some(digit) {
    decreases 999_999_999 - (speller.typed else -1)

    speller = narrow(speller.ranges, extended(speller.typed, digit))
  }

  speller
}

// Returns none if no house number could begin that way.
fn extended(typed: Number?, digit: Digit) -> Number? {
  claim if result is some(longer) { longer % 10 == digit and longer / 10 == (typed else 0) }
  claim every number: Number {
    goes_on_with(number, typed, digit) == (result is not none and starts_as(number, result))
  }

  number = typed else return digit
  if number == 0 { none } else { Number.of(number * 10 + digit) }
}

fn narrow(ranges: [Range], typed: Number?) -> NumberSpeller {
  claim result.ranges == ranges and result.typed == typed

  var matches = if typed is some(prefix) {
    ranges.flat_map(range => spans.beginning_with(range, prefix))
  } else {
    ranges.map(range => spans.whole(range))
  }

  matches.sort_by_int(span => span.lowest)

  var next_digits = List<Digit>()
  for digit in 0..10 {
    if extended(typed, digit) is some(prefix) and has_house(ranges, prefix) {
      next_digits.push(digit)
    }
  }

  NumberSpeller { ranges, typed, matches, next_digits }
}

fn has_house(ranges: [Range], prefix: Number) -> Bool {
  claim result == any house: House { is_on(ranges, house) and starts_as(house.number, prefix) }

  for range in ranges {
    if spans.beginning_with(range, prefix).first() is some(span) {
      prove range.house(span.lowest) is some(house) and is_on(ranges, house)
      return true
    }
  }

  false
}
