// Narrows a street's house numbers a digit at a time, and fills in the digits that are forced.
import ./ranges { House, Number, Range }
import ./runs { Run }

pub type Digit = Int where 0 <= it <= 9

// `typed` is none until there's a digit, and `matches` has the numbers that begin with it.
pub type NumberSpeller {
  pub readonly ranges: List<Range>,
  pub readonly typed: Number?,
  pub readonly matches: List<Run>,
  pub readonly next_digits: List<Digit>,
}
  // A digit is offered if, and only if, it leads to a house.
  claim every digit: Digit {
    @next_digits.has(digit)
      == (extended(@typed, digit) is some(prefix) and leads_to_house(@ranges, prefix))
  }

spec fn is_house_of(range: Range, house: House) -> Bool {
  range.holds(house.number) and house.segment == range.segment and house.side == range.side
}

spec fn leads_to_house(street: [Range], prefix: Int) -> Bool {
  any range in street {
    any number: Int { range.holds(number) and runs.begins_with(number, prefix) }
  }
}

pub fn NumberSpeller.new(street: [Range]) -> NumberSpeller {
  narrow(street, none).with_forced_digits()
}

pub fn NumberSpeller.after(self, digit: Digit) -> NumberSpeller {
  require @next_digits.has(digit)

  narrow(@ranges, extended(@typed, digit)).with_forced_digits()
}

// A number that's in two ranges counts as two houses.
pub fn NumberSpeller.count(self) -> Int { @matches.sum(run => run.count()) }

// Lists every house that's left, so look at `count` first.
pub fn NumberSpeller.houses(self) -> List<House> {
  claim every house in result {
    any run in @matches { is_house_of(run.range, house) }
  }

  var found = List<House>()
  for run in @matches {
    for number in run.lowest..=run.highest by 2 {
      found.push(run.range.house(number) else panic("a run is part of its range"))
    }
  }

  found.sort_by_int(house => house.number)
  found
}

// The houses whose whole number has been typed. There's one for each range that holds it.
pub fn NumberSpeller.exact_houses(self) -> List<House> {
  claim every house in result {
    @typed == house.number and any range in @ranges { is_house_of(range, house) }
  }

  number = @typed else return []
  @ranges.filter_map(range => range.house(number))
}

// A digit isn't forced if the driver might want to stop here, as at 1 beside 11.
fn NumberSpeller.forced_digit(self) -> Digit? {
  [only] = @next_digits else return none
  if @exact_houses().is_empty() { only } else { none }
}

fn NumberSpeller.with_forced_digits(take self) -> NumberSpeller {
  var speller = self
  while speller.forced_digit() is some(digit) {
    speller = narrow(speller.ranges, extended(speller.typed, digit))
  }

  speller
}

// Returns none if no house number could begin that way.
fn extended(typed: Number?, digit: Digit) -> Number? {
  claim if result is some(longer) { longer % 10 == digit and longer / 10 == (typed else 0) }

  number = typed else return digit
  if number == 0 { none } else { Number.of(number * 10 + digit) }
}

fn narrow(street: [Range], typed: Number?) -> NumberSpeller {
  var matches = if typed is some(prefix) {
    street.flat_map(range => runs.beginning_with(range, prefix))
  } else {
    street.map(range => runs.whole(range))
  }

  matches.sort_by_int(run => run.lowest)

  var next_digits = List<Digit>()
  for digit in 0..10 {
    if extended(typed, digit) is some(prefix) and has_house(street, prefix) {
      next_digits.push(digit)
    }
  }

  NumberSpeller { ranges: street, typed, matches, next_digits }
}

fn has_house(street: [Range], prefix: Number) -> Bool {
  claim result == leads_to_house(street, prefix)

  for range in street {
    if runs.beginning_with(range, prefix).first() is some(run) {
      prove run.holds(run.lowest)
      return true
    }
  }

  false
}
