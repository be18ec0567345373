// A range of house numbers along one side of a street segment, and where each of its houses stands.

pub type Number = Int where 0 <= it <= 999_999_999

// As seen by someone who travels from the segment's start to its end.
pub type Side = left | right

// Thousandths of the way from a segment's start to its end.
pub type Position = Int where 0 <= it <= 1000

// The claims have numbers of their own, so that a slip in these can't change them too.
pub const at_start: Position = 0
pub const halfway: Position = 500
pub const at_end: Position = 1000

// Every second number from `first`, at the segment's start, to `last`. They may count down.
pub data Range { segment: Text, side: Side, first: Number, last: Number }
  where first % 2 == last % 2

pub data House { number: Number, segment: Text, side: Side, position: Position }

pub fn Range.lowest(self) -> Number { min(@first, @last) }
pub fn Range.highest(self) -> Number { max(@first, @last) }

// What it means for a house to be in a range. Only claims use this.
pub spec fn Range.holds(self, number: Int) -> Bool {
  (@first <= number <= @last or @last <= number <= @first)
    and number % 2 == @first % 2
    and number % 2 == @last % 2
}

// The houses share the side in equal plots, and each stands in the middle of its own. A plot is two
// numbers wide, so the side runs from one number before the first to one after the last.
pub spec fn Range.position_of(self, number: Int) -> Int {
  1000 * ((number - @first).abs() + 1) / ((@last - @first).abs() + 2)
}

// Whether this is one of the range's houses, in its right place.
pub spec fn Range.has(self, house: House) -> Bool {
  @holds(house.number)
    and house.segment == @segment
    and house.side == @side
    and house.position == @position_of(house.number)
}

pub spec fn is_on(ranges: [Range], house: House) -> Bool {
  any range in ranges { range.has(house) }
}

// Whether these are two different ranges that both have one house.
pub spec fn Range.clashes_with(self, other: Range) -> Bool {
  self != other
    and @segment == other.segment
    and @side == other.side
    and any number: Int { @holds(number) and other.holds(number) }
}

pub spec fn has_clash(ranges: [Range]) -> Bool {
  any a in ranges {
    any b in ranges { a.clashes_with(b) }
  }
}

pub fn Range.house(self, number: Number) -> House? {
  claim never panics
  claim (result is not none) == @holds(number)
  claim if result is some(house) { house.number == number and @has(house) }

  if not @lowest() <= number <= @highest() or number % 2 != @first % 2 { return none }
  plots = (@highest() - @lowest()) / 2 + 1
  plots_before = (number - @first).abs() / 2
  position = (at_end * plots_before + halfway) / plots
  House { number, segment: @segment, side: @side, position }
}

// A house whose number is nearer to the range's first is never placed farther along the segment.
pub proof fn houses_are_in_order(range: Range, near: Number, far: Number) {
  require (near - range.first).abs() <= (far - range.first).abs()

  claim if range.house(near) is some(a) and range.house(far) is some(b) { a.position <= b.position }
}

// Returns two ranges that clash, if any do. In this order, ranges that could clash are together and
// begin ever higher, so it's enough to compare each with the one before.
pub fn find_clash(ranges: [Range]) -> (Range, Range)? {
  claim (result is not none) == has_clash(ranges)
  claim if result is some((a, b)) { ranges.has(a) and ranges.has(b) and a.clashes_with(b) }

  sorted = ranges.sorted_by(range => (range.lane(), range.lowest()))
  for at in 1..sorted.size {
    invariant every i in 0..min(at, sorted.size) {
      every j in 0..i {
        sorted[j].lane() != sorted[i].lane()
          or sorted[j] == sorted[i]
          or sorted[j].highest() < sorted[i].lowest()
      }
    }

    (before, range) = (sorted[at - 1], sorted[at])
    if before.lane() == range.lane() and range.lowest() <= before.highest() and before != range {
      prove before.holds(range.lowest()) and range.holds(range.lowest())
      return (before, range)
    }
  }

  none
}

// Ranges can only have a house in common if they have the same segment, side and parity.
fn Range.lane(self) -> (Str, Int, Int) { (@segment, Int(@side), @first % 2) }
