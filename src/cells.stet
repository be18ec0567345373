// What the cells of one row say about a segment: its houses, and the points at its ends.
import unicode
import ./labels
import ./ranges { Number, Range, Side }
import ./refusals { Problem }
import ./roads { Ends, Stretch }

pub data Row {
  town: Str,
  street: Str,
  segment: Str,
  side: Str,
  first: Str,
  last: Str,
  start: Str,
  end: Str,
}

pub fn parse_stretch(row: Row) -> Stretch {
  segment = labels.id_of(row.segment)
  if segment.is_empty() { fail Problem.blank_segment }
  has_houses = not (looks_blank(row.first) and looks_blank(row.last))
  if not has_houses and looks_blank(row.side) { return :no_houses(segment) }
  side = Side.from_name(row.side.trim().lower_ascii()) else fail Problem.bad_side
  if not has_houses { return :no_houses(segment) }
  first = parse_number(row.first) else fail Problem.bad_number
  last = parse_number(row.last) else fail Problem.bad_number
  if first % 2 != last % 2 { fail Problem.mixed_parity }
  :houses(Range { segment, side, first, last })
}

pub fn parse_ends(row: Row) -> Ends? {
  match (parse_point(row.start), parse_point(row.end)) {
    (some(start), some(end)) => Ends { start, end }
    (none, none) => none
    else => fail Problem.one_point
  }
}

// Exports write NULL where a point is unknown.
fn parse_point(cell: Str) -> Text? {
  if looks_blank(cell) { return none }
  point = labels.id_of(cell)
  if point.equals_no_case_ascii("null") { none } else { point }
}

fn parse_number(cell: Str) -> Number? { Number.of(try cell.trim().parse_digits(10)) }

fn looks_blank(cell: Str) -> Bool {
  cell.chars.all(char => char.is_space() or unicode.is_default_ignorable(char))
}
