// The map: its towns, their streets and each street's ranges and segments, as read from CSV.
import csv
import unicode
import ./labels { KnownNames }
import ./names { Name }
import ./ranges { Number, Range, Side }
import ./refusals { MapError, Problem }
import ./roads { Address, Clash, Ends, Roads, Stretch }

pub type Atlas { pub readonly roads: Roads, pub readonly letters_used: Set<Char> }
  claim any address: Address { @roads.has(address) }
  claim @roads.has_each_house_once()

data Row {
  town: Text,
  street: Text,
  segment: Text,
  side: Text,
  first: Text,
  last: Text,
  start: Text = "",
  end: Text = "",
}

// A map has both of these columns or neither.
const point_columns: [Str] = ["start", "end"]

Row is csv.Csv

pub fn Atlas.from_bytes(file: [u8]) -> Atlas {
  if file.utf8() is some(text) { return Atlas.from_csv(text) }
  bad_at = file.find_invalid_utf8() else panic("it isn't UTF-8")
  fail MapError { line: 1 + file[..bad_at].count(byte => byte == '\n'), problem: :not_utf8 }
}

pub fn Atlas.from_csv(text: Str) -> Atlas {
  var found = Roads.new(), reader = MapReader.new(text)
  while reader.next() is some(entry) {
    if entry.ends is some(ends) and not found.set_ends(entry.stretch.segment(), ends) {
      earlier_line = first_line_with_ends(text, entry.stretch.segment())
      fail MapError { line: entry.line, problem: :different_ends(earlier_line) }
    }

    found.add(entry.town, entry.street, entry.stretch)
  }

  found.finish()
  if found.is_empty() { fail MapError { line: 1, problem: :no_rows } }
  if found.clash() is some(clash) { fail find_lines(text, clash) }

  Atlas { roads: found, letters_used: reader.towns.letters().union(reader.streets.letters()) }
}

// This reads the map again, so that a good map needn't keep a line for each of its ranges.
fn find_lines(text: Str, clash: Clash) -> MapError {
  var reader = MapReader.new(text), lines = Map<Range, Int>()
  while reader.next() is some(entry) {
    is_on_road = entry.town.label == clash.town and entry.street.label == clash.street
    range = entry.stretch.range() else continue
    if is_on_road and (range == clash.ranges.0 or range == clash.ranges.1) {
      _ = lines.get_or_insert(range, entry.line)
    }
  }

  [earlier_line, line] = lines.values() else panic("both ranges came from this text")
  MapError { line, problem: :overlap(earlier_line) }
}

fn first_line_with_ends(text: Str, segment: Text) -> Int {
  var reader = MapReader.new(text)
  while reader.next() is some(entry) {
    if entry.ends is not none and entry.stretch.segment() == segment { return entry.line }
  }

  panic("the segment's ends came from this text")
}

type MapReader { rows: csv.Reader, towns: KnownNames, streets: KnownNames }
type Entry { line: Int, town: Frozen<Name>, street: Frozen<Name>, stretch: Stretch, ends: Ends? }

fn MapReader.new(text: Str) -> MapReader {
  // The header has to be one line too.
  var header = csv.reader(text, ',')
  _ = read_row(edit header)

  columns = csv.column_names<Row>()
  var rows = csv.named_reader(text, ',') catch e { fail refusal_for(e) }

  // Other headings stay as they are, so that two of them can't become the same.
  rows.rename_columns(heading => {
    plain = unicode.trim(heading).lower_ascii()
    if columns.has(plain) { plain } else { heading }
  }) catch e {
    fail refusal_for(e)
  }

  has_points = point_columns.any(column => rows.names.has(column))
  needed = columns.filter(column => has_points or not point_columns.has(column))

  // An empty file has no header to blame.
  missing = needed.filter(column => not rows.names.has(column))
  if not missing.is_empty() and not rows.names.is_empty() {
    fail MapError { line: rows.line, problem: :missing_columns(missing) }
  }

  MapReader { rows, towns: KnownNames.new(), streets: KnownNames.new() }
}

fn MapReader.next(edit self) -> Entry? {
  if not read_row(edit @rows) { return none }
  (row, line) = (@rows.decode<Row>(csv.RecordOptions { allow_missing: point_columns }), @rows.line)
  {
    town = @towns.intern(row.town) else fail Problem.bad_town
    street = @streets.intern(row.street) else fail Problem.bad_street
    Entry { line, town, street, stretch: parse_stretch(row), ends: parse_ends(row) }
  } catch problem {
    fail MapError { line, problem }
  }
}

// Returns false if no rows are left. CSV lets a quoted cell run over several lines, but then two
// stray quotes would swallow the rows between them.
fn read_row(edit rows: csv.Reader) -> Bool {
  has_row = rows.next() catch e {
    if e.line > rows.line { fail MapError { line: rows.line, problem: :line_break } }
    fail refusal_for(e)
  }

  if has_row and rows.row.any(cell => cell.has('\n') or cell.has('\r')) {
    fail MapError { line: rows.line, problem: :line_break }
  }

  has_row
}

fn refusal_for(error: csv.ParseError) -> MapError {
  problem: Problem = match error.kind {
    :bare_quote | :text_after_quote => :misplaced_quote
    :unclosed_quote => :unclosed_quote
    :bare_cr => :lone_cr
    :wrong_cell_count => :wrong_cell_count
    :duplicate_column => :repeated_column
    :invalid_utf8 => :not_utf8
    :too_many_cells | :row_too_long => panic("the reader was given no limits")
  }

  MapError { line: error.line, problem }
}

fn looks_blank(cell: Str) -> Bool {
  cell.chars.all(char => char.is_space() or unicode.is_default_ignorable(char))
}

fn parse_stretch(row: Row) -> Stretch {
  segment = labels.id_of(row.segment)
  if segment.is_empty() { fail Problem.blank_segment }
  has_houses = not (looks_blank(row.first) and looks_blank(row.last))
  if not has_houses and looks_blank(row.side) { return :no_houses(segment) }
  side = Side.from_name(row.side.trim().lower_ascii()) else fail Problem.bad_side
  if not has_houses { return :no_houses(segment) }
  first = parse_number(row.first) else fail Problem.bad_number
  last = parse_number(row.last) else fail Problem.bad_number
  if first % 2 != last % 2 { fail Problem.mixed_parity }
  :houses(Range { segment, side, first, last })
}

fn parse_ends(row: Row) -> Ends? {
  match (parse_point(row.start), parse_point(row.end)) {
    (some(start), some(end)) => Ends { start, end }
    (none, none) => none
    else => fail Problem.one_point
  }
}

// Exports write NULL where a point is unknown.
fn parse_point(cell: Str) -> Text? {
  if looks_blank(cell) { return none }
  point = labels.id_of(cell)
  if point.equals_no_case_ascii("null") { none } else { point }
}

fn parse_number(cell: Str) -> Number? { Number.of(try cell.trim().parse_digits(10)) }
