// Reads a map's CSV text, a row at a time.
import csv
import unicode
import ./cells { Row, parse_ends, parse_stretch }
import ./labels { KnownNames }
import ./names { Name }
import ./refusals { MapError, Problem }
import ./roads { Ends, Stretch }

// A map has both of these columns or neither.
const point_columns: [Str] = ["start", "end"]

pub type MapReader { rows: csv.Reader, towns: KnownNames, streets: KnownNames }

pub data Entry {
  line: Int,
  town: Frozen<Name>,
  street: Frozen<Name>,
  stretch: Stretch,
  ends: Ends?,
}

pub fn MapReader.new(text: Str) -> MapReader {
  // The header has to be one line too.
  var header = csv.reader(text, ',')
  _ = read_row(edit header)

  columns = csv.column_names<Row>()
  var rows = csv.named_reader(text, ',') catch e { fail refusal_for(e) }

  // Other headings stay as they are, so that two of them can't become the same.
  rows.rename_columns(heading => {
    plain = unicode.trim(heading).lower_ascii()
    if columns.has(plain) { plain } else { heading }
  }) catch e {
    fail refusal_for(e)
  }

  has_points = point_columns.any(column => rows.names.has(column))
  needed = columns.filter(column => has_points or not point_columns.has(column))

  // An empty file has no header to blame.
  missing = needed.filter(column => not rows.names.has(column))
  if not missing.is_empty() and not rows.names.is_empty() {
    fail MapError { line: rows.line, problem: :missing_columns(missing) }
  }

  MapReader { rows, towns: KnownNames.new(), streets: KnownNames.new() }
}

pub fn MapReader.next(edit self) -> Entry? {
  if not read_row(edit @rows) { return none }
  (row, line) = (@rows.decode<Row>(csv.RecordOptions { allow_missing: point_columns }), @rows.line)
  {
    town = @towns.intern(row.town) else fail Problem.bad_town
    street = @streets.intern(row.street) else fail Problem.bad_street
    Entry { line, town, street, stretch: parse_stretch(row), ends: parse_ends(row) }
  } catch problem {
    fail MapError { line, problem }
  }
}

// The letters of all the names that have been read.
pub fn MapReader.letters_used(self) -> Set<Char> { @towns.letters().union(@streets.letters()) }

// Returns false if no rows are left. CSV lets a quoted cell run over several lines, but then two
// stray quotes would swallow the rows between them.
fn read_row(edit rows: csv.Reader) -> Bool {
  has_row = rows.next() catch e {
    if e.line > rows.line { fail MapError { line: rows.line, problem: :line_break } }
    fail refusal_for(e)
  }

  if has_row and rows.row.any(cell => cell.has('\n') or cell.has('\r')) {
    fail MapError { line: rows.line, problem: :line_break }
  }

  has_row
}

fn refusal_for(error: csv.ParseError) -> MapError {
  problem: Problem = match error.kind {
    :bare_quote | :text_after_quote => :misplaced_quote
    :unclosed_quote => :unclosed_quote
    :bare_cr => :lone_cr
    :wrong_cell_count => :wrong_cell_count
    :duplicate_column => :repeated_column
    :invalid_utf8 => :not_utf8
    :too_many_cells | :row_too_long => panic("the reader was given no limits")
  }

  MapError { line: error.line, problem }
}
