// Reads a map's CSV text, a row at a time.
import csv
import ./cells { parse_ends, parse_stretch }
import ./columns { Header }
import ./labels { KnownNames }
import ./names { Name }
import ./refusals { MapError, Problem }
import ./roads { Ends, Stretch }

pub type MapReader {
  rows: csv.Reader,
  header: Header,
  towns: KnownNames = KnownNames.new(),
  streets: KnownNames = KnownNames.new(),
}

pub data Entry {
  line: Int,
  town: Frozen<Name>,
  street: Frozen<Name>,
  stretch: Stretch,
  ends: Ends?,
}

// The header is read as any other row is, so it has to be one line too.
pub fn MapReader.new(text: Str) -> MapReader {
  var rows = csv.reader(text, ',')
  has_header = read_row(edit rows, min_cells: 0) catch problem {
    fail MapError { line: rows.line, problem }
  }

  // An empty file has no header to blame.
  if not has_header { fail MapError { line: 1, problem: :no_rows } }
  header = Header.new(rows.row) catch problem { fail MapError { line: rows.line, problem } }
  rows.max_cells = rows.row.size
  MapReader { rows, header }
}

pub fn MapReader.next(edit self) -> Entry? {
  {
    // Every row has just as many cells as the header.
    if not read_row(edit @rows, min_cells: @rows.max_cells) { return none }
    row = @header.row(@rows.row)
    town = @towns.intern(row.town) else fail Problem.bad_town
    street = @streets.intern(row.street) else fail Problem.bad_street
    Entry { line: @rows.line, town, street, stretch: parse_stretch(row), ends: parse_ends(row) }
  } catch problem {
    fail MapError { line: @rows.line, problem }
  }
}

// Reads on to the next entry that's wanted. An earlier reading has to have shown that there is one.
pub fn MapReader.skip_to(edit self, is_wanted: fn(Entry) -> Bool) -> Entry {
  while @next() is some(entry) {
    if is_wanted(entry) { return entry }
  }

  panic("that entry came from this text")
}

// The letters of all the names that have been read.
pub fn MapReader.letters_used(self) -> Set<Char> { @towns.letters().union(@streets.letters()) }

// Returns false if no rows are left.
fn read_row(edit rows: csv.Reader, min_cells: Int) -> Bool {
  var error: csv.ParseError? = none
  {
    if not rows.next() { return false }
  } catch e {
    error = e
  }

  if error is none and rows.row.size < min_cells { fail Problem.wrong_cell_count }
  if has_line_break(rows, error) { fail Problem.line_break }
  if error is some(e) { fail problem_for(e.kind) }
  true
}

// CSV lets a quoted cell run over several lines, but then two stray quotes would swallow the rows
// between them. A row that has an error has no whole cells to look at. But the error can only be on
// a later line than the row's first if a quoted cell led there.
fn has_line_break(rows: csv.Reader, error: csv.ParseError?) -> Bool {
  match error {
    some(e) => e.line > rows.line
    none => rows.row.any(cell => cell.has('\n') or cell.has('\r'))
  }
}

fn problem_for(kind: csv.ErrorKind) -> Problem {
  match kind {
    :bare_quote | :text_after_quote => :misplaced_quote
    :unclosed_quote => :unclosed_quote
    :bare_cr => :lone_cr
    :too_many_cells => :wrong_cell_count
    :wrong_cell_count | :duplicate_column | :row_too_long | :invalid_utf8 =>
      panic("only other kinds of CSV reader give those")
  }
}
