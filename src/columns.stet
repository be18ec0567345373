// The columns of a map, and where its header puts them.
import unicode
import ./cells { Row }
import ./refusals { Problem }

type Column = town | street | segment | side | first | last | start | end

// A map has both of these columns or neither.
const point_columns: [Column] = [:start, :end]

// `positions` says which cell of a row each column is in, in the order of `Column.all`.
pub type Header { positions: List<Size?> }

pub fn Header.new(headings: [Text]) -> Header {
  names = headings.map(heading => name_of(heading))
  given = names.filter(name => not name.is_empty())
  if Set.of(given).size < given.size { fail Problem.repeated_column }

  has_points = point_columns.any(column => names.has(column.name))
  needed = Column.all.filter(column => has_points or not point_columns.has(column))
  missing = needed.map(column => Text(column.name)).filter(name => not names.has(name))
  if not missing.is_empty() { fail Problem.missing_columns(missing) }

  Header { positions: Column.all.map(column => names.find(column.name)) }
}

// Other headings stay as they are, so that two of them can't become the same.
fn name_of(heading: Str) -> Text {
  plain = unicode.trim(heading).lower_ascii()
  if Column.from_name(plain) is not none { plain } else { heading }
}

pub fn Header.row(self, row_cells: [Text]) -> Row {
  Row {
    town: @cell(:town, row_cells),
    street: @cell(:street, row_cells),
    segment: @cell(:segment, row_cells),
    side: @cell(:side, row_cells),
    first: @cell(:first, row_cells),
    last: @cell(:last, row_cells),
    start: @cell(:start, row_cells),
    end: @cell(:end, row_cells),
  }
}

// In a map with no points, every start and end is blank.
fn Header.cell(self, column: Column, row_cells: [Text]) -> Str {
  if @positions[Int(column)] is some(position) { row_cells[position] } else { "" }
}
