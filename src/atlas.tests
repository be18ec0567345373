import unicode
import ./helpers { header, map_of, map_with_points, york, york_rows }
import ./names { Name }
import ./ranges { Range, Side }
import ./refusals { Problem }

fn labels_of(list: [Frozen<Name>]) -> List<Text> { list.map(name => name.label) }

test "towns and streets are listed alphabetically, in full or beside each other" {
  atlas = map_of([
    "York,Mill Lane,a,left,1,9",
    "York,Église Road,b,left,1,9",
    "Bath,Mill Lane,c,left,1,9",
    "York,Mill Lane,a,right,8,2",
  ])
  expect labels_of(atlas.roads.names(:town, none)) == ["Bath", "York"]
  expect labels_of(atlas.roads.names(:street, none)) == ["Église Road", "Mill Lane"]
  expect labels_of(atlas.roads.names(:street, "Bath")) == ["Mill Lane"]
  expect labels_of(atlas.roads.names(:town, "Mill Lane")) == ["Bath", "York"]
  expect labels_of(atlas.roads.names(:town, "Église Road")) == ["York"]
  expect atlas.roads.ranges("York", "Mill Lane") == [
    Range { segment: "a", side: :left, first: 1, last: 9 },
    Range { segment: "a", side: :right, first: 8, last: 2 },
  ]
}

test "stray spaces and the form of an accent don't make a second name" {
  atlas = map_of(["Le Pré,A,a,left,1,1", " Le  Pre\u{301} ,A, b , Right , 2 , 2 "])
  expect labels_of(atlas.roads.names(:town, none)) == ["Le Pré"]
    and atlas.roads.ranges("Le Pré", "A").size == 2
}

test "a soft hyphen or a direction mark doesn't make a second town" {
  atlas = map_of(["Ashby,A,a,left,1,1", "Ash\u{ad}by,B,b,left,1,1", "Ashby\u{200e},C,c,left,1,1"])
  expect labels_of(atlas.roads.names(:town, none)) == ["Ashby"]
  expect labels_of(atlas.roads.names(:street, "Ashby")) == ["A", "B", "C"]
}

// The names that a map has if each of these labels is the town and the street of a row.
fn names_from(written: [Text]) -> List<Text> {
  map = map_of(written.map(label => "{label},{label},a,left,1,1")).roads
  expect labels_of(map.names(:town, none)) == labels_of(map.names(:street, none))
  labels_of(map.names(:town, none))
}

// Unicode's folding pairs I with i, and so leaves Turkish's dotless ı apart from it.
test "a letter of any script is one name in either case" {
  for code in 0x41..0x20000 {
    char = Char.of(u32(code)) else continue
    if not (unicode.is_upper(char) or unicode.is_lower(char)) or char == 'ı' { continue }
    label = unicode.nfc("1{char}")
    expect names_from([label, unicode.upper(label), unicode.lower(label)]) == [label]
  }
}

const apostrophes = "'’‘‛`´ʼʻʹ′＇՚׳"

test "any two marks for an apostrophe make one name, which is dialed alike whichever is first" {
  (first, second) = (each(apostrophes.char_list()), each(apostrophes.char_list()))
  expect names_from(["d{first}Or{first}s", "D{second}OR{first}S"]) == ["d{first}Or{first}s"]
  expect Name.from_label("d{first}Or{first}s")?.letters == "DORS".char_list()
}

test "an accent, other punctuation or having an apostrophe at all keeps names apart" {
  written: List<Text> = ["Ab", "Àb", "Áb", "A'b", "A''b", "Ab'", "A b", "A-b", "A–b", "A.b", "A”b"]
  expect names_from(written).sorted() == written.sorted()
}

test "case matters in a segment" {
  ranges = map_of(["A,B,s1,left,1,9", "A,B,S1,left,1,9"]).roads.ranges("A", "B")
  expect ranges.map(range => range.segment) == ["s1", "S1"]
}

test "a name keeps a joiner that shapes its letters" {
  label = "لاله\u{200c}زار"
  expect labels_of(map_of(["A,{label},a,left,1,1"]).roads.names(:street, none)) == [label]
}

const invisibles: List<Char> = find_invisibles()

// Every character that Unicode says can't be seen.
fn find_invisibles() -> List<Char> {
  var found = List<Char>()
  for code in 0..0x110000 {
    if Char.of(u32(code)) is some(char) and unicode.is_default_ignorable(char) { found.push(char) }
  }

  found
}

// Puts an invisible character at each of these offsets, counting round.
fn with_invisibles(cell: Str, additions: [(u8, u16)]) -> Text {
  var chars = cell.char_list()
  for (offset, which) in additions {
    chars.insert(Int(offset) % (chars.size + 1), invisibles[Int(which) % invisibles.size])
  }

  chars.map(char => "{char}").join("")
}

test "rows that look the same are one row" (additions: [List<(u8, u16)>; 6]) {
  cells = [" Le  Pre\u{301}", "Mill Lane ", "S 1"]
  rows = [0, 3].map(from => {
    List.filled_by(3, at => with_invisibles(cells[at], additions[from + at])).join(",")
      + ",left,1,9"
  })

  map = map_of([rows[0], rows[1]]).roads
  [town] = map.names(:town, none) else panic("there are two towns")
  [street] = map.names(:street, none) else panic("there are two streets")
  expect map.ranges(town.label, street.label).size == 1
}

test "a cell that looks blank is refused" (additions: List<(u8, u16)>) {
  blank = with_invisibles(each("", "  "), additions)
  expect map_of(["{blank},B,a,left,1,9"]) fails MapError { line: 2, problem: :bad_town }
  expect map_of(["A,{blank},a,left,1,9"]) fails MapError { line: 2, problem: :bad_street }
  expect map_of(["A,B,{blank},left,1,9"]) fails MapError { line: 2, problem: :blank_segment }
}

test "a row with both numbers blank gives a segment with no houses" {
  blank = each("", " ", "\u{a0}\t", "\u{200b}")
  map = map_of(["A,B,a,{each(blank, "left", " Right")},{blank},{blank}"]).roads
  expect labels_of(map.names(:town, "B")) == ["A"] and labels_of(map.names(:street, "A")) == ["B"]
  expect map.ranges("A", "B") == [] and map.middle("A", "B") == "a"
}

test "rows with and without houses give a street's segments in one order" {
  map = map_of(["A,B,c,,,", "A,B,a,left,1,9", "A,B,c,left,1,9", "A,B,b,,,", "A,B,a,left,,"]).roads
  expect map.middle("A", "B") == "a" and map.ranges("A", "B").size == 2
}

test "a repeated row counts once" {
  expect map_of(["A,B,a,left,1,9", "A,B,b,left,1,9", "A,B,a,left,1,9"]).roads.ranges("A", "B").size
    == 2
}

type Spelling = Int where 0 <= it < 3
type Low = Int where 0 <= it <= 9
type Length = Int where 1 <= it <= 4

// A row of a map so small that rows often meet. The first two spellings of a name are one name.
type SmallRow {
  town: Spelling = 0,
  street: Spelling = 0,
  is_capital: Bool = false,
  side: Side = :left,
  low: Low,
  length: Length,
  goes_down: Bool,
  has_blank_line: Bool = false,
}

fn SmallRow.numbers(self) -> List<Int> {
  rising = List.filled_by(@length, at => @low + 2 * at)
  if @goes_down { rising.reversed() } else { rising }
}

fn SmallRow.segment(self) -> Str {
  if @is_capital { "S" } else { "s" }
}

fn SmallRow.text(self) -> Text {
  names = "{["York", "YORK", "Bath"][@town]},{["A's", "a’s", "As"][@street]}"
  "{names},{@segment()},{@side.name},{@numbers()[0]},{@numbers()[@length - 1]}"
}

fn SmallRow.lane(self) -> (Bool, Bool, Bool, Side) { (@town < 2, @street < 2, @is_capital, @side) }

fn SmallRow.clashes_with(self, other: SmallRow) -> Bool {
  @lane() == other.lane()
    and @numbers() != other.numbers()
    and @numbers().any(number => other.numbers().has(number))
}

// Either the map is refused with the lines of two rows that clash, or it has each house just once.
fn check_houses(rows: [SmallRow]) {
  var text = "{header}", lines = List<Int>(), messages = List<Text>(), houses = Set<Text>()
  for at, row in rows {
    if row.has_blank_line { text.add("\n") }
    lines.push(text.count("\n") + 1)
    text.add(row.text() + "\n")
    houses.extend(row.numbers().map(number => "{row.lane()} {number}"))
    for earlier in 0..at {
      if row.clashes_with(rows[earlier]) {
        messages.push("line {lines[at]}: line {lines[earlier]} has one of these numbers")
      }
    }
  }

  map = Atlas.from_csv(text).roads catch e {
    expect messages.any(message => "{e}".starts_with(message))
    return
  }

  var count = 0
  for town in labels_of(map.names(:town, none)) {
    for street in labels_of(map.names(:street, town)) {
      count += map.ranges(town, street).sum(range => (range.highest() - range.lowest()) / 2 + 1)
    }
  }

  expect messages == [] and count == houses.size
}

test "a map is refused just if it has a house twice" (first: SmallRow, others: List<SmallRow>) {
  rows = [first] + others
  check_houses(rows)
  check_houses(rows.map(row => SmallRow { ..row, town: first.town, street: first.street }))
  check_houses(rows + rows.reversed())
}

test "any three short ranges on one side are refused just if they have a house twice" {
  var ranges = List<SmallRow>()
  for low in 0..5 {
    for (length, goes_down) in [(1, false), (2, false), (2, true), (3, false)] {
      ranges.push(SmallRow { low, length, goes_down })
    }
  }

  for a in ranges {
    for b in ranges {
      for c in ranges { check_houses([a, b, c]) }
    }
  }
}

test "columns are found by name, and others are ignored" {
  atlas = Atlas.from_csv("note,last,first,side,segment,street,town\nx,9,1,left,a,\"B, C\",D")
  expect atlas.roads.ranges("D", "B, C") == [Range { segment: "a", side: :left, first: 1, last: 9 }]
}

// Each of these is added to the end of a cell, or stands in its place.
table Quoting | text: Str {
  ditto       | `"`
  two_dittos  | `""`
  then_text   | `"x`
  with_comma  | `"x,y"`
}

type Spot = Int where 0 <= it < 7
type StrayQuote { line: Spot, cell: Spot, quoting: Quoting, is_whole_cell: Bool }

// Returns the map's streets, or else the message with which it's refused.
fn outcome(lines: [Text], ending: Str) -> (List<Text>, Text?) {
  map = Atlas.from_csv(lines.join(ending) + ending) catch e { return ([], "{e}") }
  (labels_of(map.roads.names(:street, none)).sorted(), none)
}

// A row is one line. So a map has the streets that its lines have when each is alone under the
// header, or it's refused with the first line that would be refused alone.
fn check_lines_stand_alone(quotes: [StrayQuote], ending: Str) {
  var cells: List<List<Text>> = [["town", "street", "segment", "side", "first", "last", "note"]]
  for row in 1..7 { cells.push(["T", "Road {row}", "s", "left", "1", "9", "n"]) }
  for quote in quotes {
    edit cell = cells[quote.line][quote.cell]
    if quote.is_whole_cell { cell.clear() }
    cell.add(quote.quoting.text)
  }

  lines = cells.map(row => row.join(","))
  (streets, refusal) = outcome(lines, ending)
  var expected = Set<Text>()
  for at, line in lines {
    row: Text = if at == 0 { "T,Road 0,s,left,1,9,n" } else { line }
    (alone, refusal_alone) = outcome([lines[0], row], ending)
    if refusal_alone is not none {
      expect refusal is some(message) and message.starts_with("line {at + 1}: ")
      return
    }

    if at > 0 { expected.extend(alone) }
  }

  expect refusal is none and streets == expected.keys().sorted()
}

test "no quotes join one line of a map to another" (quotes: [StrayQuote; 4]) {
  check_lines_stand_alone(quotes[..each(1..5)], each("\n", "\r\n"))
}

test "two ditto marks, in any two cells, never join one line of a map to another" {
  ditto = List.filled_by(49, at => {
    StrayQuote { line: at / 7, cell: at % 7, quoting: :ditto, is_whole_cell: true }
  })

  for at, first in ditto {
    for second in ditto[at..] { check_lines_stand_alone([first, second], "\n") }
  }
}

test "a wrong number of cells is reported before a line break, and that before a later fault" {
  (row, problem): (Text, Problem) = each(
    ("A,\"B\nC\",s,left,1", :wrong_cell_count),
    ("A,\"B\nC\",s,left,1,9,\"", :wrong_cell_count),
    ("A,\"B\nC\",s\",left,1", :line_break),
    ("A,\"B\nC\",s,left,1,\"9", :line_break),
    ("A,\"B\rC\",s\",left,1,9", :misplaced_quote),
  )
  expect map_of([row]) fails MapError { line: 2, problem }
  expect Atlas.from_csv("town,town,\"a\nb\"") fails MapError { line: 1, problem: :line_break }
  expect Atlas.from_csv("town,note,note") fails MapError { line: 1, problem: :repeated_column }
}

test "columns with no heading are ignored, however many there are" {
  expect Atlas.from_csv(",,{header}x,y,A,B,s,left,1,9").roads == map_of(["A,B,s,left,1,9"]).roads
}

test "a line break is refused in any quoted cell, with the line on which its row begins" {
  (line, column, line_break) = (each(0, 1), each(0..7), each("\n", "\r\n", "\r"))
  var cells: List<List<Text>> = [
    ["town", "street", "segment", "side", "first", "last", "note"],
    ["A", "B", "s", "left", "1", "9", ""],
  ]
  cells[line][column] = "\"{cells[line][column]}{line_break}\""
  (_, refusal) = outcome(["", cells[0].join(","), cells[1].join(",")], "\n")
  expect refusal is some(message)
    and message.starts_with("line {line + 2}: a cell has a line break")
}

type Padding = Int where 0 <= it < 4
type Column { order: u8, capitals: [Bool; 7], before: Padding, after: Padding, is_missing: Bool }

fn Column.heading(self, name: Str) -> Text {
  spaces = ["", " ", " \t ", "\u{a0}"]
  var heading = "{spaces[@before]}"
  for at, letter in name.char_list() {
    heading.push_char(if @capitals[at] { unicode.upper_char(letter) } else { letter })
  }

  heading + spaces[@after]
}

test "a header is read however it's written, or refused on its own line for the columns it lacks" (
  columns: [Column; 6],
) {
  cells = [
    ("town", "A"),
    ("street", "B"),
    ("segment", "s"),
    ("side", "left"),
    ("first", "1"),
    ("last", "9"),
  ]
  (start, line) = each(("", 1), ("\u{feff}", 1), ("\r\n\n", 3))
  may_lack = each(false, true)
  all = List.filled_by(6, at => at)
  missing = all.filter(at => may_lack and columns[at].is_missing)
  kept = all.filter(at => not missing.has(at)).sorted_by(at => columns[at].order)

  // The columns that aren't used needn't differ in more than their case.
  headings = kept.map(at => columns[at].heading(cells[at].0) + ",").join("") + "note,Note\n"
  row = kept.map(at => "{cells[at].1},").join("") + "x,y\n"
  rows = if missing == [] { row } else { row.repeat(each(0, 1)) }
  atlas = Atlas.from_csv(start + headings + rows) catch e {
    lacks = missing.map(at => cells[at].0).join(", ")
    expect missing != [] and "{e}" == "line {line}: the header has no column for {lacks}"
    return
  }

  expect missing == []
  expect atlas.roads.ranges("A", "B") == [Range { segment: "s", side: :left, first: 1, last: 9 }]
}

test "a column that's there twice is refused, whatever its case" {
  expect Atlas.from_csv("\n{each("town", " Town")},{header}A,A,B,s,left,1,9") fails MapError {
    line: 2,
    problem: :repeated_column,
  }
}

test "a bad row is refused, with its line" {
  cases: List<(Text, Problem)> = [
    ("?,B,a,left,1,9", :bad_town),
    ("A,,a,left,1,9", :bad_street),
    ("A,B, ,left,1,9", :blank_segment),
    ("A,B,\u{200b},left,1,9", :blank_segment),
    ("A,B\x1b[2J,a,left,1,9", :control_character),
    ("A,B,a,north,1,9", :bad_side),
    ("A,B,a,left,-1,9", :bad_number),
    ("A,B,a,left,1,9a", :bad_number),
    ("A,B,a,left,2,1000000000", :bad_number),
    ("A,B,a,left,2,99999999999999999999998", :bad_number),
    ("A,B,a,left,1,10", :mixed_parity),
    ("A,B,a,left,1,", :bad_number),
    ("A,B,a,left, ,9", :bad_number),
    ("A,B,a,,1,9", :bad_side),
    ("A,B,a,,1,", :bad_side),
    ("A,B,a,north,,", :bad_side),
    ("A,B,,,,", :blank_segment),
  ]
  for (row, problem) in cases {
    expect map_of(["A,B,a,left,1,9", row]) fails MapError { line: 3, problem }
  }
}

test "a map needs an address, and all six columns" {
  expect map_of([]) fails MapError { line: 1, problem: :no_rows }
  expect Atlas.from_csv("") fails MapError { line: 1, problem: :no_rows }
  expect Atlas.from_csv("town,street\nA,B") fails MapError {
    line: 1,
    problem: :missing_columns(["segment", "side", "first", "last"]),
  }

  expect map_of(["A,B,a,left,1"]) fails MapError { line: 2, problem: :wrong_cell_count }
}

test "points play no part in whether rows repeat or overlap" {
  repeated = map_with_points(york_rows + ["York,High Street,S2,left,11,19,{each(",", "B,C")}"])
  expect repeated.roads.ranges("York", "High Street") == york().roads.ranges("York", "High Street")
  expect map_with_points(
    york_rows + ["York,High Street,S2,left,19,21,{each(",", "B,C")}"]
  ) fails MapError { line: 11, problem: :overlap(4) }
}

test "an overlap is reported with the first line on which each of its rows is written" {
  rows: List<Text> = ["A,B,s,left,9,15", "A,C,s,left,1,9", "A,B,s,left,9,15", "A,B,s,left,1,9"]
  expect map_of(rows + rows) fails MapError { line: 5, problem: :overlap(2) }
}

test "points are compared as segments are" {
  rows: List<Text> = ["A,B,s,,,,,", "A,B,s,,,,Pré 1,Q", "A,B,s,,,,Pré 1,Q"]
  _ = map_with_points(rows + ["C,D, s\u{ad},,,, Pre\u{301}  1,Q\u{200e}"])
  expect map_with_points(rows + ["A,B,s,,,,Pré 1,q"]) fails MapError {
    line: 5,
    problem: :different_ends(3),
  }

  expect map_with_points(["A,B,s,,,,P,Q\x1b"]) fails MapError {
    line: 2,
    problem: :control_character,
  }
}

test "a point that looks blank isn't given" (additions: List<(u8, u16)>) {
  blank = with_invisibles(each("", " \u{a0}"), additions)
  _ = map_with_points(["A,B,s,,,,{blank},{blank}", "A,B,s,,,,P,Q"])
  expect map_with_points(["A,B,s,,,,{each("{blank},Q", "P,{blank}")}"]) fails MapError {
    line: 2,
    problem: :one_point,
  }
}

test "one NULL point is refused, and two don't contradict the segment's points" {
  mill_lane = "Bath,Mill Lane,S2,left,1,3,null,Null"
  expect map_with_points(["York,High Street,S1,left,1,3,A,NULL", mill_lane]) fails MapError {
    line: 2,
    problem: :one_point,
  }

  _ = map_with_points([
    "York,High Street,S1,left,1,3,A,B",
    mill_lane,
    "York,High Street,S1,right,2,4,NULL,NULL",
  ])
}

test "NULL is a blank point, however it's written" (
  capitals: [Bool; 4],
  additions: List<(u8, u16)>,
) {
  word = List.filled_by(4, at => Text(["null", "NULL"][Int(capitals[at])][at..at + 1]))
  null = with_invisibles(each("", " \u{a0}") + word.join("") + each("", "\t"), additions)
  unknown = map_with_points(["A,B,s,,,,{each("{null},{null}", ",{null}", "\"{null}\",")}"])
  expect unknown.roads == map_with_points(["A,B,s,,,,,"]).roads
  expect map_with_points(["A,B,s,,,,{each("{null},Q", "P,{null}")}"]) fails MapError {
    line: 2,
    problem: :one_point,
  }
}

test "any other text names a point, and NULL is a name in any other column" {
  point = each("N/A", "0", "-", "nil", "NUL", "NULL1", "NU LL", "NULL NULL", "\\N")
  map = map_with_points(["NULL,NULL,NULL,,,,{point},Q", "T,B,s,,,,P,{point}"]).roads
  expect map.junctions("NULL", "NULL", "B").map(at => "{at.segment} {at.point}") == ["NULL {point}"]
}

test "start and end are found as the other columns are" {
  text = " END,{header.trim()},Start\nQ,A,B,s,,,,P\nP,A,B,s,,,,Q"
  expect Atlas.from_csv(text) fails MapError { line: 3, problem: :different_ends(2) }
  expect Atlas.from_csv("end,{text}") fails MapError { line: 1, problem: :repeated_column }
  expect Atlas.from_csv("town,street,segment,side,first,start\n") fails MapError {
    line: 1,
    problem: :missing_columns(["last", "end"]),
  }
}
