// The map: its towns, their streets and each street's ranges, as read from CSV.
import csv
import unicode
import ./names { Name }
import ./ranges { Number, Range, Side }

pub type Field = town | street

pub fn Field.other(self) -> Field {
  if self is :town { :street } else { :town }
}

// The names of one field, in alphabetical order. `beside` has those that share an address with each
// label of the other field.
type Directory { all: List<Frozen<Name>> = [], beside: Map<Text, List<Frozen<Name>>> = Map() }

// A name is entered only along with a range, so every name leads to an address.
pub type Atlas {
  pub readonly letters_used: Set<Char> = Set(),
  towns: Directory = Directory {},
  streets: Directory = Directory {},
  ranges_by_road: Map<(Text, Text), List<Range>> = Map(),
}

pub table Problem   | message: LogLine {
  no_rows           | "the map has no addresses"
  bad_town          | "the town needs a letter or a digit"
  bad_street        | "the street needs a letter or a digit"
  blank_segment     | "the segment is blank"
  control_character | "a cell has a control character"
  bad_side          | "the side has to be left or right"
  bad_number        | "a house number has to be a whole number from 0 to 999,999,999"
  mixed_parity      | "the first and last numbers have to be both odd or both even"
}

pub data MapError { line: Int, problem: Problem }

MapError is Shown {
  fn text(self) -> LogLine { "line {@line}: {@problem.message}" }
}

data Row { town: Text, street: Text, segment: Text, side: Text, first: Text, last: Text }

Row is csv.Csv

pub fn Atlas.from_csv(text: Str) -> Atlas {
  var atlas = Atlas {}, known_towns = KnownNames(), known_streets = KnownNames()
  var reader = csv.named_reader(text, ',')
  while reader.next() {
    row = reader.decode<Row>()
    {
      town = intern(edit known_towns, tidy(row.town)) else fail Problem.bad_town
      street = intern(edit known_streets, tidy(row.street)) else fail Problem.bad_street
      atlas.add(town, street, parse_range(row))
    } catch problem {
      fail MapError { line: reader.line, problem }
    }
  }

  if known_towns.is_empty() { fail MapError { line: 1, problem: :no_rows } }
  for _, edit road in atlas.ranges_by_road { road = Set.of(road).keys() }  // Drops repeated rows.
  atlas.towns.finish(known_towns)
  atlas.streets.finish(known_streets)
  for name in atlas.towns.all + atlas.streets.all { atlas.letters_used.extend(name.letters) }
  atlas
}

// Returns all the towns or all the streets, or just those that go with `other`, which is the label
// that was chosen for the other field.
pub fn Atlas.names(self, field: Field, other: Text?) -> [Frozen<Name>] {
  directory = if field is :town { @towns } else { @streets }
  label = other else return directory.all
  directory.beside.get(label) else panic("that label came from this atlas")
}

pub fn Atlas.ranges(self, town: Text, street: Text) -> [Range] {
  @ranges_by_road.get((town, street)) else panic("that street was offered for that town")
}

fn Atlas.add(edit self, town: Frozen<Name>, street: Frozen<Name>, take range: Range) {
  edit road = @ranges_by_road.get_or_insert((town.label, street.label), [])
  if road.is_empty() {
    @towns.beside.get_or_insert(street.label, []).push(town)
    @streets.beside.get_or_insert(town.label, []).push(street)
  }

  road.push(range)
}

fn Directory.finish(edit self, known: KnownNames) {
  @all = known.values()
  alphabetize(edit @all)
  for _, edit list in @beside { alphabetize(edit list) }
}

fn alphabetize(edit list: [Frozen<Name>]) {
  list.sort_by(name => (name.letters[..], name.label[..]))
}

// The names that have been read, by label, so that each is spelled and stored only once.
type KnownNames = Map<Text, Frozen<Name>>

fn intern(edit known: KnownNames, label: Str) -> Frozen<Name>? {
  if known.get(label) is some(name) { return name }
  name = Frozen.of(try Name.from_label(label))
  known[label] = name
  name
}

// Cells that look alike mean the same, however their spaces and accents were typed.
fn tidy(cell: Str) -> Text {
  text = unicode.nfc(unicode.words(cell).join(" "))
  if text.chars.any(char => unicode.category(char) is :control) { fail Problem.control_character }
  text
}

fn parse_range(row: Row) -> Range {
  segment = tidy(row.segment)
  if segment.is_empty() { fail Problem.blank_segment }
  side = Side.from_name(row.side.trim().lower_ascii()) else fail Problem.bad_side
  first = parse_number(row.first) else fail Problem.bad_number
  last = parse_number(row.last) else fail Problem.bad_number
  if first % 2 != last % 2 { fail Problem.mixed_parity }
  Range { segment, side, first, last }
}

fn parse_number(cell: Str) -> Number? { Number.of(try cell.trim().parse_digits(10)) }
