const header = "town,street,segment,side,first,last\n"

fn atlas_of(rows: [Str]) -> Atlas { Atlas.from_csv(header + rows.join("\n")) }

fn labels(list: [Frozen<Name>]) -> List<Text> { list.map(name => name.label) }

test "towns and streets are listed alphabetically, in full or beside each other" {
  atlas = atlas_of([
    "York,Mill Lane,a,left,1,9",
    "York,Église Road,b,left,1,9",
    "Bath,Mill Lane,c,left,1,9",
    "York,Mill Lane,a,right,8,2",
  ])
  expect labels(atlas.roads.names(:town, none)) == ["Bath", "York"]
  expect labels(atlas.roads.names(:street, none)) == ["Église Road", "Mill Lane"]
  expect labels(atlas.roads.names(:street, "Bath")) == ["Mill Lane"]
  expect labels(atlas.roads.names(:town, "Mill Lane")) == ["Bath", "York"]
  expect labels(atlas.roads.names(:town, "Église Road")) == ["York"]
  expect atlas.roads.ranges("York", "Mill Lane") == [
    Range { segment: "a", side: :left, first: 1, last: 9 },
    Range { segment: "a", side: :right, first: 8, last: 2 },
  ]
}

test "stray spaces and the form of an accent don't make a second name" {
  atlas = atlas_of(["Le Pré,A,a,left,1,1", " Le  Pre\u{301} ,A, b , Right , 2 , 2 "])
  expect labels(atlas.roads.names(:town, none)) == ["Le Pré"]
    and atlas.roads.ranges("Le Pré", "A").size == 2
}

test "a soft hyphen or a direction mark doesn't make a second town" {
  atlas = atlas_of(["Ashby,A,a,left,1,1", "Ash\u{ad}by,B,b,left,1,1", "Ashby\u{200e},C,c,left,1,1"])
  expect labels(atlas.roads.names(:town, none)) == ["Ashby"]
  expect labels(atlas.roads.names(:street, "Ashby")) == ["A", "B", "C"]
}

// The names that a map has if each of these labels is the town and the street of a row.
fn names_from(written: [Text]) -> List<Text> {
  map = Atlas.from_csv(header + written.map(label => "{label},{label},a,left,1,1\n").join("")).roads
  expect labels(map.names(:town, none)) == labels(map.names(:street, none))
  labels(map.names(:town, none))
}

// Unicode's folding pairs I with i, and so leaves Turkish's dotless ı apart from it.
test "a letter of any script is one name in either case" {
  for code in 0x41..0x20000 {
    char = Char.of(u32(code)) else continue
    if not (unicode.is_upper(char) or unicode.is_lower(char)) or char == 'ı' { continue }
    label = unicode.nfc("1{char}")
    expect names_from([label, unicode.upper(label), unicode.lower(label)]) == [label]
  }
}

const apostrophes = "'’‘‛`´ʼʻʹ′＇՚׳"

test "any two marks for an apostrophe make one name, which is dialed alike whichever is first" {
  (first, second) = (each(apostrophes.char_list()), each(apostrophes.char_list()))
  expect names_from(["d{first}Or{first}s", "D{second}OR{first}S"]) == ["d{first}Or{first}s"]
  expect Name.from_label("d{first}Or{first}s")?.letters == "DORS".char_list()
}

test "an accent, other punctuation or having an apostrophe at all keeps names apart" {
  written: List<Text> = ["Ab", "Àb", "Áb", "A'b", "A''b", "Ab'", "A b", "A-b", "A–b", "A.b", "A”b"]
  expect names_from(written).sorted() == written.sorted()
}

test "case matters in a segment" {
  ranges = atlas_of(["A,B,s1,left,1,9", "A,B,S1,left,1,9"]).roads.ranges("A", "B")
  expect ranges.map(range => range.segment) == ["s1", "S1"]
}

test "a name keeps a joiner that shapes its letters" {
  label = "لاله\u{200c}زار"
  expect labels(atlas_of(["A,{label},a,left,1,1"]).roads.names(:street, none)) == [label]
}

const invisibles: List<Char> = find_invisibles()

// Every character that Unicode says can't be seen.
fn find_invisibles() -> List<Char> {
  var found = List<Char>()
  for code in 0..0x110000 {
    if Char.of(u32(code)) is some(char) and unicode.is_default_ignorable(char) { found.push(char) }
  }

  found
}

// Puts an invisible character at each of these places, counting round.
fn with_invisibles(cell: Str, additions: [(u8, u16)]) -> Text {
  var chars = cell.char_list()
  for (place, which) in additions {
    chars.insert(Int(place) % (chars.size + 1), invisibles[Int(which) % invisibles.size])
  }

  chars.map(char => "{char}").join("")
}

test "rows that look the same are one row" (additions: [List<(u8, u16)>; 6]) {
  cells = [" Le  Pre\u{301}", "Mill Lane ", "S 1"]
  rows = [0, 3].map(from => {
    List.filled_by(3, at => with_invisibles(cells[at], additions[from + at])).join(",")
      + ",left,1,9"
  })

  map = atlas_of([rows[0], rows[1]]).roads
  [town] = map.names(:town, none) else panic("there are two towns")
  [street] = map.names(:street, none) else panic("there are two streets")
  expect map.ranges(town.label, street.label).size == 1
}

test "a cell that looks blank is refused" (additions: List<(u8, u16)>) {
  blank = with_invisibles(each("", "  "), additions)
  expect atlas_of(["{blank},B,a,left,1,9"]) fails MapError { line: 2, problem: :bad_town }
  expect atlas_of(["A,{blank},a,left,1,9"]) fails MapError { line: 2, problem: :bad_street }
  expect atlas_of(["A,B,{blank},left,1,9"]) fails MapError { line: 2, problem: :blank_segment }
}

test "a repeated row counts once" {
  expect atlas_of(["A,B,a,left,1,9", "A,B,b,left,1,9", "A,B,a,left,1,9"]).roads
      .ranges("A", "B").size
    == 2
}

test "columns are found by name, and others are ignored" {
  atlas = Atlas.from_csv("note,last,first,side,segment,street,town\nx,9,1,left,a,\"B, C\",D")
  expect atlas.roads.ranges("D", "B, C") == [Range { segment: "a", side: :left, first: 1, last: 9 }]
}

test "a bad row is refused, with its line" {
  cases: List<(Text, Problem)> = [
    ("?,B,a,left,1,9", :bad_town),
    ("A,,a,left,1,9", :bad_street),
    ("A,B, ,left,1,9", :blank_segment),
    ("A,B,\u{200b},left,1,9", :blank_segment),
    ("A,B\x1b[2J,a,left,1,9", :control_character),
    ("A,B,a,north,1,9", :bad_side),
    ("A,B,a,left,-1,9", :bad_number),
    ("A,B,a,left,1,9a", :bad_number),
    ("A,B,a,left,2,1000000000", :bad_number),
    ("A,B,a,left,2,99999999999999999999998", :bad_number),
    ("A,B,a,left,1,10", :mixed_parity),
  ]
  for (row, problem) in cases {
    expect atlas_of(["A,B,a,left,1,9", row]) fails MapError { line: 3, problem }
  }
}

test "a map needs an address, and all six columns" {
  expect atlas_of([]) fails MapError { line: 1, problem: :no_rows }
  expect Atlas.from_csv("town,street\nA,B") fails csv.RecordError { .. }
  expect atlas_of(["A,B,a,left,1"]) fails csv.ParseError { .. }
}
