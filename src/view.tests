import unicode
import extra/tui { Style }
import ./atlas { Atlas }
import ./dashboard { Dashboard, Key }
import ./places { Place }
import ./steps { Choice }
import ./styles { chosen, filled_in, muted, offered, pointed_at }
import ./helpers {
  map_of, map_with_points, sample_map, short_cuts, six_junctions, two_streets_rows, word_for, york,
}

const church_street: List<Str> = ["town", "A", "B", "Ashby", "C", "Church Street"]
const number_1: List<Str> = church_street + ["1", "ok"]

// These are for the map of York, and for the map of six junctions.
const york_junction: List<Str> = ["town", "York", "High Street", "no number", "junction"]
const other_street: List<Str> = ["town", "H", "junction"]

fn dashboard_at(
  map: Atlas,
  route: [Str],
  size: (Int, Int) = (80, 24),
  pointing_at: Str? = none,
) -> Dashboard {
  var dashboard = Dashboard.new(map, size)
  dashboard.follow(route)
  if pointing_at is some(word) { dashboard.point_at(word) }
  dashboard
}

fn frame_on(
  map: Atlas,
  route: [Str],
  size: (Int, Int) = (80, 24),
  pointing_at: Str? = none,
) -> tui.Frame {
  var dashboard = dashboard_at(map, route, size, pointing_at)
  dashboard.frame()
}

fn sample_frame(route: [Str], size: (Int, Int) = (80, 24)) -> tui.Frame {
  frame_on(sample_map(), route, size)
}

// The highlighted words, on however many rows they are.
fn highlighted_words(frame: tui.Frame) -> Text {
  ui.highlighted_text(frame).words().list().join(" ")
}

// Returns all the text that's drawn in this style.
fn text_in(frame: tui.Frame, style: Style) -> Text {
  frame.runs().flat_map(row => row.filter(run => run.style == style).map(run => run.text)).join("")
}

test "filled-in letters look different from chosen ones" {
  expect text_in(sample_frame(["town", "A", "F"]), filled_in) == "SHORD"
}

test "a long list scrolls to follow the dial" {
  var dashboard = dashboard_at(sample_map(), ["street", "list"])
  dashboard.play("L")
  expect highlighted_words(dashboard.frame()) == "Wharf Road"
}

test "the result has the segment, the side, the position and the movements" {
  var dashboard = dashboard_at(sample_map(), church_street + ["1"])
  dashboard.play("LP")  // OK is one turn back.
  screen = dashboard.frame().text()
  expect screen.contains("segment S104, left side, 2.5% along")
  expect screen.contains("10 dial movements (2 turns, 8 presses), 0 backs")
}

test "the screen says what's been chosen, and what it's asking for" {
  (route, texts): (List<Str>, List<Str>) = each(
    (["town"], ["Town    _", "Choose the town"]),
    (["street"], ["Street  _", "Choose the street"]),
    (church_street + ["1"], ["Street  Church Street", "Choose the house"]),
    (church_street + ["1"], ["Town    Ashby ", "Number  1_"]),
    (number_1, ["Street  Church Street", "Number  1 "]),
  )
  expect texts.all(text => sample_frame(route).text().contains(text))
}

test "the picture's sign has the house number" {
  expect highlighted_words(sample_frame(number_1)) == "1"
}

test "a dial with several pages turns to the one that has the highlighted letter" {
  towns = List.filled_by(150, index => "{Char.of(u32(0x4e00 + index)) else panic("it's CJK")}")
  var dashboard = Dashboard.new(map_of(towns.map(town => "{town},{town},s,left,1,9")), (60, 24))
  for index, town in towns {
    dashboard.play(if index == 0 { "P" } else { "R" })
    frame = dashboard.frame()
    expect ui.highlighted_text(frame).trim() == town and not frame.text().contains("of 151")
  }
}

test "impossible letters are dimmed" {
  frame = sample_frame(["town", "A"])
  expect ui.highlighted_text(frame).trim() == "B"
  expect text_in(frame, offered).char_list().sorted() == "FLTWist".char_list()
  expect "ACDEGHIJKMNOPQRSUVXYZ␣".chars.all(letter => text_in(frame, muted).contains("{letter}"))
}

test "what's left is shown beside the dial" {
  expect ["6 towns", "Ashford Heath"].all(text => sample_frame(["town", "A"]).text().contains(text))
  numbers = sample_frame(church_street + ["1"]).text()
  expect ["11 houses", "10 to 18, even", "11 to 19, odd"].all(text => numbers.contains(text))
}

test "the names beside the dial need a window of 70 columns" {
  (wide, narrow) =
    (sample_frame(["town"], (70, 24)).text(), sample_frame(["town"], (69, 24)).text())
  expect wide.contains("14 towns") and wide.contains("Ashford Heath")
  expect not narrow.contains("14 towns") and not narrow.contains("Ashford Heath")
  expect [wide, narrow].all(screen => screen.contains("Choose the town ─"))
}

test "the panel beside the dial ends in … only if it has no room for all of its names" {
  (rows, is_cut) = each((23, false), (22, true))
  expect sample_frame(["town"], (80, rows)).text().contains("…─╯") == is_cut
}

test "the houses beside the dial are given as odd or even numbers, or as one number" {
  map = map_of(["York,High Street,S1,left,1,9", "York,High Street,S1,right,4,4"])
  rows = frame_on(map, ["town"]).text().lines()
  expect rows[5].contains("╭ 6 houses ─")
  expect rows[6..9].map(row => Text(row.split_text("│").list()[3].trim()))
    == ["1 to 9, odd", "4", ""]
}

test "the key help says that Enter presses, and at the result that it finishes" {
  map = map_with_points(two_streets_rows)
  asking = frame_on(map, ["town", "High Street", "no number"]).text()
  expect asking.contains("Where on the street? (1 of 2)") and asking.contains("Enter press")
  done = frame_on(map, ["town", "High Street", "no number", "middle"]).text()
  expect done.lines()[3].contains("Place   Middle of the street") and done.contains("Enter finish")
}

test "a Ukrainian dial, and the names beside it, are in alphabetical order" {
  towns = "Алушта Бровари Євпаторія Житомир Запоріжжя Ізюм Київ Львів Ялта".words().list()
  map = map_of(towns.reversed().map(town => "{town},Соборна,s,left,1,9"))
  var dashboard = dashboard_at(map, ["town"])
  for choice in "А Б Є Ж З І К Л Я List".words() {
    expect highlighted_words(dashboard.frame()) == choice
    dashboard.play("R")
  }

  expect frame_on(map, ["town"]).text().words().filter(word => towns.has(word)) == towns
}

test "a small terminal lists the offered letters" {
  expect sample_frame(["town", "A"], (40, 14)).text().contains("Choose the town (1 of 5)")
}

test "a short window shows each choice on the way, and then the result" {
  var dashboard = Dashboard.new(sample_map(), each((80, 8), (40, 2)))
  for (choice, move) in [
    ("Town first", "P"),
    ("A", "P"),
    ("B", "P"),
    ("Ashby", "P"),
    ("A", "R"),
    ("C", "P"),
    ("Church Street", "P"),
    ("1", "P"),
    ("0", "L"),
    ("OK", "P"),
  ] {
    expect highlighted_words(dashboard.frame()) == choice
    dashboard.play(move)
  }

  expect dashboard.frame().text().contains("segment S104, left side, 2.5% along")
}

test "a name that's too wide is shown on several rows when it's pointed at" {
  avenue = "Avenue du General Charles de Gaulle"
  map = map_of(["Nord", "Sud"].map(end => "Paris,{avenue} {end},s,left,1,9"))
  expect highlighted_words(frame_on(map, ["town"], (36, 14))) == "{avenue} Nord"
  expect highlighted_words(frame_on(map, ["town"], (36, 14), pointing_at: "{avenue} Sud"))
    == "{avenue} Sud"
}

test "a picture that has no room for its road is left out" {
  frame = sample_frame(number_1, (40, 12))
  expect frame.text().contains("segment S104, left side, 2.5% along")
  expect highlighted_words(frame) == "" and not frame.text().contains("━")
}

type Extent = Int where 0 <= it <= 100

test "any keys can be shown at any size" (keys: List<Key>, columns: Extent, rows: Extent) {
  var dashboard = Dashboard.new(sample_map(), (columns, rows))
  for key in keys {
    dashboard.play(key.move)
    frame = dashboard.frame()
    if columns >= 20 and rows >= 10 and not dashboard.state.is_done() {
      expect not ui.highlighted_text(frame).is_blank()
    }
  }
}

// How a choice looks on the dial, or how its row in a list begins.
fn look_of(choice: Choice, is_on_dial: Bool) -> Text {
  match choice {
    :start_with(field) => if field is :town { "Town first" } else { "Street first" }
    :letter(' ') => if is_on_dial { "␣" } else { "Space" }
    :list_names => "List"
    :exact_number => "OK"
    :no_number => "No number"
    :middle => "Middle of the street"
    :junction => "Junction"
    :point(at) => "segment {at.segment}, {at.position / 10}.0% along, at point {at.point}"
    :house(house) => "{house.number} segment {house.segment}, {house.side.name} side,"
    else => word_for(choice)
  }
}

// Whether the text fits if every cell is used. A space isn't needed between two rows.
fn can_hold(columns: Int, rows: Int, text: Str) -> Bool {
  var row = 0, column = 0
  for char in text.chars {
    width = unicode.char_width(char)
    if width > columns { return false }
    if column + width > columns {
      (row, column) = (row + 1, 0)
      if char == ' ' { continue }
    }

    column += width
  }

  row < rows
}

fn without_spaces(text: Str) -> Text { text.words().list().join("") }

fn check_result(frame: tui.Frame, at: Place) {
  screen = frame.text()
  place = wording.place(at)
  if can_hold(frame.columns, frame.rows, place) {
    expect without_spaces(screen.replace("│", "")).contains(without_spaces(place))
  }

  (sign, mark) = match at {
    :house(house) => ("{house.number}", if house.side is :left { "▼" } else { "▲" })
    :middle(_) => ("Middle", "◆")
    :junction(_, _) => ("Junction", "◆")
  }

  parts = [
    highlighted_words(frame) == sign,
    screen.contains(mark),
    screen.contains("start → ") and screen.contains(" → end"),
    screen.lines().count(row => row.contains("━")) == 2,
  ]
  is_left_out =
    highlighted_words(frame) == "" and not "▼▲◆━╴".chars.any(c => screen.contains("{c}"))
  expect is_left_out or parts.all(is_shown => is_shown)
}

// The choice that's pointed at, or the result, is whole if the window can hold it.
fn check_readable(state: Picker, frame: tui.Frame) {
  if state.screen.step.question is :answered(place) { return check_result(frame, place) }
  choice = state.highlighted() else panic("there's a choice until there's a result")
  whole = if choice is :house(house) {
    "{house.number} {wording.place(:house(house))}"
  } else {
    look_of(choice, false)
  }

  shown = without_spaces(ui.highlighted_text(frame))
  if can_hold(frame.columns, frame.rows, whole) {
    expect shown == without_spaces(whole) or (choice == :letter(' ') and shown == "␣")
  } else if frame.columns >= 2 and frame.rows >= 1 {
    expect shown.ends_with("…") and without_spaces(whole).starts_with(shown.trim_suffix("…"))
  }
}

fn first_avenue() -> Atlas { map_of(["York,1st Avenue,S1,left,101,127"]) }

// Here it meets another street, so No number leads to a list.
fn first_avenue_with_junction() -> Atlas {
  map_with_points(["York,1st Avenue,S1,left,101,127,A,B", "Acomb,Ferry Road,S2,,,,B,C"])
}

const many_words = "Avenue du General Charles de Gaulle Nord"
const long_word = "Llanfairpwllgwyngyllgogerychwyrndrobwllllantysiliogogogoch"
const wide_letters = "東京都 千代田区丸の内1丁目 中央通り"
const loose_accents = "Ọ\u{300}yọ\u{301}-Ọ\u{300}ṣun a b c d e f g h i j k l m n"

// Each of those is a town, a street and a segment.
fn long_names_map() -> Atlas {
  labels: List<Text> = [many_words, long_word, wide_letters, loose_accents]
  map_with_points(labels.flat_map(town => labels.flat_map(street => {
    [
      "{town},{street},{street},left,1,3,,",
      "{town},{street},s,right,999999998,999999998,P,{labels[1]}",
    ]
  })))
}

test "the choice can be read after any keys, while the window is resized" (
  steps: [(Key, Bool, Extent, Extent); 12],
) {
  var dashboard = Dashboard.new(if each(true, false) { long_names_map() } else { sample_map() })
  var size = (80, 24)
  for (key, is_resized, columns, rows) in steps {
    if is_resized { size = (columns, rows / 4) }
    dashboard.resize(size)
    for made in [key, :press] {
      if dashboard.state.is_done() and made is :press { continue }
      dashboard.play(made.move)
      frame = dashboard.frame()
      check_readable(dashboard.state, frame)
    }
  }
}

const long_street: List<Str> = ["town", many_words, many_words]
const house_1 = "1 {many_words} left"
const house_3 = "3 {many_words} left"

test "each kind of screen can be read in every small window" {
  set_time_limit(120s)
  (map, route, pointing_at): (Atlas, List<Str>, Str?) = each(
    (sample_map(), ["town", "A"], "B"),
    (long_names_map(), ["town"], long_word),
    (long_names_map(), ["town"], wide_letters),
    (long_names_map(), long_street, house_3),
    (long_names_map(), long_street + [house_1], none),
    (long_names_map(), long_street + ["999999998 s right"], none),
    (long_names_map(), long_street, "no number"),
    (long_names_map(), long_street + ["no number"], "middle"),
    (long_names_map(), long_street + ["no number", "middle"], none),
    (first_avenue(), ["town"], "no number"),
  )
  check_every_small_window(map, route, pointing_at)
}

test "each screen on the way to a junction can be read in every small window" {
  set_time_limit(120s)
  junction = long_street + ["no number", "junction"]
  (map, route, pointing_at): (Atlas, List<Str>, Str?) = each(
    (long_names_map(), long_street + ["no number"], "junction"),
    (long_names_map(), junction, long_word),
    (long_names_map(), junction + [long_word], "s 1000"),
    (long_names_map(), junction + [long_word, "s 0"], none),
    (six_junctions(), other_street, "A"),
    (york(), york_junction + ["Mill Lane"], none),
  )
  check_every_small_window(map, route, pointing_at)
}

fn check_every_small_window(map: Atlas, route: [Str], pointing_at: Str?) {
  var dashboard = dashboard_at(map, route, pointing_at: pointing_at)
  for columns in 0..=44 {
    for rows in 0..=20 {
      dashboard.resize((columns, rows))
      frame = dashboard.frame()
      check_readable(dashboard.state, frame)
    }
  }
}

test "a screen that only just fits keeps its frames and its key help" {
  name = "Avenue du General Charles de Gaulle Nord-Ouest"
  map = map_of(["{name},A,s,left,1,1", "York,A,t,left,1,1"])
  expect frame_on(map, ["town"], (50, 10)).text().lines()[5..] == [
    "╭ Choose the town (1 of 2) ──────────────────────╮",
    "│ {name}┃│",  // The scroll bar is in the spare column.
    "╰────────────────────────────────────────────────╯",
    " 1 dial movement (0 turns, 1 press), 0 backs",
    " ←/→ turn   Enter press   Backspace back   q quit",
  ]

  last = frame_on(map, ["town", name, "1 s left"], (60, 16)).text()
  expect ["╭ Destination", "▼", "start →", "q quit"].all(text => last.contains(text))
}

// The proofs end at the picker, so this checks that the keys reach it and that the screen shows it.
test "each key is one movement, and the screen shows what a press would take" (
  keys: [(Key, Bool); 12],
) {
  // The last is too small for the dial, and the second for the preview beside it.
  (size, has_room) = each(((80, 24), true), ((60, 24), true), ((60, 14), false))
  var dashboard = Dashboard.new(sample_map(), size)
  var expected = copy dashboard.state
  for key in keys.flat_map(((key, is_pressed)) => [key] + List.filled(Int(is_pressed), Key.press)) {
    match key {
      :turn => expected.turn(:clockwise)
      :turn_back => expected.turn(:counterclockwise)
      :press => if expected.is_done() { continue } else { expected.press() }
      :go_back => expected.back()
    }

    dashboard.play(key.move)
    frame = dashboard.frame()
    expect dashboard.state.screen == expected.screen
      and dashboard.state.movements == expected.movements
    expect frame.text().contains(wording.movements(expected.movements))

    choice = expected.highlighted() else continue
    choices = expected.screen.step.choices
    is_on_dial = has_room and choices[0] is :letter(_) | :digit(_)
    shown = highlighted_words(frame)
    look = look_of(choice, is_on_dial)
    expect if choice is :house(_) { shown.starts_with(look) } else { shown == look }
    if is_on_dial {
      lit = choices.filter(other => other != choice).map(other => look_of(other, true)).join("")
      expect text_in(frame, offered).char_list().sorted() == lit.char_list().sorted()
    }
  }
}

test "the space between two words can be seen on the dial, and in a small terminal's list" {
  map = map_of(["A", "B", "C", "D", "E", ""].map(letter => "York {letter},S,s,left,1,9"))
  (size, expected) = each(((80, 24), "␣"), ((40, 14), "Space"))
  frame = frame_on(map, ["town", "Y"], size)
  expect frame.text().contains("Town    YORK_") and ui.highlighted_text(frame).trim() == expected
}

test "the picture puts the house on its own side of the road, as far along as it is" {
  near_left = sample_frame(number_1).text().lines()
  expect near_left.any(row => row.starts_with("│  ▼"))

  // 34 is the last house on the right.
  far_right = sample_frame(church_street + ["3", "4"]).text().lines()
  expect far_right.any(row => row.ends_with("▲    │"))
  expect near_left.find_where(row => row.contains("▼")) is some(above)
    and near_left[above + 1].contains("━")
  expect far_right.find_where(row => row.contains("▲")) is some(below)
    and far_right[below - 1].contains("━")
}

test "a digit that was filled in isn't shown as the number of a street's middle" {
  map = first_avenue_with_junction()
  expect frame_on(map, ["town", "York"], pointing_at: "no number").text().contains("Number  1_")
  expect frame_on(map, ["town", "York", "no number"]).text().contains("Number  none ")

  // The middle is chosen on one map, and taken for the driver on the other.
  (either, to_middle): (Atlas, List<Str>) =
    each((map, ["town", "York", "no number", "middle"]), (first_avenue(), ["town", "no number"]))
  screen = frame_on(either, to_middle, each((80, 24), (40, 2))).text()
  expect screen.contains("segment S1, no side, 50.0% along")
  expect screen.contains("Middle of the street") and not screen.contains("Number")
}

test "a window of 40 by 2 shows No number and Middle of the street whole" {
  (route, word, choice): (List<Str>, Str, Str) = each(
    (["town", "York"], "no number", "No number"),
    (["town", "York", "no number"], "middle", "Middle of the street"),
  )
  expect highlighted_words(frame_on(first_avenue_with_junction(), route, (40, 2), word)) == choice
}

test "the picture of a street's middle marks the road itself" {
  expect frame_on(first_avenue(), ["town", "no number"], (37, 16)).text().lines()[8..13] == [
    "│              Middle               │",
    "│ ━━━━━━━━━━━━━━━━━━━━━━━━━━━━━━━━━ │",
    "│ ╴ ╴ ╴ ╴ ╴ ╴ ╴ ╴ ◆ ╴ ╴ ╴ ╴ ╴ ╴ ╴   │",
    "│ ━━━━━━━━━━━━━━━━━━━━━━━━━━━━━━━━━ │",
    "│ start →                     → end │",
  ]
}

test "the other street's dial dims the letters of streets that don't meet this one" {
  frame = frame_on(six_junctions(), other_street)
  expect highlighted_words(frame) == "A"
  expect text_in(frame, offered).char_list().sorted() == "BGLMOPRList".char_list().sorted()
  expect "SZ".chars.all(letter => text_in(frame, muted).contains("{letter}"))
  expect ["Junction _", "Choose the other street", "6 streets"].all(
    text => frame.text().contains(text)
  )

  after_m = frame_on(six_junctions(), other_street + ["M"])
  expect after_m.text().contains("Junction MILL _") and text_in(after_m, filled_in) == "ILL "
}

test "each point is listed with its segment and position" {
  screen = frame_on(york(), york_junction + ["The Crescent"]).text()
  expect screen.contains("Junction The Crescent")
    and screen.contains("Choose the junction (1 of 2)")
  expect screen.lines()[6].contains("segment S1, 0.0% along, at point A")
  expect screen.lines()[7].contains("segment S2, 100.0% along, at point C")
}

test "a junction's screen names the other street, and marks the end of the road itself" {
  expect frame_on(york(), york_junction + ["Mill Lane"], (37, 16)).text().lines()[1..13] == [
    "│ Town     York                     │",
    "│ Street   High Street              │",
    "│ Junction Mill Lane                │",
    "╰───────────────────────────────────╯",
    "╭ Destination ──────────────────────╮",
    "│ segment S1, no side, 100.0% along │",
    "│                                   │",
    "│                         Junction  │",
    "│ ━━━━━━━━━━━━━━━━━━━━━━━━━━━━━━━━━ │",
    "│ ╴ ╴ ╴ ╴ ╴ ╴ ╴ ╴ ╴ ╴ ╴ ╴ ╴ ╴ ╴ ╴ ◆ │",
    "│ ━━━━━━━━━━━━━━━━━━━━━━━━━━━━━━━━━ │",
    "│ start →                     → end │",
  ]
  expect frame_on(york(), york_junction + ["Mill Lane"], (40, 2)).text().lines()
    == ["Junction Mill Lane", "segment S1, no side, 100.0% along"]
}

test "what's taken for the driver is in the headings, in the style of what was chosen" {
  (map, route, headings, asked): (Atlas, List<Str>, List<Text>, Str) = each(
    (
      sample_map(),
      ["town", "A", "B", "Ashby", "A"],
      ["Ashby", "Kings Avenue", "Number"],
      "Choose the house",
    ),
    (short_cuts(), ["street", "Mill Lane"], ["York", "Mill Lane", "Number"], "house (1 of 3)"),
    (
      short_cuts(),
      ["street", "The Green"],
      ["Acomb", "The Green", "Middle of the street"],
      "Destination",
    ),
    (
      short_cuts(),
      ["street", "The Crescent", "junction"],
      ["York", "The Crescent", "High Street"],
      "Choose the junction (1 of 2)",
    ),
  )
  frame = frame_on(map, route)
  expect text_in(frame, chosen).contains(headings.join("")) and frame.text().contains(asked)
}

fn boulevards() -> Atlas {
  ends = ["North", "South", "East", "West", "Annex", "Plaza"]
  map_of(ends.map(end => "York,Martin Luther King Junior Boulevard {end},s,left,1,9"))
}

test "a spelling that's too wide loses its start, and not the place for its next letter" {
  (columns, heading) = each(
    (36, "│ Street  …KING JUNIOR BOULEVARD _ │"),
    (80, "│ Street  LUTHER KING JUNIOR BOULEVARD _ "),
  )
  frame = frame_on(boulevards(), ["town", "L"], (columns, 24))
  expect frame.text().lines()[2].starts_with(heading)
}

// The spelling's row has as many of its last letters as fit, behind … if any are lost, and then
// the _. Its title is there too, unless that leaves no room for the last letter.
fn check_spelling(frame: tui.Frame, title: Str, typed: [Char]) {
  // Even this heading gives way to a choice that needs every row.
  if frame.runs().all(row => row.any(run => run.style == pointed_at)) { return }

  rows = frame.text().lines()
  is_framed = rows.first() is some(top) and top.starts_with("╭")
  room = frame.columns - if is_framed { 4 } else { 0 }
  tails = List.filled_by(typed.size + 1, lost => {
    (if lost > 0 { "…" } else { "" }) + typed[lost..].map(letter => "{letter}").join("") + "_"
  })

  with_a_letter = tails[..max(typed.size, 1)]
  ways = with_a_letter.map(tail => title + tail) + tails + ["_"]
  expected = ways.first_where(way => tui.display_width(way) <= room) else return
  expect rows.any(row => row.trim_prefix("│ ").trim_suffix("│").trim_end() == expected)
}

test "the end of whatever is being spelled can be seen, at every width" {
  set_time_limit(120s)
  long =
    each("", "Y", "Llanfairpwllgwyngyll Upper ", "東京都1丁目中央通りの丸の内", "ทางน้ำน้ำน้ำน้ำน้ำ")
  ends = ["B", "C", "D", "E", "F", "G"].map(end => "Z{long}{end}")

  // Z is filled in, unless the names have other words to start from.
  z = if long.contains(" ") { "Z" } else { "" }
  (rows, words, title) = each(
    (ends.map(town => "{town},S,s,left,1,9,,"), "town {z}", "Town    "),
    (ends.map(street => "T,{street},s,left,1,9,,"), "street {z}", "Street  "),
    (ends.map(street => "T,{street},s,left,1,9,,"), "street {z} list", "Street  "),
    (
      ["T,A,a,,,,P,Q"] + ends.map(other => "T,{other},s,,,,Q,R"),
      "town A junction {z}",
      "Junction ",
    ),
    (ends.map(street => "T,{street},s,left,1,9,,"), "street", "Street  "),
  )
  check_every_width(map_with_points(rows), words, title)
}

test "the end of a long house number can be seen, at every width" {
  check_every_width(map_of(["T,S,s,left,123456701,123456799"]), "town", "Number  ")
}

fn check_every_width(map: Atlas, words: Str, title: Str) {
  var dashboard = dashboard_at(map, words.words().list())

  // Eight rows are too few for the frames.
  for rows in [8, 24] {
    for columns in 0..=48 {
      dashboard.resize((columns, rows))
      frame = dashboard.frame()
      check_spelling(frame, title, dashboard.state.screen.step.typed())
    }
  }
}

test "a heading that isn't being spelled is cut at its end" {
  route: List<Str> = ["town", "L", "A"]  // Luther, and then Annex
  expect frame_on(boulevards(), route, (36, 24))
    .text()
    .contains("│ Street  Martin Luther King Juni… │")
  expect frame_on(boulevards(), route, (32, 8))
    .text()
    .contains("Street  Martin Luther King Juni…\n")
}
