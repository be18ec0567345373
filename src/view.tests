import unicode
import extra/tui { Style }
import ./atlas { Atlas }
import ./dashboard { Dashboard }
import ./places { Place }
import ./steps { Choice }
import ./styles { chosen, filled_in, muted, offered, pointed_at }
import ./helpers {
  map_of, map_with_points, sample_map, short_cuts, six_junctions, two_streets_rows, word_for, york,
}

const right = "\x1b[C"
const left = "\x1b[D"
const up = "\x1b[A"
const down = "\x1b[B"
const back = "\x7f"

// Ashby, Church Street, 1.
const whole_address = "\r\r\r\r{right}\r\r\r{left}\r"

// On the map of York: York, High Street, No number, Junction.
const york_junction = "\r{right}\r\r{left}\r{right}\r"

// On the map of six junctions: Town first, H for High Street, Junction.
const to_other_street = "\r{right.repeat(3)}\r{right}\r"

fn frame_after(keys: Str, size: (Int, Int) = (80, 24)) -> tui.Frame {
  frame_on(sample_map(), keys, size)
}

fn frame_on(map: Atlas, keys: Str, size: (Int, Int)) -> tui.Frame {
  var dashboard = Dashboard.new(map, size)
  dashboard.send(keys)
  dashboard.frame()
}

fn highlighted_after(keys: Str) -> Text { ui.highlighted_text(frame_after(keys)).trim() }

// Returns all the text that's drawn in this style.
fn text_in(frame: tui.Frame, style: Style) -> Text {
  frame.runs().flat_map(row => row.filter(run => run.style == style).map(run => run.text)).join("")
}

test "the arrows turn the dial" {
  expect highlighted_after("") == "Town first"
  expect highlighted_after(each(left, right, up, down)) == "Street first"
  expect highlighted_after("\r" + each(right, down)) == "B"
  expect highlighted_after("\r" + each(left, up)) == "List"
}

test "Enter or Space presses, and Backspace or Escape goes back" {
  expect frame_after("\r" + each("\r", " ")).text().contains("Town    ASH_")
  expect frame_after("\r\r" + each(back, "\x1b")).text().contains("Town    _")
}

test "Backspace goes back on a terminal that sends it as Ctrl-H" {
  expect frame_after("\r\r\x08").text().contains("Town    _")
}

test "other keys do nothing, and aren't counted" {
  expect frame_after("\r\rb7\t\x1b[F\x1b[6~").text() == frame_after("\r\r").text()
}

test "filled-in letters look different from chosen ones" {
  expect text_in(frame_after("\r\r{right}\r"), filled_in) == "SHORD"
}

test "a long list scrolls to follow the dial" {
  expect highlighted_after("{right}\r{left}\r{left}") == "Wharf Road"
}

test "the result has the segment, the side, the position and the movements" {
  screen = frame_after(whole_address).text()
  expect screen.contains("segment S104, left side, 2.5% along")
  expect screen.contains("10 dial movements (2 turns, 8 presses), 0 backs")
}

test "the screen says what's been chosen, and what it's asking for" {
  (keys, texts) = each(
    ("\r", ["Town    _", "Choose the town"]),
    ("{right}\r", ["Street  _", "Choose the street"]),
    ("\r\r\r\r{right}\r\r\r", ["Street  Church Street", "Choose the house"]),
    ("\r\r\r\r{right}\r\r\r", ["Town    Ashby ", "Number  1_"]),
    (whole_address, ["Street  Church Street", "Number  1 "]),
  )
  expect texts.all(text => frame_after(keys).text().contains(text))
}

test "the picture's sign has the house number" { expect highlighted_after(whole_address) == "1" }

test "a dial with several pages turns to the one that has the highlighted letter" {
  towns = List.filled_by(150, index => "{Char.of(u32(0x4e00 + index)) else panic("it's CJK")}")
  var dashboard = Dashboard.new(map_of(towns.map(town => "{town},{town},s,left,1,9")), (60, 24))
  for index, town in towns {
    dashboard.send(if index == 0 { "\r" } else { right })
    frame = dashboard.frame()
    expect ui.highlighted_text(frame).trim() == town and not frame.text().contains("of 151")
  }
}

test "impossible letters are dimmed" {
  frame = frame_after("\r\r")
  expect ui.highlighted_text(frame).trim() == "B"
  expect text_in(frame, offered).char_list().sorted() == "FLTWist".char_list()
  expect "ACDEGHIJKMNOPQRSUVXYZ␣".chars.all(letter => text_in(frame, muted).contains("{letter}"))
}

test "what's left is shown beside the dial" {
  expect ["6 towns", "Ashford Heath"].all(text => frame_after("\r\r").text().contains(text))
  numbers = frame_after("\r\r\r\r{right}\r\r\r").text()
  expect ["11 houses", "10 to 18, even", "11 to 19, odd"].all(text => numbers.contains(text))
}

test "the names beside the dial need a window of 70 columns" {
  (wide, narrow) = (frame_after("\r", (70, 24)).text(), frame_after("\r", (69, 24)).text())
  expect wide.contains("14 towns") and wide.contains("Ashford Heath")
  expect not narrow.contains("14 towns") and not narrow.contains("Ashford Heath")
  expect [wide, narrow].all(screen => screen.contains("Choose the town ─"))
}

test "the panel beside the dial ends in … only if it has no room for all of its names" {
  (rows, is_cut) = each((23, false), (22, true))
  expect frame_after("\r", (80, rows)).text().contains("…─╯") == is_cut
}

test "the houses beside the dial are given as odd or even numbers, or as one number" {
  map = map_of(["York,High Street,S1,left,1,9", "York,High Street,S1,right,4,4"])
  rows = frame_on(map, "\r", (80, 24)).text().lines()
  expect rows[5].contains("╭ 6 houses ─")
  expect rows[6..9].map(row => Text(row.split_text("│").list()[3].trim()))
    == ["1 to 9, odd", "4", ""]
}

test "the key help says that Enter presses, and at the result that it finishes" {
  map = map_with_points(two_streets_rows)
  asking = frame_on(map, "\r\r{left}\r", (80, 24)).text()
  expect asking.contains("Where on the street? (1 of 2)") and asking.contains("Enter press")
  done = frame_on(map, "\r\r{left}\r\r", (80, 24)).text()
  expect done.lines()[3].contains("Place   Middle of the street") and done.contains("Enter finish")
}

test "a Ukrainian dial, and the names beside it, are in alphabetical order" {
  towns = "Алушта Бровари Євпаторія Житомир Запоріжжя Ізюм Київ Львів Ялта".words().list()
  map = map_of(towns.reversed().map(town => "{town},Соборна,s,left,1,9"))
  for turns, choice in "А Б Є Ж З І К Л Я List".words().list() {
    expect highlighted_words(frame_on(map, "\r" + right.repeat(turns), (80, 24))) == choice
  }

  expect frame_on(map, "\r", (80, 24)).text().words().filter(word => towns.has(word)) == towns
}

test "a small terminal lists the offered letters" {
  expect frame_after("\r\r", (40, 14)).text().contains("Choose the town (1 of 5)")
}

// The highlighted words, on however many lines they are.
fn highlighted_words(frame: tui.Frame) -> Text {
  ui.highlighted_text(frame).words().list().join(" ")
}

test "a short window shows each choice on the way, and then the result" {
  size = each((80, 8), (40, 2))
  var keys = ""
  for (choice, key) in [
    ("Town first", "\r"),
    ("A", "\r"),
    ("B", "\r"),
    ("Ashby", "\r"),
    ("A", right),
    ("C", "\r"),
    ("Church Street", "\r"),
    ("1", "\r"),
    ("0", left),
    ("OK", "\r"),
  ] {
    expect highlighted_words(frame_after(keys, size)) == choice
    keys.add(key)
  }

  expect frame_after(keys, size).text().contains("segment S104, left side, 2.5% along")
}

test "a name that's too wide is shown on several lines when it's pointed at" {
  avenue = "Avenue du General Charles de Gaulle"
  map = map_of(["Nord", "Sud"].map(end => "Paris,{avenue} {end},s,left,1,9"))
  expect highlighted_words(frame_on(map, "\r", (36, 14))) == "{avenue} Nord"
  expect highlighted_words(frame_on(map, "\r{right}", (36, 14))) == "{avenue} Sud"
}

test "a picture that has no room for its road is left out" {
  frame = frame_after(whole_address, (40, 12))
  expect frame.text().contains("segment S104, left side, 2.5% along")
  expect highlighted_words(frame) == "" and not frame.text().contains("━")
}

type Key = turn | turn_back | press | go_back
type Extent = Int where 0 <= it <= 100

// Every way that a terminal sends the keys that README.md gives for this.
fn Key.forms(self) -> List<Text> {
  match self {
    :turn => [right, down, "\x1bOC", "\x1bOB"]
    :turn_back => [left, up, "\x1bOD", "\x1bOA"]
    :press => ["\r", "\n", "\x1bOM", " "]
    :go_back => [back, "\x08", "\x1b"]
  }
}

fn Key.text(self) -> Text { @forms()[0] }

test "a key does the same in every form that a terminal sends" (before: [Key; 4]) {
  set_time_limit(120s)
  key = each(Key.all)
  start = "\r" + before.map(earlier => earlier.text()).join("")
  usual = frame_after(start + key.text()).runs()
  for form in key.forms()[1..] { expect frame_after(start + form).runs() == usual }
}

test "any keys can be shown at any size" (keys: List<Key>, columns: Extent, rows: Extent) {
  var dashboard = Dashboard.new(sample_map(), (columns, rows))
  for key in keys {
    dashboard.send(key.text())
    frame = dashboard.frame()
    if columns >= 20 and rows >= 10 and not dashboard.state.is_done() {
      expect not ui.highlighted_text(frame).is_blank()
    }
  }
}

// How a choice looks on the dial, or how its line in a list begins.
fn look_of(choice: Choice, is_on_dial: Bool) -> Text {
  match choice {
    :start_with(field) => if field is :town { "Town first" } else { "Street first" }
    :letter(' ') => if is_on_dial { "␣" } else { "Space" }
    :list_names => "List"
    :exact_number => "OK"
    :no_number => "No number"
    :middle => "Middle of the street"
    :junction => "Junction"
    :point(at) => "segment {at.segment}, {at.position / 10}.0% along, at point {at.point}"
    :house(house) => "{house.number} segment {house.segment}, {house.side.name} side,"
    else => word_for(choice)
  }
}

// Whether the text fits if every cell is used. A space isn't needed between two rows.
fn can_hold(columns: Int, rows: Int, text: Str) -> Bool {
  var row = 0, column = 0
  for char in text.chars {
    width = unicode.char_width(char)
    if width > columns { return false }
    if column + width > columns {
      (row, column) = (row + 1, 0)
      if char == ' ' { continue }
    }

    column += width
  }

  row < rows
}

fn without_spaces(text: Str) -> Text { text.words().list().join("") }

fn check_result(frame: tui.Frame, at: Place) {
  screen = frame.text()
  place = wording.place(at)
  if can_hold(frame.columns, frame.rows, place) {
    expect without_spaces(screen.replace("│", "")).contains(without_spaces(place))
  }

  (sign, mark) = match at {
    :house(house) => ("{house.number}", if house.side is :left { "▼" } else { "▲" })
    :middle(_) => ("Middle", "◆")
    :junction(_, _) => ("Junction", "◆")
  }

  parts = [
    highlighted_words(frame) == sign,
    screen.contains(mark),
    screen.contains("start → ") and screen.contains(" → end"),
    screen.lines().count(line => line.contains("━")) == 2,
  ]
  is_left_out =
    highlighted_words(frame) == "" and not "▼▲◆━╴".chars.any(c => screen.contains("{c}"))
  expect is_left_out or parts.all(is_shown => is_shown)
}

// The choice that's pointed at, or the result, is whole if the window can hold it.
fn check_readable(state: Picker, frame: tui.Frame) {
  if state.screen.step.question is :answered(place) { return check_result(frame, place) }
  choice = state.highlighted() else panic("there's a choice until there's a result")
  whole = if choice is :house(house) {
    "{house.number} {wording.place(:house(house))}"
  } else {
    look_of(choice, false)
  }

  shown = without_spaces(ui.highlighted_text(frame))
  if can_hold(frame.columns, frame.rows, whole) {
    expect shown == without_spaces(whole) or (choice == :letter(' ') and shown == "␣")
  } else if frame.columns >= 2 and frame.rows >= 1 {
    expect shown.ends_with("…") and without_spaces(whole).starts_with(shown.trim_suffix("…"))
  }
}

fn first_avenue() -> Atlas { map_of(["York,1st Avenue,S1,left,101,127"]) }

// Here it meets another street, so No number leads to a list.
fn first_avenue_with_junction() -> Atlas {
  map_with_points(["York,1st Avenue,S1,left,101,127,A,B", "Acomb,Ferry Road,S2,,,,B,C"])
}

// Its names and segments have many words, one long word, wide letters and loose accents.
fn long_names_map() -> Atlas {
  labels: List<Text> = [
    "Avenue du General Charles de Gaulle Nord",
    "Llanfairpwllgwyngyllgogerychwyrndrobwllllantysiliogogogoch",
    "東京都 千代田区丸の内1丁目 中央通り",
    "Ọ\u{300}yọ\u{301}-Ọ\u{300}ṣun a b c d e f g h i j k l m n",
  ]
  map_with_points(labels.flat_map(town => labels.flat_map(street => {
    [
      "{town},{street},{street},left,1,3,,",
      "{town},{street},s,right,999999998,999999998,P,{labels[1]}",
    ]
  })))
}

test "the choice can be read after any keys, while the window is resized" (
  steps: [(Key, Bool, Extent, Extent); 12],
) {
  var dashboard = Dashboard.new(if each(true, false) { long_names_map() } else { sample_map() })
  var size = (80, 24)
  for (key, is_resized, columns, rows) in steps {
    if is_resized { size = (columns, rows / 4) }
    dashboard.resize(size)
    for made in [key, :press] {
      if dashboard.state.is_done() and made is :press { continue }
      dashboard.send(made.text())
      frame = dashboard.frame()
      check_readable(dashboard.state, frame)
    }
  }
}

test "each kind of screen can be read in every small window" {
  set_time_limit(120s)
  (map, keys) = each(
    (sample_map(), "\r\r"),
    (long_names_map(), "\r{right}"),
    (long_names_map(), "\r{left}"),
    (long_names_map(), "\r\r\r{right}"),
    (long_names_map(), "\r\r\r\r"),
    (long_names_map(), "\r\r\r{left}{left}\r"),
    (long_names_map(), "\r\r\r{left}"),
    (long_names_map(), "\r\r\r{left}\r"),
    (long_names_map(), "\r\r\r{left}\r\r"),
    (first_avenue(), "\r{left}"),
  )
  check_every_small_window(map, keys)
}

test "so can each screen on the way to a junction" {
  set_time_limit(120s)
  to_junction = "\r\r\r{left}\r{right}"
  (map, keys) = each(
    (long_names_map(), to_junction),
    (long_names_map(), "{to_junction}\r"),
    (long_names_map(), "{to_junction}\r\r{right}"),
    (long_names_map(), "{to_junction}\r\r\r"),
    (six_junctions(), to_other_street),
    (york(), "{york_junction}{right}\r"),
  )
  check_every_small_window(map, keys)
}

fn check_every_small_window(map: Atlas, keys: Str) {
  var dashboard = Dashboard.new(map)
  dashboard.send(keys)
  for columns in 0..=44 {
    for rows in 0..=20 {
      dashboard.resize((columns, rows))
      frame = dashboard.frame()
      check_readable(dashboard.state, frame)
    }
  }
}

test "a screen that only just fits keeps its frames and its key help" {
  name = "Avenue du General Charles de Gaulle Nord-Ouest"
  map = map_of(["{name},A,s,left,1,1", "York,A,t,left,1,1"])
  expect frame_on(map, "\r", (50, 10)).text().lines()[5..] == [
    "╭ Choose the town (1 of 2) ──────────────────────╮",
    "│ {name}┃│",  // The scroll bar is in the spare column.
    "╰────────────────────────────────────────────────╯",
    " 1 dial movement (0 turns, 1 press), 0 backs",
    " ←/→ turn   Enter press   Backspace back   q quit",
  ]

  last = frame_on(map, "\r\r\r", (60, 16)).text()
  expect ["╭ Destination", "▼", "start →", "q quit"].all(text => last.contains(text))
}

// The proofs end at the picker, so this checks that the keys reach it and that the screen shows it.
test "each key is one movement, and the screen shows what a press would take" (
  keys: [(Key, Bool); 12],
) {
  // The last is too small for the dial, and the second for the preview beside it.
  (size, has_room) = each(((80, 24), true), ((60, 24), true), ((60, 14), false))
  var dashboard = Dashboard.new(sample_map(), size)
  var expected = copy dashboard.state
  for key in keys.flat_map(((key, is_pressed)) => [key] + List.filled(Int(is_pressed), Key.press)) {
    match key {
      :turn => expected.turn(:clockwise)
      :turn_back => expected.turn(:counterclockwise)
      :press => if expected.is_done() { continue } else { expected.press() }
      :go_back => expected.back()
    }

    dashboard.send(key.text())
    frame = dashboard.frame()
    expect dashboard.state.screen == expected.screen
      and dashboard.state.movements == expected.movements
    expect frame.text().contains(wording.movements(expected.movements))

    choice = expected.highlighted() else continue
    choices = expected.screen.step.choices
    is_on_dial = has_room and choices[0] is :letter(_) | :digit(_)
    shown = highlighted_words(frame)
    look = look_of(choice, is_on_dial)
    expect if choice is :house(_) { shown.starts_with(look) } else { shown == look }
    if is_on_dial {
      lit = choices.filter(other => other != choice).map(other => look_of(other, true)).join("")
      expect text_in(frame, offered).char_list().sorted() == lit.char_list().sorted()
    }
  }
}

test "the space between two words can be seen on the dial, and in a small terminal's list" {
  map = map_of(["A", "B", "C", "D", "E", ""].map(letter => "York {letter},S,s,left,1,9"))
  (size, expected) = each(((80, 24), "␣"), ((40, 14), "Space"))
  var dashboard = Dashboard.new(map, size)
  dashboard.send("\r{left}{left}\r")
  frame = dashboard.frame()
  expect frame.text().contains("Town    YORK_") and ui.highlighted_text(frame).trim() == expected
}

test "the picture puts the house on its own side of the road, as far along as it is" {
  near_left = frame_after(whole_address).text().lines()
  expect near_left.any(line => line.starts_with("│  ▼"))

  // Ashby, Church Street, 34, which is the last house on the right.
  far_right = frame_after("\r\r\r\r{right}\r\r{right}{right}\r{right.repeat(4)}\r").text().lines()
  expect far_right.any(line => line.ends_with("▲    │"))
  expect near_left.find_where(line => line.contains("▼")) is some(above)
    and near_left[above + 1].contains("━")
  expect far_right.find_where(line => line.contains("▲")) is some(below)
    and far_right[below - 1].contains("━")
}

test "a digit that was filled in isn't shown as the number of a street's middle" {
  keys = "\r{right}\r{left}"
  expect frame_on(first_avenue_with_junction(), keys, (80, 24)).text().contains("Number  1_")
  expect frame_on(first_avenue_with_junction(), "{keys}\r", (80, 24))
    .text()
    .contains("Number  none ")

  // The middle is chosen on one map, and taken for the driver on the other.
  (map, to_middle) =
    each((first_avenue_with_junction(), "{keys}\r\r"), (first_avenue(), "\r{left}\r"))
  screen = frame_on(map, to_middle, each((80, 24), (40, 2))).text()
  expect screen.contains("segment S1, no side, 50.0% along")
  expect screen.contains("Middle of the street") and not screen.contains("Number")
}

test "a window of 40 by 2 shows No number and Middle of the street whole" {
  (keys, choice) = each(("{left}", "No number"), ("{left}\r", "Middle of the street"))
  frame = frame_on(first_avenue_with_junction(), "\r{right}\r{keys}", (40, 2))
  expect highlighted_words(frame) == choice
}

test "the picture of a street's middle marks the road itself" {
  expect frame_on(first_avenue(), "\r{left}\r", (37, 16)).text().lines()[8..13] == [
    "│              Middle               │",
    "│ ━━━━━━━━━━━━━━━━━━━━━━━━━━━━━━━━━ │",
    "│ ╴ ╴ ╴ ╴ ╴ ╴ ╴ ╴ ◆ ╴ ╴ ╴ ╴ ╴ ╴ ╴   │",
    "│ ━━━━━━━━━━━━━━━━━━━━━━━━━━━━━━━━━ │",
    "│ start →                     → end │",
  ]
}

test "the other street's dial dims the letters of streets that don't meet this one" {
  frame = frame_on(six_junctions(), to_other_street, (80, 24))
  expect highlighted_words(frame) == "A"
  expect text_in(frame, offered).char_list().sorted() == "BGLMOPRList".char_list().sorted()
  expect "SZ".chars.all(letter => text_in(frame, muted).contains("{letter}"))
  expect ["Junction _", "Choose the other street", "6 streets"].all(
    text => frame.text().contains(text)
  )

  after_m = frame_on(six_junctions(), "{to_other_street}{right.repeat(4)}\r", (80, 24))
  expect after_m.text().contains("Junction MILL _") and text_in(after_m, filled_in) == "ILL "
}

test "each point is listed with its segment and position" {
  screen = frame_on(york(), "{york_junction}{left}\r", (80, 24)).text()
  expect screen.contains("Junction The Crescent")
    and screen.contains("Choose the junction (1 of 2)")
  expect screen.lines()[6].contains("segment S1, 0.0% along, at point A")
  expect screen.lines()[7].contains("segment S2, 100.0% along, at point C")
}

test "a junction's screen names the other street, and marks the end of the road itself" {
  expect frame_on(york(), "{york_junction}{right}\r", (37, 16)).text().lines()[1..13] == [
    "│ Town     York                     │",
    "│ Street   High Street              │",
    "│ Junction Mill Lane                │",
    "╰───────────────────────────────────╯",
    "╭ Destination ──────────────────────╮",
    "│ segment S1, no side, 100.0% along │",
    "│                                   │",
    "│                         Junction  │",
    "│ ━━━━━━━━━━━━━━━━━━━━━━━━━━━━━━━━━ │",
    "│ ╴ ╴ ╴ ╴ ╴ ╴ ╴ ╴ ╴ ╴ ╴ ╴ ╴ ╴ ╴ ╴ ◆ │",
    "│ ━━━━━━━━━━━━━━━━━━━━━━━━━━━━━━━━━ │",
    "│ start →                     → end │",
  ]
  expect frame_on(york(), "{york_junction}{right}\r", (40, 2)).text().lines()
    == ["Junction Mill Lane", "segment S1, no side, 100.0% along"]
}

test "what's taken for the driver is in the headings, in the style of what was chosen" {
  (map, keys, headings, asked) = each(
    (sample_map(), "\r\r\r\r\r", ["Ashby", "Kings Avenue", "Number"], "Choose the house"),
    (short_cuts(), "{right}\r{right}{right}\r", ["York", "Mill Lane", "Number"], "house (1 of 3)"),
    (
      short_cuts(),
      "{right}\r{left}\r",
      ["Acomb", "The Green", "Middle of the street"],
      "Destination",
    ),
    (
      short_cuts(),
      "{right}\r{left}{left}\r{right}\r",
      ["York", "The Crescent", "High Street"],
      "Choose the junction (1 of 2)",
    ),
  )
  frame = frame_on(map, keys, (80, 24))
  expect text_in(frame, chosen).contains(headings.join("")) and frame.text().contains(asked)
}

fn boulevards() -> Atlas {
  ends = ["North", "South", "East", "West", "Annex", "Plaza"]
  map_of(ends.map(end => "York,Martin Luther King Junior Boulevard {end},s,left,1,9"))
}

test "a spelling that's too wide loses its start, and not the place for its next letter" {
  (columns, heading) = each(
    (36, "│ Street  …KING JUNIOR BOULEVARD _ │"),
    (80, "│ Street  LUTHER KING JUNIOR BOULEVARD _ "),
  )
  frame = frame_on(boulevards(), "\r{right.repeat(5)}\r", (columns, 24))
  expect frame.text().lines()[2].starts_with(heading)
}

// The spelling's line has as many of its last letters as fit, behind … if any are lost, and then
// the _. Its title is there too, unless that leaves no room for the last letter.
fn check_spelling(frame: tui.Frame, title: Str, typed: [Char]) {
  // Even this heading gives way to a choice that needs every row.
  if frame.runs().all(row => row.any(run => run.style == pointed_at)) { return }

  lines = frame.text().lines()
  is_framed = lines.first() is some(top) and top.starts_with("╭")
  room = frame.columns - if is_framed { 4 } else { 0 }
  tails = List.filled_by(typed.size + 1, lost => {
    (if lost > 0 { "…" } else { "" }) + typed[lost..].map(letter => "{letter}").join("") + "_"
  })

  with_a_letter = tails[..max(typed.size, 1)]
  ways = with_a_letter.map(tail => title + tail) + tails + ["_"]
  expected = ways.first_where(way => tui.display_width(way) <= room) else return
  expect lines.any(line => line.trim_prefix("│ ").trim_suffix("│").trim_end() == expected)
}

test "the end of whatever is being spelled can be seen, at every width" {
  set_time_limit(120s)
  long =
    each("", "Y", "Llanfairpwllgwyngyll Upper ", "東京都1丁目中央通りの丸の内", "ทางน้ำน้ำน้ำน้ำน้ำ")
  ends = ["B", "C", "D", "E", "F", "G"].map(end => "Z{long}{end}")

  // Z is filled in, unless the names have other words to start from.
  z = if long.contains(" ") { "Z" } else { "" }
  (rows, words, title) = each(
    (ends.map(town => "{town},S,s,left,1,9,,"), "town {z}", "Town    "),
    (ends.map(street => "T,{street},s,left,1,9,,"), "street {z}", "Street  "),
    (ends.map(street => "T,{street},s,left,1,9,,"), "street {z} list", "Street  "),
    (
      ["T,A,a,,,,P,Q"] + ends.map(other => "T,{other},s,,,,Q,R"),
      "town A junction {z}",
      "Junction ",
    ),
    (ends.map(street => "T,{street},s,left,1,9,,"), "street", "Street  "),
  )
  check_every_width(map_with_points(rows), words, title)
}

test "so can the end of a long house number" {
  check_every_width(map_of(["T,S,s,left,123456701,123456799"]), "town", "Number  ")
}

fn check_every_width(map: Atlas, words: Str, title: Str) {
  var dashboard = Dashboard.new(map)
  dashboard.choose(words.words().list())

  // Eight rows are too few for the frames.
  for rows in [8, 24] {
    for columns in 0..=48 {
      dashboard.resize((columns, rows))
      frame = dashboard.frame()
      check_spelling(frame, title, dashboard.state.screen.step.typed())
    }
  }
}

test "a heading that isn't being spelled is cut at its end" {
  keys = "\r{right.repeat(5)}\r\r"
  expect frame_on(boulevards(), keys, (36, 24))
    .text()
    .contains("│ Street  Martin Luther King Juni… │")
  expect frame_on(boulevards(), keys, (32, 8)).text().contains("Street  Martin Luther King Juni…\n")
}
