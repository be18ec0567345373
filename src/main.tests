// These tests run the real main on a fake terminal. Time is simulated, so waiting takes no time.
import sockets { FakeSignals }
import system { FakeDisk, FakeEnv, FakeLog, FakeStdin, FakeStdout }
import unix { FakeTerminal }
import ./helpers {
  csv_with_points, header, keys_for, sample_csv, short_cut_rows, two_streets_rows, york_rows,
}

fn disk_with_map() -> FakeDisk {
  var disk = FakeDisk.new()
  disk.files["map.csv"] = copy "{header}York,Mill Lane,S1,right,10,2\n".bytes
  disk
}

with Env = FakeEnv { vars: Map(), arguments: ["map.csv"] },
  Fs, Disk = disk_with_map(),
  Log = FakeLog.new(),
  Signals = FakeSignals.new(),
  Stdin = FakeStdin { input: [], stays_open: true },
  Stdout, Console = FakeStdout.new(),
  Terminal = FakeTerminal.new()

const ctrl_c = "\x03"

// On a map of one street, this is Town first and then the lowest number.
const first_house = "PP"

fn play(moves: Str) { Stdin.after(1s, keys_for(moves)) }

test "the result is printed, and the terminal is put back" {
  run_as_written()    // If a key were lost, the program would rightly keep running.
  play("P B P RP P")  // Town first, Back, Town first, 4 and finish
  expect main() == 0 and Terminal.mode is :normal
  expect Stdout.out.ends_with("""
    town: York
    street: Mill Lane
    number: 4
    segment: S1
    side: right
    position: 70.0%
    movements: 4 dial movements (1 turn, 3 presses), 1 back

    """)
}

test "the middle of a street is printed with no number and no side" {
  run_as_written()
  Fs.files["map.csv"] = csv_with_points(york_rows).into_bytes()
  play("P RP P LP P P")  // Town first, York, High Street, No number, the middle and finish
  expect main() == 0
  expect Stdout.out.ends_with("""
    town: York
    street: High Street
    number: none
    segment: S2
    side: none
    position: 50.0%
    movements: 7 dial movements (2 turns, 5 presses), 0 backs

    """)
}

test "a junction is printed with the other street in place of the number" {
  run_as_written()
  Fs.files["map.csv"] = csv_with_points(york_rows).into_bytes()

  // Town first, York, High Street, No number, Junction, Mill Lane and finish
  play("P RP P LP RP RP P")
  expect main() == 0
  expect Stdout.out.ends_with("""
    town: York
    street: High Street
    junction: Mill Lane
    segment: S1
    side: none
    position: 100.0%
    movements: 10 dial movements (4 turns, 6 presses), 0 backs

    """)
}

test "README.md's examples give what it says" {
  run_as_written()
  to_church_street = "PPPP RP P"
  Fs.files["map.csv"] = copy sample_csv.bytes
  (moves, place, movements) = each(
    (
      "P LP",
      "number: 1\nsegment: S104\nside: left\nposition: 2.5%",
      "10 dial movements (2 turns, 8 presses)",
    ),
    (
      "LP RP P",
      "junction: High Street\nsegment: S104\nside: none\nposition: 0.0%",
      "12 dial movements (3 turns, 9 presses)",
    ),
  )
  play("{to_church_street} {moves} P")
  expect main() == 0
  expect Stdout.out.ends_with(
    "town: Ashby\nstreet: Church Street\n{place}\nmovements: {movements}, 0 backs\n"
  )
}

test "the last street and the last house are printed as if they were chosen, but aren't counted" {
  run_as_written()
  Fs.files["map.csv"] = copy sample_csv.bytes
  play("PPPP P RP P")  // Ashby, A for Avenue, 2 and finish
  expect main() == 0
  expect Stdout.out.ends_with("""
    town: Ashby
    street: Kings Avenue
    number: 2
    segment: S112
    side: right
    position: 10.0%
    movements: 7 dial movements (1 turn, 6 presses), 0 backs

    """)
}

test "the only town, other street or middle is printed as if chosen, but isn't counted" {
  run_as_written()
  Fs.files["map.csv"] = csv_with_points(short_cut_rows).into_bytes()
  (moves, address, segment, position, movements) = each(
    (
      "RP RRP LP RP",
      "town: York\nstreet: Mill Lane\njunction: High Street",
      "S3",
      "0.0%",
      "9 dial movements (5 turns, 4 presses)",
    ),
    (
      "RP P LP",
      "town: Acomb\nstreet: Ferry Road\nnumber: none",
      "S5",
      "50.0%",
      "5 dial movements (2 turns, 3 presses)",
    ),
    (
      "RP LP",
      "town: Acomb\nstreet: The Green\nnumber: none",
      "S6",
      "50.0%",
      "4 dial movements (2 turns, 2 presses)",
    ),
    (
      "RP LLP RP RP",
      "town: York\nstreet: The Crescent\njunction: High Street",
      "S4",
      "100.0%",
      "9 dial movements (5 turns, 4 presses)",
    ),
  )
  play("{moves} P")
  expect main() == 0
  expect Stdout.out.ends_with("""
    {address}
    segment: {segment}
    side: none
    position: {position}
    movements: {movements}, 0 backs

    """)
}

test "streets whose points are NULL don't meet" {
  run_as_written()
  Fs.files["map.csv"] = csv_with_points([
    "York,High Street,S1,left,1,3,NULL,NULL",
    "Bath,Mill Lane,S2,left,1,3,{each("null,Null", "NULL,NULL")}",
  ]).into_bytes()
  play("P P LP P")  // Town first, Bath, No number and finish
  Stdin.after(1h, "q")
  expect main() == 0 and not Stdout.out.contains("Junction")
  expect Stdout.out.ends_with("""
    town: Bath
    street: Mill Lane
    number: none
    segment: S2
    side: none
    position: 50.0%
    movements: 4 dial movements (1 turn, 3 presses), 0 backs

    """)
}

fn ring_road(s1: Str, s4: Str) -> List<Text> {
  [
    "York,Ring Road,S1,,,,{s1}",
    "York,Ring Road,S4,,,,{s4}",
    "York,Ring Road,S3,,,,C,D",
    "York,Ring Road,S2,,,,B,C",
  ]
}

test "the middle of a street is found along its points, if they make one chain" {
  run_as_written()
  high_street =
    ["S1,left,1,3,A,B", "S3,left,9,11,C,D", "S2,left,5,7,C,B"].map(row => "York,High Street,{row}")
  one_press = "1 dial movement (0 turns, 1 press)"
  (rows, moves, segment, movements) = each(
    (high_street, "P LP", "S2", "3 dial movements (1 turn, 2 presses)"),
    (ring_road(s1: "A,B", s4: "D,E"), "P", "S3", one_press),
    (ring_road(s1: "A,B", s4: "B,E"), "P", "S4", one_press),
    (ring_road(s1: ",", s4: "D,E"), "P", "S4", one_press),
  )
  Fs.files["map.csv"] = csv_with_points(rows).into_bytes()
  play("{moves} P")
  expect main() == 0
  expect Stdout.out.ends_with("""
    number: none
    segment: {segment}
    side: none
    position: 50.0%
    movements: {movements}, 0 backs

    """)
}

test "a result that was taken for the driver still waits for the press that finishes" {
  run_as_written()
  Fs.files["map.csv"] = csv_with_points(short_cut_rows).into_bytes()
  play("RP LP")  // Street first and The Green
  Stdin.after(1h, ctrl_c)
  expect main() == 130 and Stdout.out.contains("Destination") and not Stdout.out.contains("town: ")
}

test "q prints the result, as the press that finishes does" {
  run_as_written()
  Fs.files["map.csv"] = csv_with_points(two_streets_rows).into_bytes()
  play("PP LP P q")  // Town first, High Street, No number, the middle and quit
  expect main() == 0
  expect Stdout.out.ends_with("""
    town: York
    street: High Street
    number: none
    segment: S1
    side: none
    position: 50.0%
    movements: 5 dial movements (1 turn, 4 presses), 0 backs

    """)
}

test "quitting without an address isn't a success" {
  run_as_written()
  play("P q")
  expect main() == 1 and Terminal.mode is :normal and not Stdout.out.contains("town: ")
}

test "Ctrl-C isn't a success, even at the result" {
  run_as_written()
  Stdin.after(1s, keys_for(first_house) + ctrl_c)
  expect main() == 130 and not Stdout.out.contains("town: ")
}

test "the terminal is put back after SIGTERM" {
  run_as_written()  // If the signal were lost, the program would rightly keep running.
  Signals.after(1s, :term)
  _ = main()
  expect Terminal.mode is :normal and Signals.exit_signal == :term
}

test "it says so if there's no terminal" {
  Terminal.attached = false
  expect main() == 2 and Log.lines.any(line => line.contains("can't use the terminal"))
}

test "it says what's wrong with a map, and where" {
  Fs.files["map.csv"] = copy "{header}York,Mill Lane,S1,right,1,2\n".bytes
  expect main() == 2
  expect Log.lines == [
    "dial: can't load the map: line 2: the first and last numbers have to be both odd or both even",
  ]
}

test "it gives the lines of two rows that hold the same house" {
  ends = each("9,15", "9,1")
  Fs.files["map.csv"] =
    copy "{header}York,High Street,S1,left,1,9\nYork,HIGH STREET,S1,left,{ends}\n".bytes
  run_as_written()
  play("q")
  expect main() == 2
  expect Log.lines == [
    "dial: can't load the map: line 3: line 2 has one of these numbers, on the same segment and side",
  ]
}

test "a bad row, or points that disagree, are reported before an earlier overlap" {
  (text, message) = each(
    (
      """
        {header}York,High Street,S1,left,1,9
        York,High Street,S1,left,9,15
        York,Mill Lane,S2,north,1,3
        """,
      "the side has to be left or right",
    ),
    (
      csv_with_points([
        "York,High Street,S1,left,1,9,A,B",
        "York,High Street,S1,left,9,15,,",
        "York,High Street,S1,right,2,4,B,A",
      ]),
      "line 2 gives this segment a different start or end",
    ),
  )
  Fs.files["map.csv"] = copy text.bytes
  expect main() == 2 and Log.lines == ["dial: can't load the map: line 4: {message}"]
}

test "it gives the lines of a row whose points or numbers are wrong" {
  different = "line 4 gives this segment a different start or end"
  (row, message) = each(
    ("York,High Street,S2,right,12,20,C,B", different),
    ("Acomb,Long Lane,S2,,,,B,X", different),
    ("York,New Road,S9,left,1,3,A,", "the start and the end have to be both given or both blank"),
    (
      "York,New Road,S9,left,1,,A,B",
      "a house number has to be a whole number from 0 to 999,999,999",
    ),
  )
  Fs.files["map.csv"] = csv_with_points(york_rows + [row]).into_bytes()
  expect main() == 2 and Log.lines == ["dial: can't load the map: line 11: {message}"]
}

test "it names the other column, if the header has only a start or only an end" {
  (given, missing) = each(("start", "end"), (" End", "start"))
  Fs.files["map.csv"] = copy "{header.trim()},{given}\nYork,High Street,S1,left,1,9,A\n".bytes
  expect main() == 2
  expect Log.lines == ["dial: can't load the map: line 1: the header has no column for {missing}"]
}

test "a map whose ditto marks would swallow a row is refused, with the line on which they begin" {
  (text, line) = each(
    (
      """
        {header}York,High Street,S1,left,1,3
        ",Mill Lane,S2,left,1,3
        ",Kings Avenue,S3,left,1,3

        """,
      3,
    ),
    (
      """
        town,street,segment,side,first,last,note
        York,High Street,S1,left,1,3,"
        York,Mill Lane,S2,left,1,3,"

        """,
      2,
    ),
  )
  Fs.files["map.csv"] = copy text.bytes
  run_as_written()
  play("q")
  expect main() == 2
  expect Log.lines == [
    "dial: can't load the map: line {line}: a cell has a line break, perhaps after a stray quote",
  ]
}

test "a stray quote isn't closed, unless a later line has a quote to close it" {
  (street, message) = each(
    (`Park Row`, "a quote isn't closed"),
    (`"Park Row"`, "a cell has a line break, perhaps after a stray quote"),
  )
  text = """
    {header}York,High Street,S1,left,1,3
    ",Mill Lane,S2,left,1,3
    York,{street},S3,left,1,3

    """
  Fs.files["map.csv"] = copy text.bytes
  expect main() == 2 and Log.lines == ["dial: can't load the map: line 3: {message}"]
}

test "rows with only a CR between them are refused" {
  Fs.files["map.csv"] =
    copy "{header}York,High Street,S1,left,1,3\rYork,Park Row,S3,left,1,3\n".bytes
  expect main() == 2
  expect Log.lines
    == ["dial: can't load the map: line 2: a line has to end in LF or CR LF, and not in CR alone"]
}

test "a quoted cell on one line is read" {
  run_as_written()
  Fs.files["map.csv"] = copy "{header}York,\"High Street, North\",S1,left,1,3\n".bytes
  play("{first_house} P")
  expect main() == 0 and Stdout.out.contains("street: High Street, North\n")
}

test "a misplaced quote or a wrong number of cells is refused as any bad row is" {
  cell_count = "the row has a different number of cells than the header"
  misplaced = "a cell that has a quote in it has to be in quotes, with that quote doubled"
  (row, message) = each(
    (`York,High Street,S1,left,1`, cell_count),
    (`York,High Street,S1,left,1,3,5`, cell_count),
    (`York,High "Street",S1,left,1,3`, misplaced),
    (`York,"High" Street,S1,left,1,3`, misplaced),
    (`York,"High Street,S1,left,1,3`, "a quote isn't closed"),
  )
  Fs.files["map.csv"] = copy "{header}{row}\n".bytes
  expect main() == 2 and Log.lines == ["dial: can't load the map: line 2: {message}"]
}

test "it says which line of a map isn't UTF-8" {
  Fs.files["map.csv"] =
    concat(["{header}York,A,S1,left,1,9\nLe Pr", [u8(0xe9)], ",A,S2,left,1,9\n"])
  expect main() == 2
  expect Log.lines == ["dial: can't load the map: line 3: the text isn't UTF-8"]
}

test "a spreadsheet's header is read" {
  run_as_written()
  Fs.files["map.csv"] = copy "Town, Street, Segment, Side, First, LAST\nA,B,S1,left,1,1\n".bytes
  play("{first_house} P")
  expect main() == 0 and Stdout.out.contains("segment: S1\n")
}

test "it names a column that's missing, and the header's line" {
  Fs.files["map.csv"] = copy "town,street,segment,side,first\nYork,High Street,S1,left,1\n".bytes
  expect main() == 2
  expect Log.lines == ["dial: can't load the map: line 1: the header has no column for last"]
}

type CellIndex = Int where 0 <= it < 6

fn any_spoiler() -> List<u8> {
  each([0xe9], [0xe2, 0x80], [0xff], [0x00], ['x', '"'], [','], ['\r', 'x'])
}

// Every refusal begins with its line, and goes on in plain words.
fn expect_refusal_at(line: Int) {
  expect main() == 2 and Log.lines.size == 1
  expect Log.lines[0].starts_with("dial: can't load the map: line {line}: ")
  expect not Log.lines[0].has('"')
}

test "whatever spoils a row, the message has its line" (blank_lines: [Bool; 4], at: CellIndex) {
  run_as_written()
  spoiler = any_spoiler()
  ending = each("\n", "\r\n")
  lines =
    [header.trim()] + blank_lines.map(is_blank => if is_blank { "" } else { "É,B,s,left,1,9" })
  var cells = ["A", "B", "s", "left", "1", "9"].map(cell => copy cell.bytes)
  cells[at].extend(spoiler)
  Fs.files["map.csv"] = concat([lines.join(ending), ending, cells.join(","), ending])
  expect_refusal_at(6)
}

test "whatever spoils the header, the message has its line" {
  run_as_written()
  spoiled = each(
    concat(["to", any_spoiler(), header[2..]]),
    concat([each(`"`, `"a"b,`, "town,", "TOWN,"), header]),
  )
  Fs.files["map.csv"] = concat(["\n", spoiled, "A,B,s,left,1,9\n"])
  expect_refusal_at(2)
}

test "it says so if the map is missing" {
  Fs.files.clear()
  expect main() == 2 and Log.lines.any(line => line.contains("no such file"))
}

test "it can't start without a map" with Env = FakeEnv { vars: Map(), arguments: [] } {
  expect main() == 2 and Log.lines.any(line => line.contains("MAP"))
}

test "keys that follow the last press don't change the result" {
  run_as_written()
  play("{first_house} P B")
  expect main() == 0 and Stdout.out.contains("number: 2\n")
}

// Until the picker has taken it over, the terminal turns Enter into a line feed.
test "presses that are made while the map loads are played along with the turns" {
  run_as_written()
  Stdin.input = keys_for("P RP").replace("\r", "\n").into_bytes()
  play("q")
  expect main() == 0 and Stdout.out.contains("number: 4\n")
  expect Stdout.out.contains("3 dial movements (1 turn, 2 presses)")
}
