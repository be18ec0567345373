// These are the only tests of the screen that write keys as the bytes that a terminal sends.
import ./dashboard { Dashboard, Key }
import ./helpers { keys_for, sample_map }

// Every way that a terminal sends the keys that README.md gives for this.
fn forms(key: Key) -> List<Text> {
  match key {
    :turn => ["\x1b[C", "\x1b[B", "\x1bOC", "\x1bOB"]
    :turn_back => ["\x1b[D", "\x1b[A", "\x1bOD", "\x1bOA"]
    :press => ["\r", "\n", "\x1bOM", " "]
    :go_back => ["\x7f", "\x08", "\x1b"]
  }
}

// The sample map's screen after these moves, and then these bytes.
fn frame_after(moves: Str, bytes: Str) -> tui.Frame {
  var dashboard = Dashboard.new(sample_map())
  dashboard.send(keys_for(moves) + bytes)
  dashboard.frame()
}

fn highlighted_after(moves: Str, bytes: Str) -> Text {
  ui.highlighted_text(frame_after(moves, bytes)).trim()
}

const to_towns = "P"
const to_ash = "PP"

test "the arrows turn the dial" {
  expect highlighted_after("", "") == "Town first"
  for bytes in forms(:turn) + forms(:turn_back) {
    expect highlighted_after("", bytes) == "Street first"
  }

  for bytes in forms(:turn) { expect highlighted_after(to_towns, bytes) == "B" }
  for bytes in forms(:turn_back) { expect highlighted_after(to_towns, bytes) == "List" }
}

test "Enter or Space presses, and Backspace or Escape goes back" {
  expect frame_after(to_towns, each(forms(:press))).text().contains("Town    ASH_")
  expect frame_after(to_ash, each(forms(:go_back))).text().contains("Town    _")
}

test "Backspace goes back on a terminal that sends it as Ctrl-H" {
  expect frame_after(to_ash, "\x08").text().contains("Town    _")
}

test "other keys do nothing, and aren't counted" {
  expect frame_after(to_ash, "b7\t\x1b[F\x1b[6~").text() == frame_after(to_ash, "").text()
}

test "a key does the same in every form that a terminal sends" (before: [Key; 4]) {
  set_time_limit(120s)
  key = each(Key.all)
  start = to_towns + before.map(earlier => Text(earlier.move)).join("")
  usual = frame_after(start, forms(key)[0]).runs()
  for form in forms(key)[1..] { expect frame_after(start, form).runs() == usual }
}
