// A Session runs the view with no terminal.
import ./helpers { sample_map }

const right = "\x1b[C"
const left = "\x1b[D"
const up = "\x1b[A"
const down = "\x1b[B"
const back = "\x7f"

// Ashby, Church Street, 1.
const whole_address = "\r\r\r\r{right}\r\r\r{left}\r"

fn frame_after(keys: Str, size: (Int, Int) = (80, 24)) -> tui.Frame {
  var state = Picker.new(sample_map()), session = ui.Session.new(size)
  session.send_keys(keys, uses_alt: false)
  session.render((edit provider) => with ui.View = edit provider { show(edit state) })
}

fn highlighted_after(keys: Str) -> Text { ui.highlighted_text(frame_after(keys)).trim() }

// Returns all the text that's drawn in this style.
fn text_in(frame: tui.Frame, style: Style) -> Text {
  frame.runs().flat_map(row => row.filter(run => run.style == style).map(run => run.text)).join("")
}

test "the arrows turn the dial" {
  expect highlighted_after("") == "Town first"
  expect highlighted_after(each(left, right, up, down)) == "Street first"
  expect highlighted_after("\r" + each(right, down)) == "B"
  expect highlighted_after("\r" + each(left, up)) == "List"
}

test "Enter or Space presses, and Backspace or Escape goes back" {
  expect frame_after("\r" + each("\r", " ")).text().contains("Town    ASH_")
  expect frame_after("\r\r" + each(back, "\x1b")).text().contains("Town    _")
}

test "other keys do nothing, and aren't counted" {
  expect frame_after("\r\rb7\t\x1b[F\x1b[6~").text() == frame_after("\r\r").text()
}

test "filled-in letters look different from chosen ones" {
  expect text_in(frame_after("\r\r{right}\r"), filled_in) == "SHORD"
}

test "a long list scrolls to follow the dial" {
  expect highlighted_after("{right}\r{left}\r{left}") == "Wharf Road"
}

test "the result has the segment, the side, the position and the movements" {
  screen = frame_after(whole_address).text()
  expect screen.contains("segment S104, left side, 2.5% along")
  expect screen.contains("10 dial movements (2 turns, 8 presses), 0 backs")
}
