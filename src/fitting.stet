// Breaks a text into lines that fit a space on the screen.
import unicode
import extra/tui { Run }

// Breaks it between words where it can. Returns none if the space is too small for that.
pub fn wrapped(text: Str, columns: Int, rows: Int) -> List<Text>? {
  if columns < 1 { return none }
  lines = tui.wrap([Run { text }], columns)
    .map(runs => { Text(runs.map(run => run.text).join("").trim_end()) })

  fits = lines.size <= rows and lines.all(line => tui.display_width(line) <= columns)
  if fits { lines } else { none }
}

// Breaks it inside words if it has to, and cuts it only if even that isn't enough.
pub fn squeezed(text: Str, columns: Size, rows: Size) -> List<Text> {
  claim result.size <= rows

  if wrapped(text, columns, rows) is some(lines) { return lines }
  var lines = packed(text, columns)
  if lines.size > rows > 0 {
    lines[rows - 1] = tui.truncate(lines[rows - 1] + "…", columns)
  }

  lines.truncate(rows)
  lines
}

// Fills each line to its end, with at most one space between two words.
fn packed(text: Str, columns: Size) -> List<Text> {
  var lines = List<Text>(), room = 0
  for grapheme in unicode.graphemes(text.words().list().join(" ")) {
    width = tui.display_width(grapheme)
    if lines.is_empty() or width > room {
      lines.push("")
      room = columns
      if grapheme == " " { continue }
    }

    lines[lines.size - 1].add(grapheme)
    room -= width
  }

  lines
}
