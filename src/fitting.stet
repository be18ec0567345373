// Breaks a text into lines, or shortens it, to fit a space on the screen.
import unicode
import extra/tui { Run }

// Breaks it between words where it can. Returns none if the space is too small for that.
pub fn wrapped(text: Str, columns: Int, rows: Int) -> List<Text>? {
  if columns < 1 { return none }
  lines = tui.wrap([Run { text }], columns)
    .map(runs => { Text(runs.map(run => run.text).join("").trim_end()) })

  fits = lines.size <= rows and lines.all(line => tui.display_width(line) <= columns)
  if fits { lines } else { none }
}

// Breaks it inside words if it has to, and cuts it only if even that isn't enough.
pub fn squeezed(text: Str, columns: Size, rows: Size) -> List<Text> {
  claim result.size <= rows

  if wrapped(text, columns, rows) is some(lines) { return lines }
  var lines = packed(text, columns)
  if lines.size > rows > 0 {
    lines[rows - 1] = tui.truncate(lines[rows - 1] + "…", columns)
  }

  lines.truncate(rows)
  lines
}

// If the runs are too wide, the first of them are lost behind …. The last is always kept.
pub fn ending(runs: [Run], columns: Int) -> List<Run> {
  require runs.size > 0

  if tui.row_width(runs) <= columns { return copy runs }
  var first = runs.size - 1, room = columns - tui.display_width(runs[first].text)
  if room < 1 { return [runs[first]] }
  while first > 0 and tui.display_width(runs[first - 1].text) < room {
    first -= 1
    room -= tui.display_width(runs[first].text)
  }

  [Run { text: "…" }] + runs[first..]
}

// Fills each line to its end, with at most one space between two words.
fn packed(text: Str, columns: Size) -> List<Text> {
  var lines = List<Text>(), room = 0
  for grapheme in unicode.graphemes(text.words().list().join(" ")) {
    width = tui.display_width(grapheme)
    if lines.is_empty() or width > room {
      lines.push("")
      room = columns
      if grapheme == " " { continue }
    }

    lines[lines.size - 1].add(grapheme)
    room -= width
  }

  lines
}
