// Breaks a text into rows, or shortens it, to fit a space on the screen.
import unicode
import extra/tui { Run }

// Breaks it between words where it can. Returns none if the space is too small for that.
pub fn wrapped(text: Str, columns: Int, max_rows: Int) -> List<Text>? {
  if columns < 1 { return none }
  rows = tui.wrap([Run { text }], columns)
    .map(runs => { Text(runs.map(run => run.text).join("").trim_end()) })

  fits = rows.size <= max_rows and rows.all(row => tui.display_width(row) <= columns)
  if fits { rows } else { none }
}

// Breaks it inside words if it has to, and cuts it only if even that isn't enough.
pub fn squeezed(text: Str, columns: Size, max_rows: Size) -> List<Text> {
  claim result.size <= max_rows

  if wrapped(text, columns, max_rows) is some(rows) { return rows }
  var rows = packed(text, columns)
  if rows.size > max_rows > 0 {
    rows[max_rows - 1] = tui.truncate(rows[max_rows - 1] + "…", columns)
  }

  rows.truncate(max_rows)
  rows
}

// If the runs are too wide, the first of them are lost behind …. The last is always kept.
pub fn ending(runs: [Run], columns: Int) -> List<Run> {
  require runs.size > 0

  if tui.row_width(runs) <= columns { return copy runs }
  var first = runs.size - 1, room = columns - tui.display_width(runs[first].text)
  if room < 1 { return [runs[first]] }
  while first > 0 and tui.display_width(runs[first - 1].text) < room {
    first -= 1
    room -= tui.display_width(runs[first].text)
  }

  [Run { text: "…" }] + runs[first..]
}

// Fills each row to its end, with at most one space between two words.
fn packed(text: Str, columns: Size) -> List<Text> {
  var rows = List<Text>(), room = 0
  for grapheme in unicode.graphemes(text.words().list().join(" ")) {
    width = tui.display_width(grapheme)
    if rows.is_empty() or width > room {
      rows.push("")
      room = columns
      if grapheme == " " { continue }
    }

    rows[rows.size - 1].add(grapheme)
    room -= width
  }

  rows
}
