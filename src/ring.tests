type Columns = Int where min_columns <= it <= 120
type Rows = Int where min_rows <= it <= 50
type Count = Int where 1 <= it <= 150

// Draws a ring of wide letters that all differ, with a margin around the one that has the focus.
fn drawn(columns: Columns, rows: Rows, count: Count, focus: Size) -> (Text, List<Text>) {
  letters = List.filled_by(count, index => "{Char.of(u32(0x4e00 + index)) else panic("it's CJK")}")
  var runs = letters.map(text => Run { text }), frame = Frame.new((columns, rows))
  runs[focus].text = " {letters[focus]} "
  draw(edit frame, runs, focus, Run { text: " List " })
  (frame.text(), letters)
}

test "the letters go clockwise" {
  var frame = Frame.new((min_columns, min_rows))
  draw(edit frame, "ABCDEFGHIJ".char_list().map(letter => Run { text: "{letter}" }), 0, Run {
    text: "*",
  })

  expect frame.text().lines().map(row => row.replace(" ", "")).filter(row => row != "")
    == ["AB", "JC", "I*D", "HE", "GF"]
}

test "no letter hides another, and the focus is always shown" (
  columns: Columns,
  rows: Rows,
  count: Count,
  turns: u8,
) {
  focus = Int(turns) % count
  (screen, letters) = drawn(columns, rows, count, focus)
  first = letters.find_where(letter => screen.contains(letter)) else panic("the ring is empty")
  last = letters.find_last_where(letter => screen.contains(letter)) else first
  expect first <= focus <= last and letters[first..=last].all(letter => screen.contains(letter))
  expect screen.contains("/") or (first, last) == (0, count - 1)
}

test "the hub hides no letter of a small ring" {
  (screen, letters) = drawn(min_columns, min_rows, each(1..=12), 0)
  expect letters.all(letter => screen.contains(letter))
}

test "No number fits under the hub of the digits, whichever is highlighted" {
  for focus in 0..=10 {
    var runs = "0123456789".char_list().map(digit => Run { text: "{digit}" })
    runs.push(Run { text: "No number" })
    runs[focus].text = " {runs[focus].text} "
    for columns in min_columns..=50 {
      for rows in min_rows..=15 {
        var frame = Frame.new((columns, rows))
        draw(edit frame, runs[..10], min(focus, 9), Run { text: " OK " }, runs[10])
        screen = frame.text().replace("\n", " ")
        expect screen.contains(" OK ") and screen.contains(" No number ")
        expect runs.all(run => screen.contains(run.text.trim()))
      }
    }
  }
}

test "a long page number doesn't hide the letter that has the focus" {
  letters = List.filled(40_000, Run { text: "漢" })
  for columns in min_columns..=40 {
    for focus in letters.size - 30..letters.size {
      var runs = copy letters, frame = Frame.new((columns, min_rows))
      runs[focus].text = " 字 "
      draw(edit frame, runs, focus, Run { text: "List" })
      expect frame.text().contains("字")
    }
  }
}
