// What the screen shows.
import extra/term_ui as ui
import extra/tui { Run, Style }
import ./fitting
import ./headings { Heading }
import ./keys
import ./picker { Picker }
import ./places { Place }
import ./ranges { Side }
import ./ring
import ./steps { Choice, Step }
import ./styles { muted, offered, pointed_at }
import ./wording

const min_columns_for_preview = 70

// The rows of the address's panel, the movements and the key help.
const rows_around_question = 7

// The sign, its arrow and the road, which is wide enough for the words at its ends.
const picture_rows = 5
const picture_columns = 14

// This runs again after every key, so it changes the picker only inside the key handler.
pub fn show(edit state: Picker) {
  ui.intercept_keys(event => keys.play(edit state, event))
  ui.with_size((columns, rows) => {
    // Inside its panel's border, the text has a spare column on each side.
    text = main_text(state)
    if fitting.wrapped(text, columns - 4, rows - rows_around_question - 2) is some(lines) {
      framed_screen(state, lines, columns, rows - rows_around_question)
    } else {
      bare_screen(state, fitting.squeezed(text, columns, rows), columns, rows)
    }
  })
}

// What everything else gives way to: the choice that's pointed at, or the result's place.
fn main_text(state: Picker) -> Text {
  step = state.screen.step
  if step.question is :answered(place) { return wording.place(place) }
  wording.choice(step.choices[state.screen.pointer])
}

fn framed_screen(state: Picker, main_lines: [Text], columns: Size, question_rows: Size) {
  step = state.screen.step
  ui.panel("Dial an Address", padding: (1, 0), () => {
    for heading in headings.for_step(step.value, columns - 4) {
      ui.styled_text(heading.runs, wraps: false)
    }
  })

  if step.question is :answered(place) {
    destination(place, main_lines, columns, question_rows)
  } else {
    question(state, main_lines, columns, question_rows)
  }

  ui.label(" {wording.movements(state.movements)}")
  ui.label(" {wording.key_help(state)}", style: muted)
}

// This has no frames and no key help. The rows that the main text leaves go to the headings, then
// to the movements, and then to the other choices.
fn bare_screen(state: Picker, main_lines: [Text], columns: Size, rows: Size) {
  (step, pointer) = (state.screen.step, state.screen.pointer)
  var shown = headings.for_step(step.value, columns), spare = rows - main_lines.size
  if not state.is_done() {
    shown.push(Heading { runs: [Run { text: wording.list_title(step.value, pointer) }] })
  }

  while shown.size > spare { shown.remove(shown.find_where(it => not it.is_asked) else 0) }

  for heading in shown { ui.styled_text(heading.runs, wraps: false) }
  spare -= shown.size

  if state.is_done() {
    for line in main_lines { ui.label(line) }
  } else {
    bare_list(step.value, pointer, main_lines, columns, max(spare, 1))
  }

  ui.spacer()
  if spare > 0 { ui.label(wording.movements(state.movements)) }
}

// Shows the page of choices that has the one that's pointed at.
fn bare_list(step: Step, pointer: Size, main_lines: [Text], columns: Size, page_size: Size) {
  margin = if main_lines.all(line => tui.display_width(line) < columns) { " " } else { "" }
  first = pointer - pointer % page_size
  for offset, choice in step.choices[first..].first_items(page_size) {
    if first + offset == pointer {
      for line in main_lines { ui.label(margin + line, style: pointed_at) }
    } else {
      ui.label(margin + wording.choice(choice))
    }
  }
}

// On a terminal that's too small for the ring, the offered letters are shown as a list.
fn question(state: Picker, main_lines: [Text], columns: Size, rows: Size) {
  (step, pointer) = (state.screen.step, state.screen.pointer)
  face = step.face(state.map.value)
  if face.is_empty() or columns - 2 < ring.min_columns or rows - 2 < ring.min_rows {
    return choice_list(step.value, pointer, main_lines)
  }

  has_preview = columns >= min_columns_for_preview
  ui.row(height: :fill, () => {
    ui.panel(
      wording.prompt(step.value),
      width: if has_preview { :percent(58) } else { :fill },
      () => {
        ui.canvas((edit frame) => draw_dial(edit frame, step.value, pointer, face))
      },
    )

    if has_preview { preview(step.value, rows) }
  })
}

fn draw_dial(edit frame: tui.Frame, step: Step, pointer: Size, face: [Choice]) {
  // Until the layout has settled, a canvas may not have its real size.
  if frame.columns < ring.min_columns or frame.rows < ring.min_rows { return }

  highlighted = step.choices[pointer]
  choices = Set.of(step.choices)
  letters = face.map(choice => dial_mark(choice, choices.has(choice), choice == highlighted))
  button: Choice = if step.question is :number(_) { :exact_number } else { :list_names }
  hub = dial_mark(button, choices.has(button), button == highlighted)
  under_hub = if choices.has(:no_number) {
    some(dial_mark(:no_number, true, highlighted is :no_number))
  } else {
    none
  }

  ring.draw(edit frame, letters, face.find(highlighted) else face.size - 1, hub, under_hub)
}

fn dial_mark(choice: Choice, is_offered: Bool, is_highlighted: Bool) -> Run {
  text = if choice is :letter(' ') { "␣" } else { wording.choice(choice) }
  if is_highlighted { return Run { text: " {text} ", style: pointed_at } }
  Run { text, style: if is_offered { offered } else { muted } }
}

// Shows the first of the names or house numbers that are left.
fn preview(step: Step, rows: Size) {
  (title, lines) = match step.question {
    :name(subject, names) => (
      wording.name_count(subject, names.matches.size),
      names.matches.first_items(rows).map(name => name.label),
    )
    :number(number) => (
      wording.house_count(number.count()),
      number.matches.first_items(rows).map(run => wording.run(run)),
    )
    :order | :kind_of_place | :point(_) | :answered(_) => panic("those have no dial")
  }

  ui.panel(title, width: :fill, padding: (1, 0), () => {
    for line in lines { ui.label(line) }
  })
}

fn destination(place: Place, main_lines: [Text], columns: Size, rows: Size) {
  has_picture = columns - 4 >= picture_columns and rows - 2 >= main_lines.size + 1 + picture_rows
  ui.panel("Destination", height: :fill, gap: 1, padding: (1, 0), () => {
    ui.text(main_lines.join("\n"))
    if has_picture { ui.canvas((edit frame) => draw_place(edit frame, place)) }
  })
}

// The segment runs from left to right, so its left side is above it.
fn draw_place(edit frame: tui.Frame, place: Place) {
  column = place.position() * (frame.columns - 1) / 1000
  match place {
    :house(house) => draw_beside_road(edit frame, column, house.side, "{house.number}")
    :middle(_) => draw_on_road(edit frame, column, "Middle")
    :junction(_, _) => draw_on_road(edit frame, column, "Junction")
  }
}

fn draw_beside_road(edit frame: tui.Frame, column: Int, side: Side, sign: Str) {
  // The sign is three rows from the middle of the road.
  middle = frame.rows / 2
  road = if side is :left { max(middle, 3) } else { min(middle, frame.rows - 4) }
  (arrow, outward) = if side is :left { ("▼", -1) } else { ("▲", 1) }
  draw_road(edit frame, road, words_row: road)
  frame.put(column, road + 2 * outward, arrow, offered)
  draw_sign(edit frame, column, road + 3 * outward, sign)
}

// The words for the ends go below the road, where the mark can't cover them.
fn draw_on_road(edit frame: tui.Frame, column: Int, sign: Str) {
  road = frame.rows / 2
  draw_road(edit frame, road, words_row: road + 2)
  frame.put(column, road, "◆", offered)
  draw_sign(edit frame, column, road - 2, sign)
}

fn draw_road(edit frame: tui.Frame, road: Int, words_row: Int) {
  frame.put(0, road - 1, "━".repeat(frame.columns), Style {})
  frame.put(0, road, "╴ ".repeat(frame.columns / 2), muted)
  frame.put(0, road + 1, "━".repeat(frame.columns), Style {})
  frame.put(0, words_row, "start → ", muted)
  frame.put(frame.columns - 6, words_row, " → end", muted)
}

fn draw_sign(edit frame: tui.Frame, column: Int, row: Int, text: Str) {
  sign = " {text} "
  frame.put(max(min(column - sign.size / 2, frame.columns - sign.size), 0), row, sign, pointed_at)
}

fn choice_list(step: Step, pointer: Size, main_lines: [Text]) {
  ui.panel(wording.list_title(step, pointer), height: :fill, () => {
    // Only the dial moves the pointer, so the list's own idea of it isn't kept.
    _ = ui.list("choices", step.choices.size, pointer, position => {
      if position == pointer {
        for line in main_lines { ui.label(" {line}") }
      } else {
        ui.label(" {wording.choice(step.choices[position])}")
      }
    })
  })
}
