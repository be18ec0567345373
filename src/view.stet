// What the screen shows.
import extra/term_ui as ui
import extra/tui { Run }
import ./dial
import ./fitting
import ./headings { Heading }
import ./keys
import ./picker { Picker }
import ./picture
import ./places { Place }
import ./steps { Step }
import ./styles { muted, pointed_at }
import ./wording

const min_columns_for_preview = 70

// The rows of the address's panel, the movements and the key help.
const rows_around_question = 7

// This runs again after every key, so it changes the picker only inside the key handler.
pub fn show(edit state: Picker) {
  ui.intercept_keys(event => keys.play(edit state, event))
  ui.with_size((columns, rows) => {
    // Inside its panel's border, the text has a spare column on each side.
    text = main_text(state)
    if fitting.wrapped(text, columns - 4, rows - rows_around_question - 2) is some(lines) {
      framed_screen(state, lines, columns, rows - rows_around_question)
    } else {
      bare_screen(state, fitting.squeezed(text, columns, rows), columns, rows)
    }
  })
}

// What everything else gives way to: the choice that's pointed at, or the result's place.
fn main_text(state: Picker) -> Text {
  step = state.screen.step
  if step.question is :answered(place) { return wording.place(place) }
  wording.choice(step.choices[state.screen.pointer])
}

fn framed_screen(state: Picker, main_lines: [Text], columns: Size, question_rows: Size) {
  step = state.screen.step
  ui.panel("Dial an Address", padding: (1, 0), () => {
    for heading in headings.for_step(step.value, columns - 4) {
      ui.styled_text(heading.runs, wraps: false)
    }
  })

  if step.question is :answered(place) {
    destination(place, main_lines, columns, question_rows)
  } else {
    question(state, main_lines, columns, question_rows)
  }

  ui.label(" {wording.movements(state.movements)}")
  ui.label(" {wording.key_help(state)}", style: muted)
}

// This has no frames and no key help. The rows that the main text leaves go to the headings, then
// to the movements, and then to the other choices.
fn bare_screen(state: Picker, main_lines: [Text], columns: Size, rows: Size) {
  (step, pointer) = (state.screen.step, state.screen.pointer)
  var shown = headings.for_step(step.value, columns), spare = rows - main_lines.size
  if not state.is_done() {
    shown.push(Heading { runs: [Run { text: wording.list_title(step.value, pointer) }] })
  }

  while shown.size > spare { shown.remove(shown.find_where(it => not it.is_asked) else 0) }

  for heading in shown { ui.styled_text(heading.runs, wraps: false) }
  spare -= shown.size

  if state.is_done() {
    for line in main_lines { ui.label(line) }
  } else {
    bare_list(step.value, pointer, main_lines, columns, max(spare, 1))
  }

  ui.spacer()
  if spare > 0 { ui.label(wording.movements(state.movements)) }
}

// Shows the page of choices that has the one that's pointed at.
fn bare_list(step: Step, pointer: Size, main_lines: [Text], columns: Size, page_size: Size) {
  margin = if main_lines.all(line => tui.display_width(line) < columns) { " " } else { "" }
  first = pointer - pointer % page_size
  for offset, choice in step.choices[first..].first_items(page_size) {
    if first + offset == pointer {
      for line in main_lines { ui.label(margin + line, style: pointed_at) }
    } else {
      ui.label(margin + wording.choice(choice))
    }
  }
}

// On a terminal that's too small for the ring, the offered letters are shown as a list.
fn question(state: Picker, main_lines: [Text], columns: Size, rows: Size) {
  (step, pointer) = (state.screen.step, state.screen.pointer)
  face = step.face(state.map.value)
  if face.is_empty() or not dial.fits(columns - 2, rows - 2) {
    return choice_list(step.value, pointer, main_lines)
  }

  has_preview = columns >= min_columns_for_preview
  ui.row(height: :fill, () => {
    ui.panel(
      wording.prompt(step.value),
      width: if has_preview { :percent(58) } else { :fill },
      () => {
        ui.canvas((edit frame) => dial.draw(edit frame, step.value, pointer, face))
      },
    )

    if has_preview { preview(step.value, rows) }
  })
}

// Shows the first of the names or house numbers that are left.
fn preview(step: Step, rows: Size) {
  (title, lines) = match step.question {
    :name(subject, names) => (
      wording.name_count(subject, names.matches.size),
      names.matches.first_items(rows).map(name => name.label),
    )
    :number(number) => (
      wording.house_count(number.count()),
      number.matches.first_items(rows).map(run => wording.run(run)),
    )
    :order | :kind_of_place | :point(_) | :answered(_) => panic("those have no dial")
  }

  ui.panel(title, width: :fill, padding: (1, 0), () => {
    for line in lines { ui.label(line) }
  })
}

fn destination(place: Place, main_lines: [Text], columns: Size, rows: Size) {
  has_picture = picture.fits(columns - 4, rows - 2 - main_lines.size - 1)
  ui.panel("Destination", height: :fill, gap: 1, padding: (1, 0), () => {
    ui.text(main_lines.join("\n"))
    if has_picture { ui.canvas((edit frame) => picture.draw(edit frame, place)) }
  })
}

fn choice_list(step: Step, pointer: Size, main_lines: [Text]) {
  ui.panel(wording.list_title(step, pointer), height: :fill, () => {
    // Only the dial moves the pointer, so the list's own idea of it isn't kept.
    _ = ui.list("choices", step.choices.size, pointer, position => {
      if position == pointer {
        for line in main_lines { ui.label(" {line}") }
      } else {
        ui.label(" {wording.choice(step.choices[position])}")
      }
    })
  })
}
