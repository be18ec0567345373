// The usual layout: a panel of headings, a panel for the question or the result, the movements and
// the key help. `main_rows` is the choice that's pointed at, or the result's place.
import extra/term_ui as ui
import ./dial
import ./headings
import ./picker { Picker }
import ./picture
import ./places { Place }
import ./steps { Step }
import ./styles { muted }
import ./wording

// A panel has a border all round, and text has a spare column on each side within that.
const border = 1
const margin = 1

// The movements and the key help.
const footer_rows = 2

const min_columns_for_preview = 70

fn inside_border(size: Int) -> Int { size - 2 * border }
fn text_columns(columns: Int) -> Int { inside_border(columns) - 2 * margin }

// The rows that are left for the main panel, with its border.
fn main_height(rows: Int) -> Int { rows - (headings.count + 2 * border) - footer_rows }

// The columns and rows that a window of this size has for the main text.
pub fn room(columns: Size, rows: Size) -> (Int, Int) {
  (text_columns(columns), inside_border(main_height(rows)))
}

pub fn show(state: Picker, main_rows: [Text], columns: Size, rows: Size) {
  step = state.screen.step
  ui.panel("Dial an Address", padding: (margin, 0), () => {
    for heading in headings.for_step(step.value, text_columns(columns)) {
      ui.styled_text(heading.runs, wraps: false)
    }
  })

  if step.question is :answered(place) {
    destination(place, main_rows, columns, main_height(rows))
  } else {
    question(state, main_rows, columns, main_height(rows))
  }

  ui.label(" {wording.movements(state.movements)}")
  ui.label(" {wording.key_help(state)}", style: muted)
}

// On a terminal that's too small for the dial, the offered letters are shown as a list.
fn question(state: Picker, main_rows: [Text], columns: Size, height: Size) {
  (step, pointer) = (state.screen.step, state.screen.pointer)
  face = dial.face_for(step.value, state.map.value)
  if face.is_empty() or not dial.fits(inside_border(columns), inside_border(height)) {
    return choice_list(step.value, pointer, main_rows)
  }

  has_preview = columns >= min_columns_for_preview
  ui.row(height: :fill, () => {
    width: ui.Length = if has_preview { :percent(58) } else { :fill }
    ui.panel(wording.prompt(step.value), width: width, () => {
      ui.canvas((edit frame) => dial.draw(edit frame, step.value, pointer, face))
    })

    if has_preview { preview(step.value, height) }
  })
}

// Shows the first of the names or house numbers that are left. It gives the panel more than it has
// room for, if there are more, so that the panel ends in ….
fn preview(step: Step, height: Size) {
  (title, items) = match step.question {
    :name(subject, names) => (
      wording.name_count(subject, names.matches.size),
      names.matches.first_items(height).map(name => name.label),
    )
    :number(number) => (
      wording.house_count(number.count()),
      number.matches.first_items(height).map(span => wording.span(span)),
    )
    :order | :kind_of_place | :point(_) | :answered(_) => panic("those have no dial")
  }

  ui.panel(title, width: :fill, padding: (margin, 0), () => {
    for item in items { ui.label(item) }
  })
}

// The left margin is part of each choice, so that it's highlighted too. The right one is kept for
// the scroll bar.
fn choice_list(step: Step, pointer: Size, main_rows: [Text]) {
  indent = " ".repeat(margin)
  ui.panel(wording.list_title(step, pointer), height: :fill, () => {
    // Only the dial moves the pointer, so the list's own idea of it isn't kept.
    _ = ui.list("choices", step.choices.size, pointer, position => {
      if position == pointer {
        for row in main_rows { ui.label(indent + row) }
      } else {
        ui.label(indent + wording.choice(step.choices[position]))
      }
    })
  })
}

fn destination(place: Place, main_rows: [Text], columns: Size, height: Size) {
  gap = 1
  has_picture = picture.fits(text_columns(columns), inside_border(height) - main_rows.size - gap)
  ui.panel("Destination", height: :fill, gap: gap, padding: (margin, 0), () => {
    ui.text(main_rows.join("\n"))
    if has_picture { ui.canvas((edit frame) => picture.draw(edit frame, place)) }
  })
}
