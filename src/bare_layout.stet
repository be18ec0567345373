// The layout for a window that's too small for frames and key help. `main_rows` is the choice
// that's pointed at, or the result's place.
import extra/term_ui as ui
import extra/tui { Run }
import ./headings { Heading }
import ./picker { Picker }
import ./steps { Step }
import ./styles { pointed_at }
import ./wording

// The rows that the main text leaves go to the headings, then to the movements, and then to the
// other choices.
pub fn show(state: Picker, main_rows: [Text], columns: Size, rows: Size) {
  (step, pointer) = (state.screen.step, state.screen.pointer)
  var shown = headings.for_step(step.value, columns), spare = rows - main_rows.size
  if not state.is_done() {
    shown.push(Heading { runs: [Run { text: wording.list_title(step.value, pointer) }] })
  }

  while shown.size > spare { shown.remove(shown.find_where(it => not it.is_asked) else 0) }

  for heading in shown { ui.styled_text(heading.runs, wraps: false) }
  spare -= shown.size

  if state.is_done() {
    for row in main_rows { ui.label(row) }
  } else {
    choice_list(step.value, pointer, main_rows, columns, max(spare, 1))
  }

  ui.spacer()
  if spare > 0 { ui.label(wording.movements(state.movements)) }
}

// Shows the page of choices that has the one that's pointed at.
fn choice_list(step: Step, pointer: Size, main_rows: [Text], columns: Size, page_size: Size) {
  margin = if main_rows.all(row => tui.display_width(row) < columns) { " " } else { "" }
  first = pointer - pointer % page_size
  for offset, choice in step.choices[first..].first_items(page_size) {
    if first + offset == pointer {
      for row in main_rows { ui.label(margin + row, style: pointed_at) }
    } else {
      ui.label(margin + wording.choice(choice))
    }
  }
}
