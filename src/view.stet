// The whole screen: it takes the keys, and chooses the layout that fits the window.
import extra/term_ui as ui
import ./bare_layout
import ./fitting
import ./framed_layout
import ./keys
import ./picker { Picker }
import ./wording

// This runs again after every key, so it changes the picker only inside the key handler.
pub fn show(edit state: Picker) {
  ui.intercept_keys(event => keys.play(edit state, event))
  ui.with_size((columns, rows) => {
    text = main_text(state)
    (framed_columns, framed_rows) = framed_layout.room(columns, rows)
    if fitting.wrapped(text, framed_columns, framed_rows) is some(main_rows) {
      framed_layout.show(state, main_rows, columns, rows)
    } else {
      bare_layout.show(state, fitting.squeezed(text, columns, rows), columns, rows)
    }
  })
}

// What everything else gives way to: the choice that's pointed at, or the result's place.
fn main_text(state: Picker) -> Text {
  step = state.screen.step
  if step.question is :answered(place) { return wording.place(place) }
  wording.choice(step.choices[state.screen.pointer])
}
