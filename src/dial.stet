// The dial as it's drawn: which letters are on its face, and which of them are dimmed.
import extra/tui { Run }
import ./ring
import ./steps { Choice, Step }
import ./styles { muted, offered, pointed_at }
import ./wording

pub fn fits(columns: Int, rows: Int) -> Bool {
  columns >= ring.min_columns and rows >= ring.min_rows
}

pub fn draw(edit frame: tui.Frame, step: Step, pointer: Size, face: [Choice]) {
  // Until the layout has settled, a canvas may not have its real size.
  if not fits(frame.columns, frame.rows) { return }

  highlighted = step.choices[pointer]
  choices = Set.of(step.choices)
  letters = face.map(choice => mark(choice, choices.has(choice), choice == highlighted))
  button: Choice = if step.question is :number(_) { :exact_number } else { :list_names }
  hub = mark(button, choices.has(button), button == highlighted)
  under_hub = if choices.has(:no_number) {
    some(mark(:no_number, true, highlighted is :no_number))
  } else {
    none
  }

  ring.draw(edit frame, letters, face.find(highlighted) else face.size - 1, hub, under_hub)
}

fn mark(choice: Choice, is_offered: Bool, is_highlighted: Bool) -> Run {
  text = if choice is :letter(' ') { "␣" } else { wording.choice(choice) }
  if is_highlighted { return Run { text: " {text} ", style: pointed_at } }
  Run { text, style: if is_offered { offered } else { muted } }
}
