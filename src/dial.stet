// The dial as it's drawn: which letters are on its face, and which of them are dimmed.
import extra/tui { Run }
import ./alphabet
import ./atlas { Atlas }
import ./ring
import ./steps { Choice, Step }
import ./styles { muted, offered, pointed_at }
import ./wording

// Every letter or digit on the dial's face, whether or not it's offered. It's empty at a list.
pub fn face_for(step: Step, map: Atlas) -> List<Choice> {
  match step.choices.first() {
    some(:letter(_)) => face_letters(map).map(letter => Choice.letter(letter))
    some(:digit(_)) => List.filled_by(10, digit => Choice.digit(digit))
    else => []
  }
}

// The letters of the map's names, with no gaps in A to Z if it uses any of those.
fn face_letters(map: Atlas) -> List<Char> {
  var letters = copy map.letters_used
  if letters.any(letter => letter is 'A'..='Z') {
    letters.extend("ABCDEFGHIJKLMNOPQRSTUVWXYZ".char_list())
  }

  alphabet.in_dial_order(letters)
}

pub fn fits(columns: Int, rows: Int) -> Bool {
  columns >= ring.min_columns and rows >= ring.min_rows
}

pub fn draw(edit frame: tui.Frame, step: Step, pointer: Size, face: [Choice]) {
  // Until the layout has settled, a canvas may not have its real size.
  if not fits(frame.columns, frame.rows) { return }

  highlighted = step.choices[pointer]
  choices = Set.of(step.choices)
  letters = face.map(choice => mark(choice, choices.has(choice), choice == highlighted))
  button: Choice = if step.question is :number(_) { :exact_number } else { :list_names }
  hub = mark(button, choices.has(button), button == highlighted)
  under_hub = if choices.has(:no_number) {
    some(mark(:no_number, true, highlighted is :no_number))
  } else {
    none
  }

  ring.draw(edit frame, letters, face.find(highlighted) else face.size - 1, hub, under_hub)
}

fn mark(choice: Choice, is_offered: Bool, is_highlighted: Bool) -> Run {
  text = if choice is :letter(' ') { "␣" } else { wording.choice(choice) }
  if is_highlighted { return Run { text: " {text} ", style: pointed_at } }
  Run { text, style: if is_offered { offered } else { muted } }
}
