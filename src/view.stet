// What the screen shows, and which keys play the dial and the back button.
import extra/term_ui as ui
import extra/tui { Run, Style }
import ./picker { Picker }
import ./steps { Choice, Step }
import ./wording

const muted = Style { dim: true }
const chosen = Style { color: :cyan, bold: true }
const filled_in = Style { color: :yellow, underline: true }

// This runs again after every key, so it changes the picker only inside the key handler.
pub fn show(edit state: Picker) {
  ui.intercept_keys(event => {
    :key(key, :plain) = event else return false
    handle_key(edit state, key)
    true
  })

  step = state.screen.step
  ui.panel("Dial an Address", padding: (1, 0), () => address_lines(step.value))
  if step.question is :answered(house) {
    ui.panel("Destination", height: :fill, padding: (1, 0), () => ui.text(wording.place(house)))
  } else {
    choice_list(step.value, state.screen.pointer)
  }

  ui.label(" {wording.movements(state.movements)}")
  press = if state.is_done() { "finish" } else { "press" }
  ui.label(" ←/→ turn   Enter {press}   Backspace back   q quit", style: muted)
}

fn handle_key(edit state: Picker, key: tui.Key) {
  match key {
    :right | :down => state.turn(:clockwise)
    :left | :up => state.turn(:counterclockwise)
    :enter | :char(' ') => if state.is_done() { ui.quit() } else { state.press() }
    :backspace | :escape => state.back()
    :char('q') => ui.quit()
    else => {}
  }
}

fn address_lines(step: Step) {
  number = if step.question is :answered(house) { some("{house.number}") } else { none }
  address_line("Town", step.town, step.question is :name(:town, _), step)
  address_line("Street", step.street, step.question is :name(:street, _), step)
  address_line("Number", number, step.question is :number(_), step)
}

fn address_line(title: Str, answer: Text?, is_asked: Bool, step: Step) {
  var runs: List<Run> = [
    Run { text: title.pad_end(8), style: if is_asked { chosen } else { muted } },
  ]
  if answer is some(text) { runs.push(Run { text, style: Style { bold: true } }) }
  if is_asked {
    for position, letter in step.typed() {
      style = if step.chosen_at.has(position) { chosen } else { filled_in }
      runs.push(Run { text: "{letter}", style })
    }

    runs.push(Run { text: "_", style: muted })
  }

  ui.styled_text(runs, wraps: false)
}

fn choice_list(step: Step, pointer: Size) {
  ui.panel("{prompt(step)} ({pointer + 1} of {step.choices.size})", height: :fill, () => {
    // Only the dial moves the pointer, so the list's own idea of it isn't kept.
    _ = ui.list("choices", step.choices.size, pointer, position => {
      ui.label(" {describe(step.choices[position])}")
    })
  })
}

fn prompt(step: Step) -> Text {
  match step.question {
    :order => "Where do you want to start?"
    :name(field, _) => "Choose the {field.name}"
    :number(_) | :answered(_) => "Choose the house"
  }
}

fn describe(choice: Choice) -> Text {
  match choice {
    :start_with(:town) => "Town first"
    :start_with(:street) => "Street first"
    :letter(' ') => "Space"
    :letter(letter) => "{letter}"
    :digit(digit) => "{digit}"
    :list_names => "List"
    :exact_number => "OK"
    :name(name) => name.label
    :house(house) => "{"{house.number}".pad_end(5)} {wording.place(house)}"
  }
}
