// What the screen shows, and which keys play the dial and the back button.
import extra/term_ui as ui
import extra/tui { Run, Style }
import ./picker { Picker }
import ./ranges { House }
import ./ring
import ./runs
import ./steps { Choice, Step }
import ./wording

const muted = Style { dim: true }
const chosen = Style { bold: true }
const filled_in = Style { color: :yellow, underline: true }
const offered = Style { color: :cyan, bold: true }
const pointed_at = Style { color: :cyan, bold: true, reverse: true }

const min_columns_for_preview = 70

// This runs again after every key, so it changes the picker only inside the key handler.
pub fn show(edit state: Picker) {
  ui.intercept_keys(event => {
    key = key_of(event) else return false
    handle_key(edit state, key)
    true
  })

  step = state.screen.step
  ui.panel("Dial an Address", padding: (1, 0), () => address_lines(step.value))
  if step.question is :answered(house) {
    destination(house)
  } else {
    ui.with_size((columns, rows) => question(state, columns, rows))
  }

  ui.label(" {wording.movements(state.movements)}")
  press = if state.is_done() { "finish" } else { "press" }
  ui.label(" ←/→ turn   Enter {press}   Backspace back   q quit", style: muted)
}

// Enter arrives as Ctrl-J if it was pressed while the map was loading, and some terminals send
// Ctrl-H for Backspace.
fn key_of(event: tui.Event) -> tui.Key? {
  match event {
    :key(key, :plain) => key
    :key(:char('j'), :ctrl) => :enter
    :key(:char('h'), :ctrl) => :backspace
    else => none
  }
}

fn handle_key(edit state: Picker, key: tui.Key) {
  match key {
    :right | :down => state.turn(:clockwise)
    :left | :up => state.turn(:counterclockwise)
    :enter | :char(' ') => if state.is_done() { ui.quit() } else { state.press() }
    :backspace | :escape => state.back()
    :char('q') => ui.quit()
    else => {}
  }
}

fn address_lines(step: Step) {
  number = if step.question is :answered(house) { some("{house.number}") } else { none }
  address_line("Town", step.town, step.question is :name(:town, _), step)
  address_line("Street", step.street, step.question is :name(:street, _), step)
  address_line("Number", number, step.question is :number(_), step)
}

fn address_line(title: Str, answer: Text?, is_asked: Bool, step: Step) {
  var line: List<Run> = [
    Run { text: title.pad_end(8), style: if is_asked { chosen } else { muted } },
  ]
  if answer is some(text) { line.push(Run { text, style: chosen }) }
  if is_asked {
    for position, letter in step.typed() {
      style = if step.chosen_at.has(position) { chosen } else { filled_in }
      line.push(Run { text: "{letter}", style })
    }

    line.push(Run { text: "_", style: muted })
  }

  ui.styled_text(line, wraps: false)
}

// On a terminal that's too small for the ring, the offered letters are shown as a list.
fn question(state: Picker, columns: Size, rows: Size) {
  (step, pointer) = (state.screen.step, state.screen.pointer)
  face = step.face(state.map.value)
  if face.is_empty() or columns - 2 < ring.min_columns or rows - 2 < ring.min_rows {
    return choice_list(step.value, pointer)
  }

  has_preview = columns >= min_columns_for_preview
  ui.row(height: :fill, () => {
    ui.panel(prompt(step.value), width: if has_preview { :percent(58) } else { :fill }, () => {
      ui.canvas((edit frame) => draw_dial(edit frame, step.value, pointer, face))
    })

    if has_preview { preview(step.value, rows) }
  })
}

fn draw_dial(edit frame: tui.Frame, step: Step, pointer: Size, face: [Choice]) {
  // Until the layout has settled, a canvas may not have its real size.
  if frame.columns < ring.min_columns or frame.rows < ring.min_rows { return }

  highlighted = step.choices[pointer]
  choices = Set.of(step.choices)
  letters = face.map(choice => dial_mark(choice, choices.has(choice), choice == highlighted))
  button: Choice = if step.question is :number(_) { :exact_number } else { :list_names }
  hub = dial_mark(button, choices.has(button), button == highlighted)
  ring.draw(edit frame, letters, face.find(highlighted) else face.size - 1, hub)
}

fn dial_mark(choice: Choice, is_offered: Bool, is_highlighted: Bool) -> Run {
  text = if choice is :letter(' ') { "␣" } else { describe(choice) }
  if is_highlighted { return Run { text: " {text} ", style: pointed_at } }
  Run { text, style: if is_offered { offered } else { muted } }
}

// Shows the first of the names or house numbers that are left.
fn preview(step: Step, rows: Size) {
  (title, lines) = match step.question {
    :name(field, names) => (
      names.matches.size.with_noun(field.name, "{field.name}s"),
      names.matches.first_items(rows).map(name => name.label),
    )
    :number(number) => (
      number.count().with_noun("house", "houses"),
      number.matches.first_items(rows).map(run => describe_run(run)),
    )
    :order | :answered(_) => panic("those have no dial")
  }

  ui.panel(title, width: :fill, padding: (1, 0), () => {
    for line in lines { ui.label(line) }
  })
}

fn describe_run(run: runs.Run) -> Text {
  if run.lowest == run.highest { return "{run.lowest}" }
  "{run.lowest} to {run.highest}, {if run.lowest % 2 == 0 { "even" } else { "odd" }}"
}

fn destination(house: House) {
  ui.panel("Destination", height: :fill, gap: 1, padding: (1, 0), () => {
    ui.text(wording.place(house))
    ui.canvas((edit frame) => draw_segment(edit frame, house))
  })
}

// The segment runs from left to right, so its left side is above it.
fn draw_segment(edit frame: tui.Frame, house: House) {
  road = max(frame.rows / 2, 3)
  frame.put(0, road - 1, "━".repeat(frame.columns), Style {})
  frame.put(0, road, "╴ ".repeat(frame.columns / 2), muted)
  frame.put(0, road + 1, "━".repeat(frame.columns), Style {})
  frame.put(0, road, "start → ", muted)
  frame.put(frame.columns - 6, road, " → end", muted)

  column = house.position * (frame.columns - 1) / 1000
  (arrow, outward) = if house.side is :left { ("▼", -1) } else { ("▲", 1) }
  sign = " {house.number} "
  sign_column = max(min(column - sign.size / 2, frame.columns - sign.size), 0)
  frame.put(column, road + 2 * outward, arrow, offered)
  frame.put(sign_column, road + 3 * outward, sign, pointed_at)
}

fn choice_list(step: Step, pointer: Size) {
  place = "{(pointer + 1).with_commas()} of {step.choices.size.with_commas()}"
  ui.panel("{prompt(step)} ({place})", height: :fill, () => {
    // Only the dial moves the pointer, so the list's own idea of it isn't kept.
    _ = ui.list("choices", step.choices.size, pointer, position => {
      ui.label(" {describe(step.choices[position])}")
    })
  })
}

fn prompt(step: Step) -> Text {
  match step.question {
    :order => "Where do you want to start?"
    :name(field, _) => "Choose the {field.name}"
    :number(_) | :answered(_) => "Choose the house"
  }
}

fn describe(choice: Choice) -> Text {
  match choice {
    :start_with(:town) => "Town first"
    :start_with(:street) => "Street first"
    :letter(' ') => "Space"
    :letter(letter) => "{letter}"
    :digit(digit) => "{digit}"
    :list_names => "List"
    :exact_number => "OK"
    :name(name) => name.label
    :house(house) => "{"{house.number}".pad_end(5)} {wording.place(house)}"
  }
}
