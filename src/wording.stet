// The words for questions, choices, movements and results, on the screen and in what's printed.
import ./picker { Movements, Picker }
import ./places { Corner, Place }
import ./ranges { Position }
import ./spans
import ./steps { Choice, Step, Subject }

pub fn list_title(step: Step, pointer: Size) -> Text {
  "{prompt(step)} ({(pointer + 1).with_commas()} of {step.choices.size.with_commas()})"
}

pub fn prompt(step: Step) -> Text {
  match step.question {
    :order => "Where do you want to start?"
    :name(:town, _) => "Choose the town"
    :name(:street, _) => "Choose the street"
    :name(:other_street, _) => "Choose the other street"
    :point(_) => "Choose the junction"
    :number(_) | :answered(_) => "Choose the house"
    :kind_of_place => "Where on the street?"
  }
}

pub fn choice(offered: Choice) -> Text {
  match offered {
    :start_with(:town) => "Town first"
    :start_with(:street) => "Street first"
    :letter(' ') => "Space"
    :letter(letter) => "{letter}"
    :digit(digit) => "{digit}"
    :list_names => "List"
    :exact_number => "OK"
    :name(name) => name.label
    :house(house) => "{"{house.number}".pad_end(5)} {place(:house(house))}"
    :no_number => "No number"
    :middle => "Middle of the street"
    :junction => "Junction"
    :point(corner) => point(corner)
  }
}

pub fn name_count(subject: Subject, count: Int) -> Text {
  match subject {
    :town => count.with_noun("town", "towns")
    :street | :other_street => count.with_noun("street", "streets")
  }
}

pub fn house_count(count: Int) -> Text { count.with_noun("house", "houses") }

pub fn span(numbers: spans.Span) -> Text {
  if numbers.lowest == numbers.highest { return "{numbers.lowest}" }
  "{numbers.lowest} to {numbers.highest}, {if numbers.lowest % 2 == 0 { "even" } else { "odd" }}"
}

fn percent(position: Position) -> Text { "{position / 10}.{position % 10}%" }

pub fn place(at: Place) -> Text {
  "segment {at.segment()}, {at.side()?.name else "no"} side, {percent(at.position())} along"
}

fn point(corner: Corner) -> Text {
  "segment {corner.segment}, {percent(corner.position)} along, at point {corner.point}"
}

pub fn movements(made: Movements) -> Text {
  total = (made.turns + made.presses).with_noun("dial movement", "dial movements")
  turns = made.turns.with_noun("turn", "turns")
  presses = made.presses.with_noun("press", "presses")
  "{total} ({turns}, {presses}), {made.backs.with_noun("back", "backs")}"
}

pub fn key_help(state: Picker) -> Text {
  press = if state.is_done() { "finish" } else { "press" }
  "←/→ turn   Enter {press}   Backspace back   q quit"
}

// Returns none until an address has been entered.
pub fn report(finished: Picker) -> Text? {
  step = finished.screen.step
  :answered(at) = step.question else return none
  kind: Text = match at {
    :house(house) => "number: {house.number}"
    :middle(_) => "number: none"
    :junction(other, _) => "junction: {other}"
  }

  """
    town: {try step.town}
    street: {try step.street}
    {kind}
    segment: {at.segment()}
    side: {at.side()?.name else "none"}
    position: {percent(at.position())}
    movements: {movements(finished.movements)}
    """
}
