// The words for a result and for the movements, on the screen and in what's printed afterward.
import ./picker { Movements, Picker }
import ./ranges { House }

pub fn position(house: House) -> Text { "{house.position / 10}.{house.position % 10}%" }

pub fn place(house: House) -> Text {
  "segment {house.segment}, {house.side.name} side, {position(house)} along"
}

pub fn movements(made: Movements) -> Text {
  total = (made.turns + made.presses).with_noun("dial movement", "dial movements")
  turns = made.turns.with_noun("turn", "turns")
  presses = made.presses.with_noun("press", "presses")
  "{total} ({turns}, {presses}), {made.backs.with_noun("back", "backs")}"
}

// Returns none until an address has been entered.
pub fn report(finished: Picker) -> Text? {
  step = finished.screen.step
  :answered(house) = step.question else return none
  """
    town: {try step.town}
    street: {try step.street}
    number: {house.number}
    segment: {house.segment}
    side: {house.side.name}
    position: {position(house)}
    movements: {movements(finished.movements)}
    """
}
