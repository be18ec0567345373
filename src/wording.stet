// The words for a result and for the movements, on the screen and in what's printed afterward.
import ./picker { Movements, Picker }
import ./places { Corner, Place }
import ./ranges { Position }

fn percent(position: Position) -> Text { "{position / 10}.{position % 10}%" }

pub fn place(at: Place) -> Text {
  "segment {at.segment()}, {at.side()?.name else "no"} side, {percent(at.position())} along"
}

pub fn point(corner: Corner) -> Text {
  "segment {corner.segment}, {percent(corner.position)} along, at point {corner.point}"
}

pub fn movements(made: Movements) -> Text {
  total = (made.turns + made.presses).with_noun("dial movement", "dial movements")
  turns = made.turns.with_noun("turn", "turns")
  presses = made.presses.with_noun("press", "presses")
  "{total} ({turns}, {presses}), {made.backs.with_noun("back", "backs")}"
}

// Returns none until an address has been entered.
pub fn report(finished: Picker) -> Text? {
  step = finished.screen.step
  :answered(at) = step.question else return none
  kind: Text = match at {
    :house(house) => "number: {house.number}"
    :middle(_) => "number: none"
    :junction(other, _) => "junction: {other}"
  }

  """
    town: {try step.town}
    street: {try step.street}
    {kind}
    segment: {at.segment()}
    side: {at.side()?.name else "none"}
    position: {percent(at.position())}
    movements: {movements(finished.movements)}
    """
}
