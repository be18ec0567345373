// Whole journeys from the first step to a result, for the prover to check on every map. The program
// doesn't run these.
import ./atlas { Atlas }
import ./roads { Address }
import ./steps { Step }

// Whatever a driver chooses, there's a next choice until there's a result, and that's on the map.
// `turns` says how far to turn before each press.
pub fn wander(map: Atlas, turns: [Size]) -> Address {
  claim never panics
  claim terminates
  claim map.roads.has(result)

  var step = Step.first(), to_come = turns.reversed()
  while step.question is not :answered(_) {
    invariant step.is_from(map.roads)
    decreases (step.questions_left(), step.keys_left(), step.buttons_left())

    choose_at(edit step, (to_come.pop() else 0) % step.choices.size, map)
  }

  result_of(step)
}

inline fn choose_at(edit step: Step, position: Size, map: Atlas) {
  next = step.after(position, map)
  _ = replace(edit step, next)
}

inline fn result_of(step: Step) -> Address {
  (some(town), some(street), :answered(house)) =
    (step.town, step.street, step.question) else panic("there's no result")
  Address { town, street, house }
}
