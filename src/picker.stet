// The dial and the back button: where the dial points, what can be undone, and how many movements
// the driver has made.
import ./atlas { Atlas }
import ./roads { Address }
import ./steps { Choice, Step }

pub type Direction = clockwise | counterclockwise

pub data Movements { turns: Int = 0, presses: Int = 0, backs: Int = 0 }

// `pointer` is a position among the step's choices, so the dial can't rest on a dimmed letter.
pub data Screen { step: Frozen<Step>, pointer: Size = 0 }

// `history` has the screen on which each choice was made, oldest first. The map and the steps are
// shared, since the whole Picker is copied for every key.
pub type Picker {
  pub readonly map: Frozen<Atlas>,
  pub readonly screen: Screen,
  pub readonly history: List<Screen> = [],
  pub readonly movements: Movements = Movements {},
}
  claim @screen.step.is_from(@map.roads)
  claim @screen.step.question is :answered(_) or @screen.pointer < @screen.step.choices.size
  claim every past in @history {
    past.step.is_from(@map.roads) and past.pointer < past.step.choices.size
  }

  // The driver is never asked to choose from a list of one, even after going back.
  claim @screen.step.choices.size != 1 and every past in @history { past.step.choices.size != 1 }

pub fn Picker.new(take map: Atlas) -> Picker {
  claim identical(result.map.value, old map) and result.history.is_empty()
  claim result.screen.step.question is :order and result.screen.pointer == 0
  claim result.movements == Movements { turns: 0, presses: 0, backs: 0 }

  Picker { map: Frozen.of(map), screen: Screen { step: Frozen.of(Step.first()) } }
}

// Once there's a result the dial has nothing to choose, and its movements no longer count.
pub fn Picker.is_done(self) -> Bool { @screen.step.question is :answered(_) }

pub fn Picker.highlighted(self) -> Choice? {
  claim result == if @is_done() { none } else { some(@screen.step.choices[@screen.pointer]) }

  @screen.step.choices.get(@screen.pointer)
}

// Whether `next` is one turn clockwise of `position`, on a dial with this many choices.
spec fn follows(position: Int, next: Int, count: Int) -> Bool {
  next == if position == count - 1 { 0 } else { position + 1 }
}

// Moves to the next choice, and goes round from the last to the first.
pub fn Picker.turn(edit self, direction: Direction) {
  claim identical(@screen.step, old @screen.step) and identical(@history, old @history)
  claim identical(@map, old @map) and if old @is_done() { identical(self, old self) }
  claim old @is_done() or match direction {
    :clockwise => follows(old @screen.pointer, @screen.pointer, @screen.step.choices.size)
    :counterclockwise => follows(@screen.pointer, old @screen.pointer, @screen.step.choices.size)
  }

  claim old @is_done()
    or @movements == Movements { ..old @movements, turns: old @movements.turns + 1 }

  if @is_done() { return }
  offset = if direction is :clockwise { 1 } else { -1 }
  @screen.pointer = (@screen.pointer + offset).floor_mod(@screen.step.choices.size)
  @movements.turns += 1
}

pub fn Picker.press(edit self) {
  claim identical(@map, old @map) and if old @is_done() { identical(self, old self) }

  // It takes the choice that's highlighted, and then points at the first of the next ones.
  claim old @is_done()
    or (@screen.pointer == 0
      and identical(
        @screen.step.value,
        (old @screen.step).after_choice_and_forced(old @screen.pointer, @map.value),
      ))
  claim if old @highlighted() is some(choice) {
    every address: Address {
      if @map.roads.has(address) {
        @screen.step.is_open_to(address) == (old @screen.step).leads_to(choice, address)
      }
    }
  }

  claim old @is_done() or identical(@history, old @history + [old @screen])
  claim old @is_done()
    or @movements == Movements { ..old @movements, presses: old @movements.presses + 1 }

  if @is_done() { return }
  next = @screen.step.after_choice_and_forced(@screen.pointer, @map.value)
  @history.push(replace(edit @screen, Screen { step: Frozen.of(next) }))
  @movements.presses += 1
}

// What's filled in or taken is part of the step that a choice led to, so it goes along with it.
pub fn Picker.back(edit self) {
  claim identical(@map, old @map)
  claim identical(@screen, (old @history).last() else old @screen)
  claim identical(@history, (old @history)[..max(old @history.size - 1, 0)])
  claim @movements == Movements { ..old @movements, backs: old @movements.backs + 1 }

  if @history.pop() is some(previous) { @screen = previous }
  @movements.backs += 1
}

// However the dial has been turned since a choice, Back returns to just where that choice was made.
pub fn back_undoes_a_choice(before: Picker, turns: [Direction]) -> ProofOnly<Bool> {
  require not before.is_done()
  claim result

  var picker = copy before
  picker.press()
  for direction in turns { picker.turn(direction) }
  picker.back()
  proof_only(identical(picker.screen, before.screen) and identical(picker.history, before.history))
}
