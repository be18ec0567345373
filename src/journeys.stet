// Whole journeys from the first step to a result, for the prover to check on every map. The program
// doesn't run these.
import ./atlas { Atlas }
import ./numbers
import ./ranges { House, Number }
import ./roads { Address, Field }
import ./steps { Choice, Step }

// Whatever a driver chooses, there's a next choice until there's a result, and that's on the map.
// `turns` says how far to turn before each press.
pub fn wander(map: Atlas, turns: [Size]) -> Address {
  claim never panics
  claim terminates
  claim map.roads.has(result)

  var step = Step.first(), to_come = turns.reversed()
  while step.question is not :answered(_) {
    decreases (step.questions_left(), step.keys_left(), step.buttons_left())

    choose_at(edit step, (to_come.pop() else 0) % step.choices.size, map)
  }

  result_of(step)
}

// A driver can get to any address, by either field first and from any word of each name. `words`
// says which word to spell the town from, the street and any other street, counting round.
pub fn enter(map: Atlas, address: Address, first: Field, words: (Size, Size, Size)) -> Address {
  proved require map.roads.has(address)
  claim never panics
  claim terminates
  claim result == address

  var step = Step.first()
  choose(edit step, :start_with(first), map)

  // The loop answers whatever is asked, so this shows that the driver had the choice.
  prove step.asks_for(steps.subject_of(first)) or step.has_answer(steps.subject_of(first))
  while step.question is not :answered(_) {
    invariant is_on_course(step, address, map) and step.is_unspelled()
    invariant step.question is not :order
    decreases step.questions_left()

    match (copy step.question, address.place) {
      (:name(:town, _), _) => enter_name(edit step, address, words.0, map)
      (:name(:street, _), _) => enter_name(edit step, address, words.1, map)
      (:name(:other_street, _), _) => enter_name(edit step, address, words.2, map)
      (:number(_), :house(house)) => enter_house(edit step, address, house, map)
      (:number(_), _) => choose(edit step, :no_number, map)
      (:kind_of_place, :middle(_)) => choose(edit step, :middle, map)
      (:kind_of_place, _) => choose(edit step, :junction, map)
      (:point(_), :junction(_, corner)) => choose(edit step, :point(corner), map)
      else => panic("that question isn't on the way to this address")
    }
  }

  result_of(step)
}

// Dials the name's letters for as long as there's a dial, and then takes the name from the list,
// unless it has been taken already.
fn enter_name(edit step: Step, address: Address, word: Size, map: Atlas) {
  proved require step.question is :name(_, _) and step.is_unspelled()
  proved require is_on_course(step, address, map)
  claim never panics
  claim terminates
  claim is_on_course(step, address, map) and step.is_unspelled()
  claim step.questions_left() < (old step).questions_left()

  :name(subject, offered) = copy step.question else panic("it isn't asking for a name")
  label = match (subject, address.place) {
    (:town, _) => address.town
    (:street, _) => address.street
    (:other_street, :junction(other, _)) => other
    else => panic("only a junction has another street")
  }

  name = offered.matches.first_where(name => name.label == label) else panic("the name is missing")
  start = name.word_starts[word % name.word_starts.size]

  while step.choices.has(:list_names) {
    invariant is_on_course(step, address, map)
    invariant step.question is :name(asked, names)
      and asked == subject
      and names.matches.has(name)
      and name.reads_as(start, names.typed)
    invariant step.questions_left() == (old step).questions_left()
    decreases (step.keys_left(), step.buttons_left())

    next = name.letters.get(start + step.typed().size)
    prove if next is some(letter) and step.question is :name(_, names) {
      name.reads_as(start, names.typed + [letter])
        and name.has_word_from(names.typed + [letter])
        and names.next_letters.has(letter)
    }

    prove if next is some(letter) { step.choices.has(:letter(letter)) }
    choose(edit step, if next is some(letter) { :letter(letter) } else { :list_names }, map)
    if not (step.question is :name(asked, _) and asked == subject) { return }
  }

  choose(edit step, :name(name), map)
}

// Dials the number's digits until the house is listed, or OK takes it.
fn enter_house(edit step: Step, address: Address, house: House, map: Atlas) {
  proved require address.place == :house(house)
  proved require step.question is :number(_) and is_on_course(step, address, map)
  claim never panics
  claim terminates
  claim step.question is :answered(_) and is_on_course(step, address, map)

  while step.question is :number(number) {
    invariant is_on_course(step, address, map) and step.question is :number(_) | :answered(_)
    decreases (step.questions_left(), step.keys_left(), step.buttons_left())

    choice: Choice = if step.choices.has(:house(house)) {
      :house(house)
    } else if number.typed == house.number {
      :exact_number
    } else {
      proof numbers.next_digit_is_offered(number, house)
      :digit(digit_after(house.number, number.typed))
    }

    choose(edit step, choice, map)
  }
}

spec fn is_on_course(step: Step, address: Address, map: Atlas) -> Bool {
  map.roads.has(address) and step.is_from(map.roads) and step.is_open_to(address)
}

fn digit_after(number: Number, typed: Number?) -> numbers.Digit {
  claim result == numbers.next_digit(number, typed)

  var prefix = number
  while prefix >= 10 and typed != prefix / 10 { prefix /= 10 }

  prefix % 10
}

inline fn choose(edit step: Step, choice: Choice, map: Atlas) {
  choose_at(edit step, step.choices.find(choice) else panic("that isn't offered"), map)
}

inline fn choose_at(edit step: Step, position: Size, map: Atlas) {
  next = step.after_choice_and_forced(position, map)
  _ = replace(edit step, next)
}

inline fn result_of(step: Step) -> Address {
  (some(town), some(street), :answered(place)) =
    (step.town, step.street, step.question) else panic("there's no result")
  Address { town, street, place }
}
