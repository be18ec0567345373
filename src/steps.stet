// One step of entering an address: what's being asked, what can be chosen, and where each choice
// leads. This module gives the choices in order, but doesn't know which one the dial points at, or
// how any of them is drawn.
part step_terms

import ./alphabet
import ./atlas { Atlas }
import ./names { Name, has_label }
import ./numbers { Digit, NumberSpeller }
import ./places { Corner, Place }
import ./ranges { House }
import ./roads { Address, Field, Roads }
import ./speller { Speller }

// Spelling gives way to a list when no more than this many remain.
const few = 5

// What a name is being asked for: a Field, or else the other street that's met at a junction. That
// isn't a Field, since no driver can start with it and the map has no directory of them.
pub type Subject = town | street | other_street

pub fn subject_of(field: Field) -> Subject {
  if field is :town { :town } else { :street }
}

pub type Question =
  | order
  | name(Subject, Speller)
  | number(NumberSpeller)
  | kind_of_place  // Where on the street, with no house number?
  | point(other_street: Text)
  | answered(Place)

pub type Choice =
  | start_with(Field)
  | letter(Char)
  | digit(Digit)
  | list_names    // Stop spelling, and list every name that's left.
  | exact_number  // Take the number as it stands, though longer ones begin that way.
  | name(Frozen<Name>)
  | house(House)
  | no_number
  | middle
  | junction
  | point(Corner)

// `chosen_at` has the positions of the typed letters or digits that the driver chose. The others
// were filled in.
pub type Step {
  pub readonly town: Text? = none,
  pub readonly street: Text? = none,
  pub readonly question: Question,
  pub readonly choices: List<Choice>,
  pub readonly chosen_at: List<Size> = [],
}
  claim every choice in @choices { @question.allows(choice) }
  claim @choices.is_empty() == (@question is :answered(_))
  claim if @question is :order {
    every field: Field { @choices.has(:start_with(field)) }
  }
  claim if @question is :name(_, names) {
    names.matches.size > 0 and has_dial_or_list(@choices, names)
  }

  claim if @question is :number(number)
      and @choices.any(choice => choice is not :house(_) | :no_number) {
        has_every_digit(@choices, number)
      }

  claim has_houses_in_order(@choices) and has_points_in_order(@choices)

  // The driver is never asked for a forced letter or digit.
  claim if @question is :name(_, names) { names.is_filled_in() }
  claim if @question is :number(number) { number.is_filled_in() }

  // Only these are ever taken for the driver. A name is taken if, and only if, no other is left.
  claim if @choices is [only] { only is :name(_) | :house(_) | :middle | :point(_) }
  claim if @question is :name(_, names) { (@choices.size == 1) == (names.matches.size == 1) }

pub fn Step.first() -> Step {
  claim result.question is :order and result.town is none and result.street is none

  Step { question: :order, choices: [:start_with(:town), :start_with(:street)] }
}

// The letters or digits that have been chosen or filled in for this question.
pub fn Step.typed(self) -> List<Char> {
  match @question {
    :name(_, names) => names.typed
    :number(number) => if number.typed is some(typed) { "{typed}".char_list() } else { [] }
    :order | :kind_of_place | :point(_) | :answered(_) => []
  }
}

// Returns what the driver sees next, after the choice at this position and any that it forces.
pub fn Step.after_choice_and_forced(self, position: Size, map: Atlas) -> Step {
  proved require position < @choices.size and @is_from(map.roads)
  claim never panics
  claim terminates
  claim result.is_from(map.roads) and result.choices.size != 1

  // Nothing that's taken for the driver rules out an address that the choice leads to.
  claim every address: Address {
    if map.roads.has(address) {
      result.is_open_to(address) == @leads_to(@choices[position], address)
    }
  }

  // It stays on this question or starts a later one, with no word of a name blocked.
  claim match (@question, @choices[position]) {
    (:name(subject, names), :letter(letter)) if not result.has_answer(subject) => {
      result.question is :name(asked, next)
        and asked == subject
        and next.follows(names, letter)
        and result.town == @town
        and result.street == @street
    }
    (_, :list_names) =>
      identical(result.question, @question) and result.town == @town and result.street == @street
    (_, :start_with(field)) => result.is_unspelled()
      and (result.asks_for(subject_of(field)) or result.has_answer(subject_of(field)))
    (:number(_), :digit(_) | :exact_number) => result.question is :number(_) | :answered(_)
    else => result.is_unspelled() and result.questions_left() < @questions_left()
  }

  claim result.has_no_number_in_place(self) and result.is_nearer_than(self)

  @after_choice_only(position, map).with_forced_choices(map)
}

// A press on a list of one would decide nothing, so that choice is taken for the driver.
fn Step.with_forced_choices(take self, map: Atlas) -> Step {
  proved require @is_from(map.roads)
  claim never panics
  claim terminates
  claim result.is_from(map.roads) and result.choices.size != 1
  claim result.is_forced_from(old self, map.roads)

  var step = self
  while step.choices.size == 1 {
    invariant step.is_from(map.roads) and step.is_forced_from(old self, map.roads)
    decreases step.questions_left()

    next = step.after_choice_only(0, map)
    _ = replace(edit step, next)
  }

  step
}

// Returns the step that follows the choice at this position, even if that's a list of one.
fn Step.after_choice_only(self, position: Size, map: Atlas) -> Step {
  proved require position < @choices.size and @is_from(map.roads)
  claim never panics
  claim terminates
  claim result.is_from(map.roads)

  // A choice rules out just the addresses that it doesn't lead to.
  claim every address: Address {
    if map.roads.has(address) {
      result.is_open_to(address) == @leads_to(@choices[position], address)
    }
  }

  // It leads to the right question, with no word of a name blocked by what's been filled in.
  claim match (@question, @choices[position]) {
    (:name(subject, names), :letter(letter)) => {
      result.question is :name(asked, next)
        and asked == subject
        and next.follows(names, letter)
        and result.town == @town
        and result.street == @street
    }
    (_, :list_names) =>
      identical(result.question, @question) and result.town == @town and result.street == @street
    (_, :start_with(field)) => result.question is :name(asked, _)
      and asked == subject_of(field)
      and result.is_unspelled()
      and result.names_left() == 2
    (_, :no_number) => result.question is :kind_of_place
    (_, :junction) => result.question is :name(:other_street, _) and result.is_unspelled()
    (:name(:other_street, _), :name(_)) => result.question is :point(_)
    (:name(subject, _), :name(_)) => result.has_answer(subject)
      and result.is_unspelled()
      and result.names_left() == @names_left() - 1
      and result.follows_a_name()
    (_, :digit(_) | :exact_number) => result.question is :number(_)
    else => result.question is :answered(_)
  }

  claim result.keeps_answers(self)
  claim result.has_no_number_in_place(self) and result.is_nearer_than(self)

  chosen_at = @chosen_at + [@typed().size]
  match (@question, @choices[position]) {
    (:order, :start_with(field)) => ask_for_name(map, field, none, none)
    (:name(subject, names), :letter(letter)) => {
      spell_name(subject, names.after(letter), @town, @street, chosen_at)
    }
    (:name(_, names), :list_names) => Step { ..self, choices: name_list(names) }
    (:name(:town, _), :name(name)) => ask_for_rest(map, name.label, @street)
    (:name(:street, _), :name(name)) => ask_for_rest(map, @town, name.label)
    (:number(number), :digit(digit)) => {
      spell_number(number.after(digit), @town, @street, chosen_at)
    }
    (:number(number), :exact_number) => Step { ..self, choices: house_list(number.exact_houses()) }
    (:number(_), :house(house)) => @answered_by(:house(house))
    (:number(_), :no_number) => ask_for_kind(map, @chosen_town(), @chosen_street())
    (:kind_of_place, :middle) =>
      @answered_by(:middle(map.roads.middle(@chosen_town(), @chosen_street())))
    (:kind_of_place, :junction) => ask_for_other_street(map, @chosen_town(), @chosen_street())
    (:name(:other_street, _), :name(name)) =>
      ask_for_point(map, @chosen_town(), @chosen_street(), name.label)
    (:point(other), :point(corner)) => @answered_by(:junction(other, corner))
    else => panic("a step offers only choices that answer its question")
  }
}

// Nothing that's offered is a dead end: not a letter, a digit, a button, a name or a place.
pub proof fn each_choice_leads_to_an_address(step: Step, map: Atlas) {
  require step.is_from(map.roads)
  claim every choice in step.choices {
    any address: Address { map.roads.has(address) and step.leads_to(choice, address) }
  } by {
    if step.town is some(town) and step.street is some(street) {
      match (step.question, choice) {
        (_, :no_number | :middle) => roads.road_has_a_middle(map.roads, town, street)
        (:number(number), _) => prove every house: House {
          if leads_to_house(number, choice, house) {
            step.leads_to_place(choice, :house(house), map.roads)
          }
        }
        (_, :junction) => prove every other: Text {
          every corner: Corner {
            if map.roads.has_junction(town, street, other, corner) {
              step.leads_to_place(choice, :junction(other, corner), map.roads)
            }
          }
        }
        (:point(other), :point(corner)) => {
          prove step.leads_to_place(choice, :junction(other, corner), map.roads)
        }
        else => {}
      }
    }
  }
}

fn Step.chosen_town(self) -> Text { @town else panic("the town comes before the place") }
fn Step.chosen_street(self) -> Text { @street else panic("the street comes before the place") }

fn Step.answered_by(self, place: Place) -> Step {
  Step { town: @town, street: @street, question: :answered(place), choices: [] }
}

fn ask_for_rest(map: Atlas, town: Text?, street: Text?) -> Step {
  proved require any address: Address { map.roads.has(address) and agrees(address, town, street) }
  claim result.is_from(map.roads)
  claim every address: Address {
    if map.roads.has(address) { result.is_open_to(address) == agrees(address, town, street) }
  }

  town_label = town else return ask_for_name(map, :town, town, street)
  street_label = street else return ask_for_name(map, :street, town, street)
  ranges = map.roads.ranges(town_label, street_label)
  if ranges.is_empty() { return ask_for_kind(map, town_label, street_label) }
  number = NumberSpeller.new(ranges)
  prove ranges[0].house(ranges[0].first) is some(house) and number.has_left(house)
  choices = number_choices(number) + [:no_number]
  Step { town, street, question: :number(number), choices }
}

fn ask_for_kind(map: Atlas, town: Text, street: Text) -> Step {
  proved require map.roads.has_road(town, street)
  claim result.is_from(map.roads) and result.question is :kind_of_place
  claim every address: Address {
    if map.roads.has(address) {
      result.is_open_to(address)
        == (agrees(address, town, street) and address.place is not :house(_))
    }
  }

  others = map.roads.streets_that_meet(town, street)
  prove every name in others { has_label(others, name.label) }
  var choices: List<Choice> = [:middle]
  if not others.is_empty() { choices.push(:junction) }
  Step { town, street, question: :kind_of_place, choices }
}

fn ask_for_other_street(map: Atlas, town: Text, street: Text) -> Step {
  proved require has_any_junction(map.roads, town, street)
  claim result.is_from(map.roads)
  claim every address: Address {
    if map.roads.has(address) {
      result.is_open_to(address)
        == (agrees(address, town, street) and address.place is :junction(_, _))
    }
  }

  others = map.roads.streets_that_meet(town, street)
  prove every name in others { has_label(others, name.label) }
  prove every other: Text {
    every corner: Corner {
      if map.roads.has_junction(town, street, other, corner) {
        address = Address { town, street, place: :junction(other, corner) }
        map.roads.has(address)
          and agrees(address, town, street)
          and label_for(:other_street, address) == other
      }
    }
  }

  prove every name in others {
    any address: Address {
      map.roads.has(address)
        and agrees(address, town, street)
        and label_for(:other_street, address) == name.label
    }
  }

  spell_name(:other_street, Speller.new(others), town, street, [])
}

fn ask_for_point(map: Atlas, town: Text, street: Text, other: Text) -> Step {
  proved require any corner: Corner { map.roads.has_junction(town, street, other, corner) }
  claim result.is_from(map.roads)
  claim every address: Address {
    if map.roads.has(address) {
      result.is_open_to(address)
        == (agrees(address, town, street) and label_for(:other_street, address) == other)
    }
  }

  choices = point_list(map.roads.junctions(town, street, other))
  Step { town, street, question: :point(other), choices }
}

fn ask_for_name(map: Atlas, field: Field, town: Text?, street: Text?) -> Step {
  proved require (if field is :town { town } else { street }) is none
  proved require any address: Address { map.roads.has(address) and agrees(address, town, street) }
  claim result.is_from(map.roads)
  claim every address: Address {
    if map.roads.has(address) { result.is_open_to(address) == agrees(address, town, street) }
  }

  other = if field is :town { street } else { town }
  all = map.roads.names(field, other)
  prove every name in all { has_label(all, name.label) }
  spell_name(subject_of(field), Speller.new(all), town, street, [])
}

fn spell_name(
  subject: Subject,
  take names: Speller,
  town: Text?,
  street: Text?,
  chosen_at: [Size],
) -> Step {
  proved require names.matches.size > 0 and names.is_filled_in()
  claim identical(result.question, :name(subject, old names))
    and result.town == town
    and result.street == street
  claim every address: Address {
    result.is_open_to(address)
      == (agrees(address, town, street)
        and label_for(subject, address) is some(label)
        and has_label((old names).matches, label))
  }

  choices = name_choices(names)
  Step { town, street, question: :name(subject, names), choices, chosen_at }
}

fn spell_number(take number: NumberSpeller, town: Text?, street: Text?, chosen_at: [Size]) -> Step {
  proved require any house: House { number.has_left(house) } and number.is_filled_in()
  claim identical(result.question, :number(old number))
    and result.town == town
    and result.street == street
  claim every address: Address {
    result.is_open_to(address)
      == (agrees(address, town, street)
        and address.place is :house(house)
        and (old number).has_left(house))
  }

  choices = number_choices(number)
  Step { town, street, question: :number(number), choices, chosen_at }
}

// Many names may be left with no letter to tell them apart, as after STREET. They're listed too.
fn name_choices(names: Speller) -> List<Choice> {
  // The dial has no dead letter, and it has either every live letter or every name that's left.
  claim every choice in result { allows_for_name(names, choice) }
  claim has_dial_or_list(result, names)
  claim every label: Text {
    has_label(names.matches, label) == any choice in result { leads_to_label(names, choice, label) }
  }

  if names.matches.size <= few or names.next_letters.is_empty() { return name_list(names) }
  alphabet.in_dial_order(names.next_letters).map(letter => Choice.letter(letter)) + [:list_names]
}

fn number_choices(number: NumberSpeller) -> List<Choice> {
  claim every choice in result { allows_for_number(number, choice) }
  claim if result.all(choice => choice is :house(_)) {
    has_every_house(result, number)
  } else {
    has_every_digit(result, number)
  }

  claim every house: House {
    number.has_left(house) == any choice in result { leads_to_house(number, choice, house) }
  } by {
    if number.has_left(house) and number.typed != house.number {
      numbers.next_digit_is_offered(number, house)
    }
  }

  if number.has_at_most(few) or number.next_digits.is_empty() { return house_list(number.houses()) }
  var choices = number.next_digits.map(digit => Choice.digit(digit))
  if not number.exact_houses().is_empty() { choices.push(:exact_number) }
  choices
}

fn name_list(names: Speller) -> List<Choice> { names.ranked().map(name => Choice.name(name)) }

fn house_list(houses: [House]) -> List<Choice> {
  claim every choice in result { choice is :house(house) and houses.has(house) }
  claim every house in houses { result.has(:house(house)) }
  claim has_houses_in_order(result)

  sorted = houses.sorted_by(house => (house.number, house.segment[..], house.side is :right))
  sorted.map(house => Choice.house(house))
}

fn point_list(corners: [Corner]) -> List<Choice> {
  claim every choice in result { choice is :point(corner) and corners.has(corner) }
  claim every corner in corners { result.has(:point(corner)) }
  claim has_points_in_order(result)

  corners.sorted_by(corner => corner.order()).map(corner => Choice.point(corner))
}
