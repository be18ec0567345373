// One step of entering an address: what's being asked, what can be chosen, and where each choice
// leads. This module knows nothing about the dial or the screen.
import ./atlas { Atlas }
import ./names { Name }
import ./numbers { Digit, NumberSpeller }
import ./ranges { House }
import ./roads { Field }
import ./speller { Speller }

// Spelling gives way to a list when no more than this many remain.
const few = 5

pub type Question = order | name(Field, Speller) | number(NumberSpeller) | answered(House)

pub type Choice =
  | start_with(Field)
  | letter(Char)
  | digit(Digit)
  | list_names    // Stop spelling, and list every name that's left.
  | exact_number  // Take the number as it stands, though longer ones begin that way.
  | name(Frozen<Name>)
  | house(House)

// Whether this choice answers the question, and leaves a name or a house.
spec fn Question.allows(self, choice: Choice) -> Bool {
  match self {
    :order => choice is :start_with(_)
    :name(_, names) => allows_for_name(names, choice)
    :number(number) => allows_for_number(number, choice)
    :answered(_) => false
  }
}

spec fn allows_for_name(names: Speller, choice: Choice) -> Bool {
  match choice {
    :letter(letter) => names.next_letters.has(letter)
    :name(name) => names.matches.has(name)
    else => choice is :list_names
  }
}

spec fn allows_for_number(number: NumberSpeller, choice: Choice) -> Bool {
  match choice {
    :digit(digit) => number.next_digits.has(digit)
    :house(house) => number.has_left(house)
    else => choice is :exact_number and any house: House { number.is_exactly(house) }
  }
}

pub spec fn has_every_letter(choices: [Choice], names: Speller) -> Bool {
  choices.has(:list_names) and every letter in names.next_letters { choices.has(:letter(letter)) }
}

pub spec fn has_every_name(choices: [Choice], names: Speller) -> Bool {
  every name in names.matches { choices.has(:name(name)) }
}

// OK is there too, if a house's whole number has been typed.
pub spec fn has_every_digit(choices: [Choice], number: NumberSpeller) -> Bool {
  every digit in number.next_digits { choices.has(:digit(digit)) } and every house: House {
    if number.is_exactly(house) { choices.has(:exact_number) }
  }
}

pub spec fn has_every_house(choices: [Choice], number: NumberSpeller) -> Bool {
  every house: House {
    if number.has_left(house) { choices.has(:house(house)) }
  }
}

// `chosen_at` has the positions of the typed letters or digits that the driver chose. The others
// were filled in.
pub type Step {
  pub readonly town: Text? = none,
  pub readonly street: Text? = none,
  pub readonly question: Question,
  pub readonly choices: List<Choice>,
  pub readonly chosen_at: List<Size> = [],
}
  claim every choice in @choices { @question.allows(choice) }
  claim if @question is :order {
    every field: Field { @choices.has(:start_with(field)) }
  }
  claim if @question is :name(_, names) {
    has_every_letter(@choices, names) or has_every_name(@choices, names)
  }

pub fn Step.first() -> Step {
  Step { question: :order, choices: [:start_with(:town), :start_with(:street)] }
}

// The letters or digits that have been chosen or filled in for this question.
pub fn Step.typed(self) -> List<Char> {
  match @question {
    :name(_, names) => names.typed
    :number(number) => if number.typed is some(typed) { "{typed}".char_list() } else { [] }
    :order | :answered(_) => []
  }
}

// Returns the step that follows the choice at this position.
pub fn Step.after(self, position: Size, map: Atlas) -> Step {
  chosen_at = @chosen_at + [@typed().size]
  match (@question, @choices[position]) {
    (:order, :start_with(field)) => ask_for_name(map, field, none, none)
    (:name(field, names), :letter(letter)) => {
      spell_name(field, names.after(letter), @town, @street, chosen_at)
    }
    (:name(_, names), :list_names) => Step { ..self, choices: name_list(names) }
    (:name(:town, _), :name(name)) => ask_for_rest(map, name.label, @street)
    (:name(:street, _), :name(name)) => ask_for_rest(map, @town, name.label)
    (:number(number), :digit(digit)) => {
      spell_number(number.after(digit), @town, @street, chosen_at)
    }
    (:number(number), :exact_number) => match number.exact_houses() {
      [only] => @answered_by(only)
      several => Step { ..self, choices: house_list(several) }
    }
    (:number(_), :house(house)) => @answered_by(house)
    else => panic("a step offers only choices that answer its question")
  }
}

// Every letter or digit on the dial's face, whether or not it's offered. It's empty at a list.
pub fn Step.face(self, map: Atlas) -> List<Choice> {
  match @choices.first() {
    some(:letter(_)) => alphabet(map).map(letter => Choice.letter(letter))
    some(:digit(_)) => List.filled_by(10, digit => Choice.digit(digit))
    else => []
  }
}

// The letters of the map's names, with no gaps in A to Z if it uses any of those.
fn alphabet(map: Atlas) -> List<Char> {
  var letters = copy map.letters_used
  if letters.any(letter => letter is 'A'..='Z') {
    letters.extend("ABCDEFGHIJKLMNOPQRSTUVWXYZ".char_list())
  }

  letters.keys().sorted_by(letter => dial_order(letter))
}

// Letters come first on the dial, then digits, and then the space.
fn dial_order(letter: Char) -> (Bool, Bool, Char) { (letter == ' ', letter.is_digit(), letter) }

fn Step.answered_by(self, house: House) -> Step {
  Step { town: @town, street: @street, question: :answered(house), choices: [] }
}

fn ask_for_rest(map: Atlas, town: Text?, street: Text?) -> Step {
  town_label = town else return ask_for_name(map, :town, town, street)
  street_label = street else return ask_for_name(map, :street, town, street)
  spell_number(NumberSpeller.new(map.roads.ranges(town_label, street_label)), town, street, [])
}

fn ask_for_name(map: Atlas, field: Field, town: Text?, street: Text?) -> Step {
  other = if field is :town { street } else { town }
  spell_name(field, Speller.new(map.roads.names(field, other)), town, street, [])
}

fn spell_name(
  field: Field,
  take names: Speller,
  town: Text?,
  street: Text?,
  chosen_at: [Size],
) -> Step {
  choices = name_choices(names)
  Step { town, street, question: :name(field, names), choices, chosen_at }
}

fn spell_number(take number: NumberSpeller, town: Text?, street: Text?, chosen_at: [Size]) -> Step {
  choices = number_choices(number)
  Step { town, street, question: :number(number), choices, chosen_at }
}

// Many names may be left with no letter to tell them apart, as after STREET. They're listed too.
fn name_choices(names: Speller) -> List<Choice> {
  // The dial has no dead letter, and it has either every live letter or every name that's left.
  claim every choice in result { allows_for_name(names, choice) }
  claim has_every_letter(result, names) or has_every_name(result, names)

  if names.matches.size <= few or names.next_letters.is_empty() { return name_list(names) }
  letters = names.next_letters.keys().sorted_by(letter => dial_order(letter))
  letters.map(letter => Choice.letter(letter)) + [:list_names]
}

fn number_choices(number: NumberSpeller) -> List<Choice> {
  claim every choice in result { allows_for_number(number, choice) }
  claim has_every_digit(result, number) or has_every_house(result, number)

  if number.count() <= few or number.next_digits.is_empty() { return house_list(number.houses()) }
  var choices = number.next_digits.map(digit => Choice.digit(digit))
  if not number.exact_houses().is_empty() { choices.push(:exact_number) }
  choices
}

fn name_list(names: Speller) -> List<Choice> { names.ranked().map(name => Choice.name(name)) }

fn house_list(houses: [House]) -> List<Choice> { houses.map(house => Choice.house(house)) }
