// The terms that the claims about steps are written in. The program doesn't run any of this.
part of steps

// Whether this choice answers the question, and leaves a name or a house.
spec fn Question.allows(self, choice: Choice) -> Bool {
  match self {
    :order => choice is :start_with(_)
    :name(_, names) => allows_for_name(names, choice)
    :number(number) => choice is :no_number or allows_for_number(number, choice)
    :kind_of_place => choice is :middle | :junction
    :point(_) => choice is :point(_)
    :answered(_) => false
  }
}

spec fn allows_for_name(names: Speller, choice: Choice) -> Bool {
  match choice {
    :letter(letter) => names.next_letters.has(letter)
    :name(name) => names.matches.has(name)
    else => choice is :list_names
  }
}

spec fn allows_for_number(number: NumberSpeller, choice: Choice) -> Bool {
  match choice {
    :digit(digit) => number.next_digits.has(digit)
    :house(house) => number.has_left(house)
    else => choice is :exact_number and any house: House { number.is_exactly(house) }
  }
}

// A dial has List and every live letter, and a list has every name that's left.
spec fn has_dial_or_list(choices: [Choice], names: Speller) -> Bool {
  if choices.has(:list_names) {
    every letter in names.next_letters { choices.has(:letter(letter)) }
  } else {
    every name in names.matches { choices.has(:name(name)) }
  }
}

// OK is there too, if a house's whole number has been typed.
spec fn has_every_digit(choices: [Choice], number: NumberSpeller) -> Bool {
  every digit in number.next_digits { choices.has(:digit(digit)) } and every house: House {
    if number.is_exactly(house) { choices.has(:exact_number) }
  }
}

spec fn has_every_house(choices: [Choice], number: NumberSpeller) -> Bool {
  every house: House {
    if number.has_left(house) { choices.has(:house(house)) }
  }
}

spec fn has_houses_in_order(choices: [Choice]) -> Bool {
  every at in 1..choices.size {
    if choices[at - 1] is :house(above) and choices[at] is :house(below) {
      not is_listed_before(below, above)
    }
  }
}

// Houses go by number, then by segment, and then left before right.
spec fn is_listed_before(a: House, b: House) -> Bool {
  if a.number != b.number { return a.number < b.number }
  if a.segment != b.segment { return a.segment < b.segment }
  a.side is :left and b.side is :right
}

spec fn has_points_in_order(choices: [Choice]) -> Bool {
  every at in 1..choices.size {
    if choices[at - 1] is :point(above) and choices[at] is :point(below) {
      not below.is_before(above)
    }
  }
}

// The name that a driver who wants this address would give. Only a junction has another street,
// so this is optional where `Address.label` isn't.
pub spec fn label_for(subject: Subject, address: Address) -> Text? {
  match (subject, address.place) {
    (:town, _) => address.town
    (:street, _) => address.street
    (:other_street, :junction(other, _)) => other
    else => none
  }
}

// Whether the address has the town and the street that were chosen, if they have been.
spec fn agrees(address: Address, town: Text?, street: Text?) -> Bool {
  (town is none or town == address.town) and (street is none or street == address.street)
}

// Whether a driver who wants this address could rightly make this choice.
pub spec fn Step.leads_to(self, choice: Choice, address: Address) -> Bool {
  agrees(address, @town, @street) and match @question {
    :order => true
    :name(subject, names) =>
      label_for(subject, address) is some(label) and leads_to_label(names, choice, label)
    :number(number) => if address.place is :house(house) {
      leads_to_house(number, choice, house)
    } else {
      choice is :no_number
    }
    :kind_of_place =>
      (choice, address.place) is (:middle, :middle(_)) | (:junction, :junction(_, _))
    :point(other) => choice is :point(corner) and address.place == :junction(other, corner)
    :answered(_) => false
  }
}

// Whether this place is on the road that's been chosen, and the choice leads to it.
spec fn Step.leads_to_place(self, choice: Choice, place: Place, map: Roads) -> Bool {
  (some(town), some(street)) = (@town, @street) else return false
  address = Address { town, street, place }
  map.has(address) and @leads_to(choice, address)
}

spec fn leads_to_label(names: Speller, choice: Choice, label: Text) -> Bool {
  match choice {
    :letter(letter) => any name in names.matches {
      name.label == label and name.has_word_from(names.typed + [letter])
    }
    :name(name) => name.label == label
    else => choice is :list_names and has_label(names.matches, label)
  }
}

spec fn leads_to_house(number: NumberSpeller, choice: Choice, house: House) -> Bool {
  match choice {
    :digit(digit) =>
      number.has_left(house) and numbers.goes_on_with(house.number, number.typed, digit)
    :house(chosen) => chosen == house
    else => choice is :exact_number and number.is_exactly(house)
  }
}

// Whether this address is the result, or one of the choices leads to it.
pub spec fn Step.is_open_to(self, address: Address) -> Bool {
  if @question is :answered(place) {
    @town == address.town and @street == address.street and place == address.place
  } else {
    any choice in @choices { @leads_to(choice, address) }
  }
}

// Whether all that this step has left is on the map.
pub spec fn Step.is_from(self, map: Roads) -> Bool {
  match @question {
    :order => @town is none and @street is none
    :name(subject, names) => names_are_from(map, subject, names, @town, @street)
    :number(number) =>
      @town is some(town) and @street is some(street) and houses_are_from(map, number, town, street)
    :kind_of_place => @town is some(town)
      and @street is some(street)
      and map.has_road(town, street)
      and (not @choices.has(:junction) or has_any_junction(map, town, street))
    :point(other) => @town is some(town) and @street is some(street) and every choice in @choices {
      choice is :point(corner) and map.has_junction(town, street, other, corner)
    }
    :answered(place) =>
      @town is some(town) and @street is some(street) and map.has(Address { town, street, place })
  }
}

spec fn names_are_from(
  map: Roads,
  subject: Subject,
  names: Speller,
  town: Text?,
  street: Text?,
) -> Bool {
  is_open = match subject {
    :town => town is none
    :street => street is none
    :other_street => town is not none and street is not none
  }

  is_open and every name in names.matches {
    any address: Address {
      map.has(address)
        and agrees(address, town, street)
        and label_for(subject, address) == name.label
    }
  }
}

spec fn has_any_junction(map: Roads, town: Text, street: Text) -> Bool {
  any other: Text {
    any corner: Corner { map.has_junction(town, street, other, corner) }
  }
}

spec fn houses_are_from(map: Roads, number: NumberSpeller, town: Text, street: Text) -> Bool {
  map.has_road(town, street) and every house: House {
    if number.has_left(house) { map.has(Address { town, street, place: :house(house) }) }
  }
}

// Whether every name that's left could still be spelled from any of its words.
pub spec fn Step.is_unspelled(self) -> Bool {
  if @question is :name(_, names) {
    speller.is_only_way(names.matches, [], names.typed)
  } else {
    true
  }
}

pub spec fn Step.asks_for(self, subject: Subject) -> Bool {
  @question is :name(asked, _) and asked == subject
}

// Whether this name has been chosen or taken.
pub spec fn Step.has_answer(self, subject: Subject) -> Bool {
  match subject {
    :town => @town is not none
    :street => @street is not none
    :other_street => @question is :point(_) | :answered(_)
  }
}

spec fn Step.keeps_answers(self, before: Step) -> Bool {
  every subject: Subject {
    if before.has_answer(subject) { @has_answer(subject) }
  }
}

// No number is the last choice on the first screen of the house question, and is on no other.
pub spec fn Step.has_no_number_in_place(self, before: Step) -> Bool {
  every at, choice in @choices {
    (choice is :no_number)
      == (@question is :number(_) and before.question is not :number(_) and at == @choices.size - 1)
  }
}

// Whether this is `before`, or that was a list of one and this is the start of a later question,
// with just the same addresses left.
spec fn Step.is_forced_from(self, before: Step, map: Roads) -> Bool {
  identical(self, before)
    or (before.choices.size == 1
      and @questions_left() < before.questions_left()
      and @is_unspelled()
      and @has_no_number_in_place(before)
      and @keeps_answers(before)
      and (if before.question is :name(subject, _) {
        @has_answer(subject)
      } else {
        @question is :answered(_)
      })
      and every address: Address {
        if map.has(address) { @is_open_to(address) == before.is_open_to(address) }
      })
}

// How many of the town and the street are still to be chosen.
pub spec fn Step.names_left(self) -> Int { Int(@town is none) + Int(@street is none) }

// After a town or a street comes the other of the two, or else the first question about the place.
pub spec fn Step.follows_a_name(self) -> Bool {
  @question is :name(:town | :street, _) | :number(_) | :kind_of_place
}

pub spec fn Step.is_nearer_than(self, before: Step) -> Bool {
  (@questions_left(), @keys_left(), @buttons_left())
    < (before.questions_left(), before.keys_left(), before.buttons_left())
}

// The questions of the longest journey, counted back from its result.
type Stage =
  | answered
  | point
  | other_street
  | kind_of_place
  | number
  | second_name
  | first_name
  | order

spec fn Step.stage(self) -> Stage {
  match @question {
    :order => :order
    :name(:town | :street, _) => if @names_left() == 2 { :first_name } else { :second_name }
    :number(_) => :number
    :kind_of_place => :kind_of_place
    :name(:other_street, _) => :other_street
    :point(_) => :point
    :answered(_) => :answered
  }
}

// How far a step is from a result: in questions, then in letters or digits, and then in whether
// there's still List or OK to press.
pub spec fn Step.questions_left(self) -> Int { Int(@stage()) }

pub spec fn Step.keys_left(self) -> Int {
  match @question {
    :name(_, names) => names.letters_left()
    :number(number) => 999_999_999 - (number.typed else -1)
    :order | :kind_of_place | :point(_) | :answered(_) => 0
  }
}

pub spec fn Step.buttons_left(self) -> Int {
  if @choices.has(:list_names) or @choices.has(:exact_number) { 1 } else { 0 }
}
