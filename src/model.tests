// Takes every path through the picker on generated maps, and compares each step with a slow model.
// The model spells out every address as text, and calls nothing of the program's.
import ./atlas { Field }
import ./helpers { map_of, word_for }
import ./steps { Step }

// A few words that begin alike, so that names overlap, repeat a word and begin with one another.
type Word = a | ab | abba | b | bab
type Label { first: Word, second: Word? }
type HouseCount = Int where 1 <= it <= 12
type Row { town: Label, street: Label, lowest: u8, houses: HouseCount, counts_down: Bool }

// `place` is the house as a list shows it: its number, segment and side.
type Address { town: Text, street: Text, number: Text, place: Text }

fn Label.text(self) -> Text {
  (if @second is some(word) { "{@first.name} {word.name}" } else { @first.name }).upper_ascii()
}

fn csv_row(index: Int, row: Row) -> Text {
  highest = Int(row.lowest) + 2 * (row.houses - 1)
  ends = if row.counts_down { "{highest},{row.lowest}" } else { "{row.lowest},{highest}" }
  "{row.town.text()},{row.street.text()},s{index},{side_of(index)},{ends}"
}

fn side_of(index: Int) -> Str {
  if index % 2 == 0 { "left" } else { "right" }
}

fn every_address(rows: [Row]) -> List<Address> {
  var addresses = List<Address>()
  for index, row in rows {
    for house in 0..row.houses {
      number = "{Int(row.lowest) + 2 * house}"
      place = "{number} s{index} {side_of(index)}"
      addresses.push(Address { town: row.town.text(), street: row.street.text(), number, place })
    }
  }

  addresses
}

// Something that could answer the question, and each way to spell it.
type Answer { word: Text, spellings: List<Text> }

fn answers(step: Step, addresses: [Address]) -> List<Answer> {
  var found = List<Answer>()
  for address in addresses {
    if step.town is some(town) and town != address.town { continue }
    if step.street is some(street) and street != address.street { continue }
    if step.question is :name(field, _) {
      label = if field is :town { address.town } else { address.street }
      words = label.split(' ').list()
      spellings = List.filled_by(words.size, first => words[first..].join(" "))
      found.push_unique(Answer { word: label, spellings })
    } else {
      found.push(Answer { word: address.place, spellings: [address.number] })
    }
  }

  found
}

// What can follow `typed`. An empty text stands for stopping here.
fn ways_on(left: [Answer], typed: Str) -> Set<Text> {
  var ways = Set<Text>()
  for answer in left {
    for spelling in answer.spellings {
      if spelling.strip_prefix(typed) is some(rest) { ways.add(rest.first_bytes(1)) }
    }
  }

  ways
}

// Checks a step that the driver reached by spelling `chosen`, and returns what's typed there.
fn check_spelling(step: Step, chosen: Str, addresses: [Address]) -> Text {
  left = answers(step, addresses)
    .filter(answer => answer.spellings.any(spelling => spelling.starts_with(chosen)))
  var typed = "{chosen}"
  while ways_on(left, typed).keys() is [only] and only != "" { typed.add(only) }
  expect step.typed() == typed.char_list() and not left.is_empty()

  ways = ways_on(left, typed)
  var expected = ways.keys().filter(way => way != "")
  if left.size <= 5 or expected.is_empty() {
    expected = left.map(answer => answer.word)
  } else if step.question is :name(_, _) {
    expected.push("list")
  } else if ways.has("") {
    expected.push("ok")
  }

  expect step.choices.map(choice => word_for(choice)).sorted() == expected.sorted()
  typed
}

// `asked` has the towns and streets whose next question has been walked already.
type Walk {
  map: atlas.Atlas,
  addresses: List<Address>,
  asked: Set<(Text?, Text?)> = Set(),
  reached: Set<(Text, Text, Text)> = Set(),
}

fn Walk.start_question(edit self, step: Step) {
  if @asked.has((step.town, step.street)) { return }
  @asked.add((step.town, step.street))
  @take_every_choice(step, check_spelling(step, "", @addresses))
}

fn Walk.take_every_choice(edit self, step: Step, typed: Str) {
  expect not step.choices.is_empty()
  for position, choice in step.choices {
    next = step.after(position, @map)
    if next.question is :answered(house) {
      expect choice == :house(house) or (choice is :exact_number and typed == "{house.number}")
      (some(town), some(street)) = (next.town, next.street) else panic("a name is missing")
      @reached.add((town, street, word_for(:house(house))))
    } else if choice is :name(_) {
      expect [next.town, next.street].has(word_for(choice))
      @start_question(next)
    } else if choice is :letter(_) | :digit(_) {
      @take_every_choice(next, check_spelling(next, typed + word_for(choice), @addresses))
    } else {
      @take_every_choice(next, typed)
    }
  }
}

fn check_every_path(rows: [Row]) {
  map = map_of(List.filled_by(rows.size, index => csv_row(index, rows[index])))
  addresses = every_address(rows)
  for position, _ in Field.all {
    var walk = Walk { map, addresses }
    walk.start_question(Step.first().after(position, map))
    expect walk.reached == Set.of(addresses.map(it => (it.town, it.street, it.place)))
  }
}

test "the paths lead to every address, and to nothing else" (first: Row, others: List<Row>) {
  check_every_path([first] + others)
}

// Generated rows seldom share a town or a street, so these do.
test "so they do with many streets in one town, or many ranges on one street" (rows: [Row; 9]) {
  check_every_path(rows.map(row => Row { ..row, town: rows[0].town }))
  check_every_path(rows.map(row => Row { ..row, street: rows[0].street }))
  check_every_path(rows.map(row => Row { ..row, town: rows[0].town, street: rows[0].street }))
}
