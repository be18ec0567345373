// Works the dial and the back button on generated maps, and compares each screen with a slow model.
// The model spells out every address as text, and calls nothing of the program's.
import ./dial
import ./helpers { map_with_points }
import ./picker { Direction, Movements, Picker }
import ./steps { Choice, Question }
import ./places

// Words that begin alike or are dialed alike, so that names overlap, repeat a word, begin with one
// another and share a spelling. `after_apostrophe` is the part that counts as a word of its own.
// Those with one `identity` are the same word, written in different ways.
table Word | text: Str | identity: Str | letters: Str | after_apostrophe: Str {
  a        | "A"       | "a"           | "A"          | ""
  small_a  | "a"       | "a"           | "A"          | ""
  ab       | "Ab"      | "ab"          | "AB"         | ""
  abba     | "ABBA"    | "abba"        | "ABBA"       | ""
  b        | "b"       | "b"           | "B"          | ""
  bab      | "Bab"     | "bab"         | "BAB"        | ""
  accented | "Àb"      | "àb"          | "AB"         | ""
  swapped  | "àB"      | "àb"          | "AB"         | ""
  owner    | "A's"     | "a's"         | "AS"         | ""
  curly    | "A’S"     | "a's"         | "AS"         | ""
  initial  | "A'b"     | "a'b"         | "AB"         | "B"
  elided   | "B’ába"   | "b'ába"       | "BABA"       | "ABA"
  sharp_s  | "Aß"      | "ass"         | "ASS"        | ""
  double_s | "ASS"     | "ass"         | "ASS"        | ""
  one      | "1"       | "1"           | "1"          | ""
  a1       | "A1"      | "a1"          | "A1"         | ""
  cyrillic | "Бя"      | "бя"          | "БЯ"         | ""
  dotted_i | "Бі"      | "бі"          | "БІ"         | ""
  yi       | "Їб"      | "їб"          | "ІБ"         | ""
}

const alphabet = "ABSБІЯ"

table Gap | text: Str {
  space   | " "
  hyphen  | "-"
  period  | ". "
}

// A range begins a little above one of these, so that its numbers often grow by a digit.
table Base  | number: Int {
  zero      | 0
  thousand  | 990
  million   | 999_990
  last_ones | 999_999_722
}

type Label { first: Word, second: (Gap, Word)?, third: (Gap, Word)? }
type HouseCount = Int where 0 <= it <= 12
type Point = Int where 0 <= it < 6

type Row {
  town: Label,
  street: Label,
  base: Base,
  above: u8,
  houses: HouseCount,
  goes_down: Bool,
  points: (Point, Point)? = none,
}

// Something that could answer a question, and each way to spell it. The first is the whole of it.
type Answer { offer: Offer, spellings: List<Text> }

// `place` is the house's segment, side and position.
type House { number: Int, place: Text }
type Goal = house(House) | middle(place: Text) | junction(other: Answer, point: Text, place: Text)
type Address { town: Answer, street: Answer, goal: Goal }

type Offer =
  | start_with(Asking)
  | key(Char)
  | list
  | ok
  | name(Text)
  | house(House)
  | no_number
  | middle
  | junction
  | point(Text, place: Text)

fn Label.answer(self) -> Answer {
  var text = "{@first.text}", words = [@first] + List<Word>()
  for (gap, word) in [@second, @third].filter_map(part => part) {
    text.add(gap.text + word.text)
    words.push(word)
  }

  var spellings = List<Text>()
  for at, word in words {
    rest = words[at + 1..].map(later => " {later.letters}").join("")
    spellings.push(word.letters + rest)
    if word.after_apostrophe != "" { spellings.push(word.after_apostrophe + rest) }
  }

  Answer { offer: :name(text), spellings }
}

fn Label.identity(self) -> Text {
  later = [@second, @third].filter_map(part => part)
  @first.identity + later.map(((gap, word)) => gap.text + word.identity).join("")
}

// The name that this label stands for, as it's first written in its column.
fn Label.answer_in(self, column: [Label]) -> Answer {
  first = column.first_where(label => label.identity() == @identity()) else panic("it's in there")
  first.answer()
}

fn Answer.label(self) -> Str {
  if @offer is :name(label) { label } else { panic("a house has no label") }
}

// From the segment's start to its end.
fn Row.numbers(self) -> List<Int> {
  rising = List.filled_by(@houses, house => @base.number + Int(@above) + 2 * house)
  if @goes_down { rising.reversed() } else { rising }
}

// A row that has points gives those of its segment, so that the map isn't refused.
fn csv_row(index: Int, rows: [Row]) -> Text {
  row = rows[index]
  points: Text = match (row.points, points_of(index, rows)) {
    (some(_), some((start, end))) => "p{start},p{end}"
    else => ","
  }

  ends: Text = if row.houses == 0 {
    ","
  } else {
    "{row.numbers()[0]},{row.numbers()[row.houses - 1]}"
  }

  "{row.town.answer().label()},{row.street.answer().label()},{segment_of(index)},{side_of(index)},{ends},{points}"
}

// Two rows share each segment. Neither the segments nor the sides come in the order of a list.
fn segment_of(index: Int) -> Text { "s{8 + index / 2}" }

fn points_of(index: Int, rows: [Row]) -> (Point, Point)? {
  rows[index - index % 2..].first_items(2).filter_map(row => row.points).first()
}

fn side_of(index: Int) -> Str {
  if index % 2 == 0 { "right" } else { "left" }
}

fn every_address(rows: [Row]) -> List<Address> {
  var addresses = List<Address>()
  (towns, streets) = (rows.map(row => row.town), rows.map(row => row.street))
  for index, row in rows {
    (town, street) = (row.town.answer_in(towns), row.street.answer_in(streets))
    for plot, number in row.numbers() {
      position = 1000 * (2 * plot + 1) / (2 * row.houses)
      house = House { number, place: "{segment_of(index)} {side_of(index)} {position}" }
      addresses.push(Address { town, street, goal: :house(house) })
    }

    var segments = List<Segment>()
    for at, other in rows {
      if other.is_on_road_of(row) {
        segments.push_unique(Segment { label: segment_of(at), points: points_of(at, rows) })
      }
    }

    addresses.push_unique(Address { town, street, goal: :middle("{middle_of(segments)} none 500") })

    for goal in junctions_of(row, rows) { addresses.push_unique(Address { town, street, goal }) }
  }

  addresses
}

type Segment { label: Text, points: (Point, Point)? }

// `segments` is in the order of the rows.
fn middle_of(segments: [Segment]) -> Text {
  chains = [0, 1, 2, 3, 4, 5].filter_map(start => chain_from([start], segments))
  var left = chains.first() else copy segments
  while left.size > 2 { left = copy left[1..left.size - 1] }
  segments.filter(segment => left.has(segment))[0].label
}

// Tries every way to go on along all of the segments, without coming back to a point.
fn chain_from(passed: [Int], segments: [Segment]) -> List<Segment>? {
  if segments.is_empty() { return List<Segment>() }
  for segment in segments {
    (start, end) = try segment.points
    for (from, to) in [(start, end), (end, start)] {
      if from != passed[0] or passed.has(to) { continue }
      rest =
        chain_from([Int(to)] + passed, segments.filter(other => other != segment)) else continue
      return [segment] + rest
    }
  }

  none
}

fn Row.is_on_road_of(self, other: Row) -> Bool {
  @town.identity() == other.town.identity() and @street.identity() == other.street.identity()
}

// The junctions of this row's street in its town, by segment and then by position.
fn junctions_of(row: Row, rows: [Row]) -> List<Goal> {
  var ends = List<(Text, Int, Point)>()
  for at, other in rows {
    if other.is_on_road_of(row) and points_of(at, rows) is some((start, end)) {
      ends.extend([(segment_of(at), 0, start), (segment_of(at), 1000, end)])
    }
  }

  var goals = List<Goal>(), seen = List<Point>()
  for (segment, position, point) in ends.sorted() {
    if seen.has(point) { continue }
    seen.push(point)
    for at, other in rows {
      (start, end) = points_of(at, rows) else continue
      if [start, end].has(point) and other.street.identity() != row.street.identity() {
        name = other.street.answer_in(rows.map(it => it.street))
        goals.push(:junction(name, "p{point}", "{segment} none {position}"))
      }
    }
  }

  goals
}

// What a screen asks for. The last asks for nothing more.
type Asking =
  | order
  | town
  | street
  | number
  | kind
  | other_street
  | point(other: Text)
  | result(Arrival)

// A goal as the result gives it, with no spellings.
type Arrival = house(House) | middle(place: Text) | junction(other: Text, point: Text, place: Text)

// What the model expects on a screen.
type Page {
  asking: Asking,
  town: Text? = none,
  street: Text? = none,
  typed: Text = "",
  chosen_at: List<Size> = [],
  left: List<Answer> = [],
  offers: List<Offer> = [],
  pointer: Int = 0,
}

fn first_page() -> Page {
  Page { asking: :order, offers: [:start_with(:town), :start_with(:street)] }
}

fn ask(addresses: [Address], asking: Asking, town: Text?, street: Text?) -> Page {
  var left = List<Answer>()
  for address in addresses {
    if town is some(label) and label != address.town.label() { continue }
    if street is some(label) and label != address.street.label() { continue }
    left.push_unique(match (asking, address.goal) {
      (:town, _) => address.town
      (:street, _) => address.street
      (:number, :house(house)) => Answer { offer: :house(house), spellings: ["{house.number}"] }
      (:other_street, :junction(other, _, _)) => other
      else => continue
    })
  }

  var page = Page { asking, town, street, left }
  if asking == :number and left.is_empty() { return page.after(:no_number, addresses) }
  if asking != :number and left is [only] { return page.after(only.offer, addresses) }
  page = page.spelled("")
  if asking == :number { page.offers.push(:no_number) }
  page
}

// What can follow `typed`. None stands for stopping here.
fn ways_on(left: [Answer], typed: Str) -> List<Char?> {
  var ways = List<Char?>()
  for answer in left {
    for spelling in answer.spellings {
      if spelling.strip_prefix(typed) is some(rest) { ways.push_unique(rest.char_list().first()) }
    }
  }

  ways
}

fn Page.spelled(self, chosen: Str) -> Page {
  left = @left.filter(answer => answer.spellings.any(spelling => spelling.starts_with(chosen)))
  var typed = "{chosen}"
  while ways_on(left, typed) is [some(only)] { typed.push_char(only) }

  ways = ways_on(left, typed)
  var offers =
    "{alphabet}0123456789 ".char_list().filter(key => ways.has(key)).map(key => Offer.key(key))
  if left.size <= 5 or offers.is_empty() {
    offers = listed(left, typed)
  } else if @asking != :number {
    offers.push(:list)
  } else if ways.has(none) {
    offers.push(:ok)
  }

  Page { ..self, typed, left, offers, pointer: 0 }
}

fn listed(left: [Answer], typed: Str) -> List<Offer> {
  left.sorted_by(answer => rank_in_list(answer, typed)).map(answer => answer.offer)
}

fn rank_in_list(answer: Answer, typed: Str) -> (Int, List<Int>, Text) {
  if answer.offer is :house(house) { return (house.number, [], house.place) }
  whole = answer.spellings[0]
  group = if whole == typed { 0 } else if whole.starts_with(typed) { 1 } else { 2 }
  order = " 0123456789{alphabet}".char_list()
  (
    group,
    whole.chars.map(key => Int(order.find(key) else panic("no word has that"))),
    answer.label(),
  )
}

fn Page.after(self, offer: Offer, addresses: [Address]) -> Page {
  match offer {
    :start_with(field) => ask(addresses, field, none, none)
    :key(key) => {
      page = Page { ..self, chosen_at: @chosen_at + [@typed.char_count()] }.spelled("{@typed}{key}")
      if page.left is [only] { page.after(only.offer, addresses) } else { page }
    }
    :list => Page { ..self, offers: listed(@left, @typed), pointer: 0 }
    :ok => match @left.filter(answer => answer.spellings[0] == @typed) {
      [only] => @after(only.offer, addresses)
      several => Page { ..self, offers: listed(several, @typed), pointer: 0 }
    }
    :name(label) if @asking == :other_street => {
      goals =
        @goals(addresses).filter(goal => goal is :junction(other, _, _) and other.label() == label)
      if goals is [only] { return @arrived_at(only.arrival()) }
      Page {
        asking: :point(label),
        town: @town,
        street: @street,
        offers: goals.map(goal => goal.as_point()),
      }
    }
    :name(label) if @asking == :town => {
      ask(addresses, if @street is none { :street } else { :number }, label, @street)
    }
    :name(label) => ask(addresses, if @town is none { :town } else { :number }, @town, label)
    :house(house) => @arrived_at(:house(house))
    :no_number => {
      meets = @goals(addresses).any(goal => goal is :junction(_, _, _))
      if not meets { return @after(:middle, addresses) }
      Page { asking: :kind, town: @town, street: @street, offers: [:middle, :junction] }
    }
    :junction => ask(addresses, :other_street, @town, @street)
    :point(point, place) => {
      :point(other) = @asking else panic("no other street has been chosen")
      @arrived_at(:junction(other, point, place))
    }
    :middle => @arrived_at(@goals(addresses).filter(goal => goal is :middle(_))[0].arrival())
  }
}

// Everywhere on the street that has been chosen.
fn Page.goals(self, addresses: [Address]) -> List<Goal> {
  (some(town), some(street)) = (@town, @street) else panic("no street has been chosen")
  addresses.filter_map(it => if it.town.label() == town and it.street.label() == street {
    it.goal
  } else {
    none
  })
}

fn Page.arrived_at(self, arrival: Arrival) -> Page {
  Page { asking: :result(arrival), town: @town, street: @street }
}

fn Goal.arrival(self) -> Arrival {
  match self {
    :house(house) => :house(house)
    :middle(place) => :middle(place)
    :junction(other, point, place) => :junction(other.label(), point, place)
  }
}

fn Goal.as_point(self) -> Offer {
  :junction(_, point, place) = self else panic("only a junction has a point")
  :point(point, place)
}

fn place_of(at: places.Place) -> Text {
  "{at.segment()} {at.side()?.name else "none"} {at.position()}"
}

fn arrival_of(at: places.Place) -> Arrival {
  match at {
    :house(house) => :house(House { number: house.number, place: place_of(at) })
    :middle(_) => :middle(place_of(at))
    :junction(other, corner) => :junction(other, corner.point, place_of(at))
  }
}

fn asking_of(question: Question) -> Asking {
  match question {
    :order => :order
    :name(:town, _) => :town
    :name(:street, _) => :street
    :name(:other_street, _) => :other_street
    :number(_) => :number
    :kind_of_place => :kind
    :point(other) => :point(other)
    :answered(place) => :result(arrival_of(place))
  }
}

fn offer_of(choice: Choice) -> Offer {
  match choice {
    :start_with(:town) => :start_with(:town)
    :start_with(:street) => :start_with(:street)
    :letter(letter) => :key(letter)
    :digit(digit) => :key("{digit}".char_list()[0])
    :list_names => :list
    :exact_number => :ok
    :name(name) => :name(name.label)
    :house(house) => :house(House { number: house.number, place: place_of(:house(house)) })
    :no_number => :no_number
    :middle => :middle
    :junction => :junction
    :point(corner) => :point(corner.point, "{corner.segment} none {corner.position}")
  }
}

// The program and the model, side by side. The last of `pages` is the one on the screen.
type Drive {
  picker: Picker,
  addresses: List<Address>,
  pages: List<Page> = [first_page()],
  movements: Movements = Movements {},
}

fn Drive.new(rows: [Row]) -> Drive {
  map = map_with_points(List.filled_by(rows.size, index => csv_row(index, rows)))
  Drive { picker: Picker.new(map), addresses: every_address(rows) }
}

fn Drive.page(self) -> read Page { @pages[@pages.size - 1] }

fn Drive.compare(self) {
  step = @picker.screen.step
  page = @page()
  expect (asking_of(step.question), step.town, step.street) == (page.asking, page.town, page.street)
  expect step.typed() == page.typed.char_list() and step.chosen_at == page.chosen_at

  offers = step.choices.map(choice => offer_of(choice))
  expect offers == page.offers and offers.is_empty() == @picker.is_done() and offers.size != 1

  // A letter or a digit that's missing from the dial's face couldn't be seen.
  face = dial.face_for(step.value, @picker.map.value).map(choice => offer_of(choice))
  expect face.filter(offer => offers.has(offer)) == offers.filter(offer => offer is :key(_))
  expect @picker.screen.pointer == page.pointer and @picker.movements == @movements
}

type Move = turn(Direction) | press | back

fn Drive.make(edit self, move: Move) {
  count = @page().offers.size
  match move {
    :turn(direction) => {
      @picker.turn(direction)
      if count > 0 {
        edit page = @pages[@pages.size - 1]
        page.pointer = (page.pointer + if direction is :clockwise { 1 } else { count - 1 }) % count
        @movements.turns += 1
      }
    }
    :press => {
      if @picker.highlighted() is some(choice) {
        @pages.push(@page().after(offer_of(choice), @addresses))
        @movements.presses += 1
      }

      @picker.press()
    }
    :back => {
      @picker.back()
      if @pages.size > 1 { _ = @pages.pop() }
      @movements.backs += 1
    }
  }

  @compare()
}

// `asked` has the questions that have been walked already, each with its town and street.
type Walk {
  asked: Set<(Text?, Text?, Asking)> = Set(),
  reached: Set<(Text?, Text?, Asking)> = Set(),
}

// Takes each path that begins with a press on this screen, and comes back to it.
fn Walk.take_choice(edit self, edit drive: Drive) {
  asking = drive.page().asking
  drive.make(:press)
  now = (drive.page().town, drive.page().street, drive.page().asking)
  if drive.picker.is_done() {
    @reached.add(now)
  } else if drive.page().asking == asking or not @asked.has(now) {
    @asked.add(now)
    for _ in 0..drive.page().offers.size {
      @take_choice(edit drive)
      drive.make(:turn(:clockwise))
    }
  }

  drive.make(:back)
}

fn check_every_path(rows: [Row]) {
  var drive = Drive.new(rows)
  expected = drive.addresses.map(
    it => (
      some(Text(it.town.label())),
      some(Text(it.street.label())),
      Asking.result(it.goal.arrival()),
    )
  )
  for _ in ["by town", "by street"] {
    var walk = Walk {}
    walk.take_choice(edit drive)
    expect walk.reached == Set.of(expected)
    drive.make(:turn(:counterclockwise))
  }
}

test "the paths lead to every address, and to nothing else" (first: Row, others: List<Row>) {
  set_time_limit(120s)
  check_every_path([first] + others)
}

// Generated rows seldom share a town or a street, so these do.
fn crowded(rows: [Row]) -> List<List<Row>> {
  [
    rows.map(row => Row { ..row, town: rows[0].town }),
    rows.map(row => Row { ..row, street: rows[0].street }),
    rows.map(row => Row { ..row, town: rows[0].town, street: rows[0].street }),
  ]
}

test "the paths are right with many streets in one town, or many ranges on one street" (
  rows: [Row; 9],
) {
  for map in crowded(rows) { check_every_path(map) }
}

test "the paths are right where nine streets meet at one point, and some at others too" (
  rows: [Row; 9],
) {
  check_every_path(rows.map(row => Row {
    ..row,
    town: rows[0].town,
    houses: 0,
    points: (row.points?.0 else 0, 0),
  }))
}

// Generated rows seldom have more than five of a kind, where no letter or digit can help.
test "the paths are right with nine labels dialed alike, or nine ranges that hold one number" {
  alike = Gap.all.flat_map(gap => [Word.ab, :accented, :initial].map(word => {
    Label { first: word, second: (gap, word), third: none }
  }))

  houses: HouseCount = each(0, 1, 12)
  rows = alike.map(label => {
    Row { town: label, street: label, base: :zero, above: 1, houses, goes_down: false }
  })

  for map in crowded(rows) { check_every_path(map) }
}

test "the paths are right with every word as a town, and in the opposite order as a street" {
  labels = Word.all.map(first => Label { first, second: none, third: none })
  check_every_path(List.filled_by(labels.size, at => {
    (town, street) = (labels[at], labels[labels.size - 1 - at])
    Row { town, street, base: :zero, above: 1, houses: 2, goes_down: false }
  }))
}

// Generated points seldom make a chain of several segments, so these try them all.
test "the middle is right for any three or four segments between five points" {
  var pairs: List<(Point, Point)?> = [none]
  for low in 0..5 {
    for high in low..5 {
      pairs.push(if (low + high) % 2 == 0 { (low, high) } else { (high, low) })
    }
  }

  for a in pairs {
    for b in pairs {
      for c in pairs {
        check_middle([a, b, c])
        for d in pairs { check_middle([a, b, c, d]) }
      }
    }
  }
}

fn check_middle(points: [(Point, Point)?]) {
  segments = List.filled_by(points.size, at => Segment { label: "s{at}", points: points[at] })
  rows = segments.map(segment => match segment.points {
    some((start, end)) => "T,S,{segment.label},,,,p{start},p{end}"
    none => "T,S,{segment.label},,,,,"
  })

  expect map_with_points(rows).roads.middle("T", "S") == middle_of(segments)
}

// Each move is followed by a press now and then, so that many drives get as far as a result.
test "the dial and the back button can be worked in any order" (
  rows: [Row; 9],
  moves: [(Move, Bool); 30],
) {
  for map in crowded(rows) {
    var drive = Drive.new(map)
    for (move, is_pressed) in moves {
      drive.make(move)
      if is_pressed { drive.make(:press) }
    }
  }
}
