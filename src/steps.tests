import unicode
import ./dial
import ./helpers {
  map_of, map_with_points, position_of, sample_map, short_cuts, six_junctions, word_for, york,
  york_rows,
}
import ./ranges { Side }

fn Step.offered(self) -> Text { @choices.map(choice => word_for(choice)).join(",") }

fn step_after(map: Atlas, words: [Str]) -> Step {
  var step = Step.first()
  for word in words {
    step = step.after_choice_and_forced(position_of(step, word), map)
  }

  step
}

test "an address can be entered by town or by street first" {
  by_town = ["town", "A", "B", "Ashby", "K"]
  by_street = ["street", "K", "Kings Avenue"]
  step = step_after(sample_map(), each(by_town, by_street))
  expect step.town == "Ashby" and step.street == "Kings Avenue" and step.question is :number(_)
}

test "the first name limits the second" {
  expect step_after(sample_map(), ["town", "I"]).offered() == "Fore Street,Wharf Road"
  expect step_after(sample_map(), ["street", "M", "I", "Mill Lane"]).offered()
    == "Ashby,Great Ashby"
}

test "a town or a street is offered once, whatever its case or its apostrophe" {
  map = map_of([
    "York,High Street,S1,left,1,3",
    "YORK,HIGH STREET,S1,right,2,4",
    "york,St John's Way,S2,left,1,1",
    "York,St John’s Way,S2,right,2,2",
  ])
  expect step_after(map, ["town"]).town == "York"
  expect step_after(map, ["town"]).offered() == "High Street,St John's Way"
  expect step_after(map, ["town", "High Street"]).offered()
    == "1 S1 left,2 S1 right,3 S1 left,4 S1 right,no number"

  last = step_after(map, ["town", "High Street", "4 S1 right"])
  expect last.town == "York" and last.street == "High Street"
  expect last.question is :answered(:house(House { position: 750, .. }))
}

test "ß is ss, but an accent or an apostrophe makes another name" {
  map = map_of([
    "Münster,Große Straße,S1,left,1,1",
    "MÜNSTER,GROSSE STRASSE,S1,right,2,2",
    "Munster,Johns Way,S2,left,1,1",
    "Munster,John's Way,S3,left,1,1",
  ])
  expect step_after(map, ["town"]).offered() == "Munster,Münster"
  expect step_after(map, ["town", "Münster"]).street == "Große Straße"
  expect step_after(map, ["town", "Münster"]).offered() == "1 S1 left,2 S1 right,no number"
  expect step_after(map, ["town", "Munster"]).offered() == "John's Way,Johns Way"
}

test "five names are listed, and six are spelled" {
  rows = ["A", "B", "C", "D", "E", "1"].map(town => "{town},High Street,s,left,1,9")
  expect step_after(map_of(rows[..5]), ["town"]).offered() == "A,B,C,D,E"
  expect step_after(map_of(rows), ["town"]).offered() == "A,B,C,D,E,1,list"
}

test "five houses are listed, and six are spelled" {
  words = ["town"]
  expect step_after(map_of(["T,S,s,left,8,2", "T,S,s,right,5,5"]), words).offered()
    == "2 s left,4 s left,5 s right,6 s left,8 s left,no number"
  expect step_after(map_of(["T,S,s,left,2,12"]), words).offered() == "1,2,4,6,8,no number"
}

test "names that end in the same word are listed, however many there are" {
  map = map_of(["A", "B", "C", "D", "E", "F"].map(letter => "T,{letter} Street,s,left,1,9"))
  expect step_after(map, ["street", "S"]).offered()
    == "A Street,B Street,C Street,D Street,E Street,F Street"
}

test "a name that many others begin with can be taken from the list" {
  map = map_of(["A", "B", "C", "D", "E", ""].map(letter => "York {letter},S,s,left,1,9"))
  expect step_after(map, ["town", "Y"]).offered() == " ,list"
  expect step_after(map, ["town", "Y", "list", "York"]).town == "York"
}

test "a number that many others begin with can be taken as it stands" {
  map = map_of(["T,S,s,left,1,199"])
  expect step_after(map, ["town", "1", "ok"]).question
    is :answered(:house(House { number: 1, position: 5, .. }))
  expect step_after(map, ["town", "1", "0"]).offered().starts_with("101 s left,")
}

test "the driver chooses between two segments that hold the number" {
  map = map_of(["T,S,north,left,1,99", "T,S,south,right,1,9"])
  expect step_after(map, ["town", "1", "ok"]).offered() == "1 north left,1 south right"
}

fn Step.houses(self) -> List<(Int, Text, Side, Int)> {
  @choices.filter(choice => choice is not :no_number).map(choice => {
    :house(house) = choice else panic("it isn't a list of houses")
    (house.number, house.segment, house.side, house.position)
  })
}

test "houses with one number are listed by segment and then by side, also after OK" {
  rows: List<Text> = ["T,S,S9,right,1,3", "T,S,S10,left,3,1", "T,S,S9,left,3,3"]
  houses = step_after(map_of(rows), ["town"]).houses()
  expect houses == [
    (1, "S10", :left, 750),
    (1, "S9", :right, 250),
    (3, "S10", :left, 250),
    (3, "S9", :left, 500),
    (3, "S9", :right, 750),
  ]

  longer = map_of(rows + ["T,S,S11,left,31,39"])
  expect step_after(longer, ["town", "3", "ok"]).houses() == houses[2..]
}

test "segments are compared by their characters' codes" {
  segments: List<Text> = ["B", "Z", "a", "é", "\u{ff21}", "\u{10400}"]
  map = map_of(segments.reversed().map(segment => "T,S,{segment},left,1,1"))
  expect step_after(map, ["town"]).houses().map(house => house.1) == segments
}

test "rows that hold no house in common are loaded, and so is one that's repeated" {
  (rest, count) = each(
    ("S1,left,11,15", 8),
    ("S1,left,2,8", 9),
    ("S1,right,9,15", 9),
    ("S2,left,9,15", 9),
    ("S1,left,1,9", 5),
  )
  map = map_of(["York,High Street,S1,left,1,9", "York,HIGH STREET,{rest}"])
  step = step_after(map, ["town"])
  expect step.question is :number(number) and number.count() == count
  expect count > 5
    or step.offered() == "1 S1 left,3 S1 left,5 S1 left,7 S1 left,9 S1 left,no number"
}

test "the dial has all of A to Z only if the map uses one of them" {
  (street, latin) = each(("Я", ""), ("Q", "ABCDEFGHIJKLMNOPQRSTUVWXYZ"))
  map = map_of(["Б", "В", "Г", "Д", "Ж", "1 Я"].map(town => "{town},{street},s,left,1,9"))
  face = dial.face_for(step_after(map, ["town"]), map)
  expect face.map(choice => word_for(choice)).join("") == "{latin}БВГДЖЯ1 "
}

fn map_of_towns(towns: [Text]) -> Atlas { map_of(towns.map(town => "{town},{town},s,left,1,9")) }

test "Ukrainian, Serbian, Kazakh and Persian names are listed alphabetically" (shuffle: [u8; 5]) {
  expected = each(
    "Бровари,Ізюм,Київ",
    "Београд,Јагодина,Љиг,Ниш,Чачак",
    "Ақтау,Алматы,Қарағанды,Өскемен,Шымкент",
    "اراک,پاوه,تهران,چابهار,یزد",
  )
  towns = expected.split(',').list()
  order = List.filled_by(towns.size, at => at).sorted_by(at => shuffle[at])
  expect step_after(map_of_towns(order.map(at => Text(towns[at]))), ["town"]).offered() == expected
}

test "Ё is listed as Е, and Й comes between И and К" {
  map = map_of_towns(["Казань", "Йошкар-Ола", "Ёлкино", "Иваново", "Елец"])
  expect step_after(map, ["town"]).offered() == "Елец,Ёлкино,Иваново,Йошкар-Ола,Казань"
}

// Every letter that's dialed as itself, from Latin to Arabic and a little beyond, by character
// codes. Second forms of a letter are left out, since ϴ and Θ would be one name.
fn dialed_letters() -> List<Char> {
  List
    .filled_by(0x800, code => Char.of(u32(code)) else panic("that's a character"))
    .filter(char => unicode.is_letter(char) and Name.from_label("{char}")?.letters == [char])
    .filter(char => unicode.upper(unicode.name_key("{char}")) == "{char}")
}

const cyrillic = "АӘБВГҒДЂЕЄЖЗЅИІЈКҚЛЉМНҢЊОӨПРСТЋУҰҮФХҺЦЧЏШЩЪЫЬЭЮЯ"

// Peh, tcheh, jeh and gaf, each with the letter that it follows.
const persian = [
  ('\u{67e}', '\u{628}'),
  ('\u{686}', '\u{62c}'),
  ('\u{698}', '\u{632}'),
  ('\u{6af}', '\u{643}'),
]

fn check_alphabetical(letters: [Char]) {
  expect letters.filter(letter => cyrillic.char_list().has(letter)) == cyrillic.char_list()
  for (letter, before) in persian {
    expect letters.find(before) is some(at) and letters[at + 1] == letter
  }

  // The rest keep their order, among themselves and beside А to Я.
  moved = "ӘҒЂЄЅІЈҚЉҢЊӨЋҰҮҺЏ".char_list() + persian.map(pair => pair.0)
  expect letters.filter(letter => not moved.has(letter)).is_sorted()
  expect letters.filter(letter => letter is 'И' | 'І' | 'Ј' | 'Й' | 'К') == "ИІЈЙК".char_list()
}

test "the dial, the names beside it and the lists have every letter in one alphabetical order" {
  (field, start) = (each("town", "street"), each("", "Ж"))
  map = map_of_towns(dialed_letters().reversed().map(letter => "{start}{letter}"))
  step = step_after(map, [field])
  letters = step.choices.filter_map(choice => if choice is :letter(letter) { letter } else { none })
  expect letters.sorted() == dialed_letters()
  check_alphabetical(letters)
  expect dial.face_for(step, map) == letters.map(letter => Choice.letter(letter))

  labels = letters.map(letter => "{start}{letter}")
  expect step.question is :name(_, names) and names.matches.map(name => name.label) == labels
  expect step_after(map, [field, "list"]).offered() == labels.join(",")
}

test "one town's streets, and the streets that meet another, are in alphabetical order" {
  streets = dialed_letters().map(letter => "T,{letter},{letter},,,,P,{letter}")
  map = map_with_points(streets + ["T,1,s,,,,P,Q", "U,1,t,,,,,"])
  listed = step_after(map, each("town T list", "town T 1 junction list").words().list()).offered()
  check_alphabetical(listed.char_list().filter(char => unicode.is_letter(char)))
}

test "in a list a space still comes before a digit, and that before a letter" {
  map = map_of_towns(["БІ", "БА", "Б1", "Б Я", "Б"])
  expect step_after(map, ["town"]).offered() == "Б,Б Я,Б1,БА,БІ"
}

test "digits follow letters on the dial, in any script" {
  map = map_of(["A", "B", "C", "D", "\u{be9}", "\u{d85}"].map(town => "{town},S,s,left,1,9"))
  expect step_after(map, ["town"]).offered() == "A,B,C,D,\u{d85},\u{be9},list"
}

test "a step knows which letters were chosen, and which were filled in" {
  step = step_after(sample_map(), ["town", "A", "F"])
  expect step.typed() == "ASHFORD".char_list() and step.chosen_at == [0, 3]
}

test "No number comes last on the first screen of the house question, and then is gone" {
  words: List<Str> = ["town", "York", "High Street"]
  expect step_after(york(), words).offered() == "1,2,3,4,5,6,7,8,9,no number"
  expect step_after(york(), words + ["1"]).offered() == "0,1,3,5,7,9,ok"

  park_row: List<Str> = ["town", "York", "Park Row"]
  expect step_after(york(), park_row).offered() == "1 S8 left,no number"
  expect step_after(york(), park_row + ["no number"]).question == :answered(:middle("S8"))
}

test "No number doesn't stop digits being filled in, and comes after OK" {
  step = step_after(map_of(["York,1st Avenue,S1,left,101,127"]), ["town"])
  expect step.typed() == ['1'] and step.offered() == "0,1,2,no number"

  map = map_of(["T,S,a,left,11,19", "T,S,b,left,1,1", "T,S,c,left,1,1"])
  expect step_after(map, ["town"]).offered() == "1,3,5,7,9,ok,no number"
  expect step_after(map, ["town", "ok"]).offered() == "1 b left,1 c left"
}

test "the middle is the middle segment of the chain or else of the rows, or the earlier of two" {
  without_s3 = york_rows.filter(row => not row.contains("S3"))
  (rows, segment) = each(
    (york_rows, "S2"),
    (without_s3, "S1"),
    ([york_rows[3]] + without_s3, "S2"),
    ([york_rows[3].replace("C,D", ",")] + without_s3, "S1"),
  )
  step = step_after(map_with_points(rows), ["town", "York", "High Street", "no number", "middle"])
  expect step.question == :answered(:middle(segment))
}

test "Junction lists the streets that meet this one, and then the points if there are several" {
  words: List<Str> = ["town", "York", "High Street", "no number"]
  expect step_after(york(), words).offered() == "middle,junction"
  expect step_after(york(), words + ["junction"]).offered() == "Ferry Road,Mill Lane,The Crescent"
  expect step_after(york(), words + ["junction", "The Crescent"]).offered() == "S1 0,S2 1000"
  expect step_after(york(), ["street", "The Crescent", "junction"]).offered() == "S5 0,S5 1000"
}

test "if a street meets just one other, at one point, Junction gives the result" {
  (town, street, corner) = each(
    ("York", "Mill Lane", Corner { point: "B", segment: "S4", position: 0 }),
    ("Acomb", "Ferry Road", Corner { point: "D", segment: "S7", position: 1000 }),
  )
  words: List<Str> = ["town", town, street, "no number", "junction"]
  expect step_after(york(), words).question == :answered(:junction("High Street", corner))
}

test "the other street is spelled as any name is" {
  words: List<Str> = ["town", "H", "junction"]
  expect step_after(six_junctions(), words).offered() == "A,B,G,L,M,O,P,R,list"
  expect step_after(six_junctions(), words + ["M"]).offered() == "Mill Lane,Old Mill Road"
}

test "a map may have nothing but a street with no houses" {
  map = map_with_points(["York,The Crescent,S5,,,,C,A"])
  expect step_after(map, ["town"]).question == :answered(:middle("S5"))
}

test "once the only town is taken, whatever has several choices is still asked" {
  expect step_after(short_cuts(), ["street", "Mill Lane"]).offered()
    == "1 S3 left,3 S3 left,no number"
  expect step_after(short_cuts(), ["street", "The Crescent"]).offered() == "middle,junction"
  expect step_after(short_cuts(), ["street", "The Crescent", "junction"]).offered()
    == "S4 0,S4 1000"
}

test "the other street is taken once a letter leaves no other" {
  expect step_after(six_junctions(), ["town", "H", "junction", "B"]).question
    == :answered(:junction("Bell Lane", Corner { point: "P2", segment: "H1", position: 1000 }))
}
