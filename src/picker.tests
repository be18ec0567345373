import ./ranges { House }
import ./helpers { map_of, sample_map, short_cuts, six_junctions, turns_to, word_for, york }

fn Picker.word(self) -> Text? { @highlighted().map(choice => word_for(choice)) }

fn Picker.words(self) -> List<Text> { @screen.step.choices.map(choice => word_for(choice)) }

// Turns clockwise to each of these choices, and presses.
fn Picker.choose(edit self, words: [Str]) {
  for word in words {
    for _ in 0..turns_to(@screen, word) { @turn(:clockwise) }
    expect @word() == word
    @press()
  }
}

test "the dial skips impossible letters, and goes round both ways" {
  var picker = Picker.new(sample_map())
  picker.choose(["town", "A"])
  expect picker.word() == "B"
  picker.turn(:clockwise)
  expect picker.word() == "F"
  picker.turn(:counterclockwise)
  picker.turn(:counterclockwise)
  expect picker.word() == "list"
  picker.turn(:clockwise)
  expect picker.word() == "B"
}

test "back undoes one choice with its filled-in letters, and points at that choice" {
  var picker = Picker.new(sample_map())
  picker.choose(["town", "A", "F"])
  expect picker.screen.step.typed() == "ASHFORD".char_list()
  picker.back()
  expect picker.screen.step.typed() == "ASH".char_list() and picker.word() == "F"
  picker.back()
  expect picker.screen.step.typed() == [] and picker.word() == "A"
}

test "back returns from the result, and from one question to the one before" {
  var picker = Picker.new(sample_map())
  picker.choose(["town", "U", "3"])
  picker.press()
  expect picker.is_done()
  for _ in 0..3 { picker.back() }
  expect picker.screen.step.town is none and picker.word() == "U"
}

test "back stays on the first screen" {
  var picker = Picker.new(sample_map())
  picker.turn(:clockwise)
  picker.back()
  expect picker.word() == "street"
}

test "movements that were undone still count" {
  var picker = Picker.new(sample_map())
  picker.choose(["town", "A", "T"])
  picker.back()
  expect picker.movements == Movements { turns: 2, presses: 3, backs: 1 }
}

test "the dial does nothing once there's a result" {
  var picker = Picker.new(sample_map())
  picker.choose(["town", "U", "3"])
  picker.press()
  before = picker
  picker.turn(:clockwise)
  picker.press()
  expect picker.movements == before.movements and picker.history.size == before.history.size
}

test "a street with no houses goes straight to the list, and one back leaves it" {
  var picker = Picker.new(york())
  picker.choose(["street", "The Crescent"])
  expect picker.screen.step.choices == [:middle, :junction]
  picker.back()
  expect picker.word() == "The Crescent"
  picker.choose(["The Crescent", "middle"])
  expect picker.screen.step.question == :answered(:middle("S5"))
}

test "back undoes each press on the way to a junction" {
  var picker = Picker.new(york())
  picker.choose(["town", "York", "High Street", "no number", "junction", "The Crescent", "S2 1000"])
  expect picker.is_done() and picker.movements == Movements { turns: 14, presses: 7 }
  for word in ["S2 1000", "The Crescent", "junction", "no number"] {
    picker.back()
    expect picker.word() == word
  }

  expect picker.screen.step.choices[0] == :digit(1)
}

test "one back undoes a letter of the other street, and those filled in after it" {
  var picker = Picker.new(six_junctions())
  picker.choose(["town", "H", "junction", "M"])
  expect picker.screen.step.typed() == "MILL ".char_list()
  picker.back()
  expect picker.screen.step.typed() == [] and picker.word() == "M"
}

test "a map of one street still asks where to start, and then goes straight to the houses" {
  var picker = Picker.new(map_of(["York,High Street,S1,left,1,3"]))
  expect picker.words() == ["town", "street"]
  picker.press()
  expect picker.screen.step.town == "York" and picker.screen.step.street == "High Street"
  expect picker.words() == ["1 S1 left", "3 S1 left", "no number"]
  picker.press()
  expect picker.screen.step.question is :answered(:house(House { number: 1, position: 250, .. }))
  expect picker.movements == Movements { presses: 2 }
}

test "a street's only house isn't taken, since No number is beside it" {
  var picker = Picker.new(map_of(["York,High Street,S1,left,7,7"]))
  picker.choose([each("town", "street")])
  expect picker.words() == ["7 S1 left", "no number"]
}

test "the last town is taken, but one that's spelled in full isn't while another is left" {
  towns = ["Acomb", "Bath", "Derby", "Ely", "York", "York Heath"]
  var picker = Picker.new(map_of(towns.map(town => "{town},High Street,{town},left,1,3")))
  picker.choose(["town", "B"])
  expect picker.screen.step.town == "Bath" and picker.screen.step.street == "High Street"
  expect picker.words() == ["1 Bath left", "3 Bath left", "no number"]
  expect picker.movements == Movements { turns: 1, presses: 2 }

  picker.back()
  picker.choose(["Y"])
  expect picker.screen.step.typed() == "YORK".char_list()
  expect picker.words() == ["York", "York Heath"]
}

test "one back undoes a choice and all that was taken after it" {
  (map, earlier, last): (Atlas, List<Str>, Str) = each(
    (sample_map(), ["town", "A", "B", "Ashby"], "A"),
    (sample_map(), ["town", "A", "B", "Ashby", "A"], "2"),
    (short_cuts(), ["street"], "The Green"),
    (short_cuts(), ["street", "Mill Lane", "no number"], "junction"),
    (map_of(["York,The Green,S1,,,"]), [], "street"),
  )
  var picker = Picker.new(map)
  picker.choose(earlier)
  before = picker.screen.step
  picker.choose([last])
  picker.back()
  expect picker.screen.step == before and picker.word() == last
  expect picker.movements.presses == earlier.size + 1 and picker.movements.backs == 1
}
