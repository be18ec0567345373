import ./helpers { sample_map, six_junctions, word_for, york }

fn Picker.word(self) -> Text? { @highlighted().map(choice => word_for(choice)) }

// Turns clockwise to each of these choices, and presses.
fn Picker.choose(edit self, words: [Str]) {
  for word in words {
    for _ in @screen.step.choices {
      if @word() != word { @turn(:clockwise) }
    }

    expect @word() == word
    @press()
  }
}

test "the dial skips impossible letters, and goes round both ways" {
  var picker = Picker.new(sample_map())
  picker.choose(["town", "A"])
  expect picker.word() == "B"
  picker.turn(:clockwise)
  expect picker.word() == "F"
  picker.turn(:counterclockwise)
  picker.turn(:counterclockwise)
  expect picker.word() == "list"
  picker.turn(:clockwise)
  expect picker.word() == "B"
}

test "back undoes one choice with its filled-in letters, and points at that choice" {
  var picker = Picker.new(sample_map())
  picker.choose(["town", "A", "F"])
  expect picker.screen.step.typed() == "ASHFORD".char_list()
  picker.back()
  expect picker.screen.step.typed() == "ASH".char_list() and picker.word() == "F"
  picker.back()
  expect picker.screen.step.typed() == [] and picker.word() == "A"
}

test "back returns from the result, and from one question to the one before" {
  var picker = Picker.new(sample_map())
  picker.choose(["town", "U", "3"])
  picker.press()
  expect picker.is_done()
  for _ in 0..3 { picker.back() }
  expect picker.screen.step.town is none and picker.word() == "U"
}

test "back stays on the first screen" {
  var picker = Picker.new(sample_map())
  picker.turn(:clockwise)
  picker.back()
  expect picker.word() == "street"
}

test "movements that were undone still count" {
  var picker = Picker.new(sample_map())
  picker.choose(["town", "A", "T"])
  picker.back()
  expect picker.movements == Movements { turns: 2, presses: 3, backs: 1 }
}

test "the dial does nothing once there's a result" {
  var picker = Picker.new(sample_map())
  picker.choose(["town", "U", "3"])
  picker.press()
  before = picker
  picker.turn(:clockwise)
  picker.press()
  expect picker.movements == before.movements and picker.history.size == before.history.size
}

test "a street with no houses goes straight to the list, and one back leaves it" {
  var picker = Picker.new(york())
  picker.choose(["street", "The Crescent"])
  expect picker.screen.step.choices == [:middle, :junction]
  picker.back()
  expect picker.word() == "The Crescent"
  picker.choose(["The Crescent", "middle"])
  expect picker.screen.step.question == :answered(:middle("S5"))
}

test "back undoes each press on the way to a junction" {
  var picker = Picker.new(york())
  picker.choose(["town", "York", "High Street", "no number", "junction", "The Crescent", "S2 1000"])
  expect picker.is_done() and picker.movements == Movements { turns: 14, presses: 7 }
  for word in ["S2 1000", "The Crescent", "junction", "no number"] {
    picker.back()
    expect picker.word() == word
  }

  expect picker.screen.step.choices[0] == :digit(1)
}

test "one back undoes a letter of the other street, and those filled in after it" {
  var picker = Picker.new(six_junctions())
  picker.choose(["town", "H", "junction", "M"])
  expect picker.screen.step.typed() == "MILL ".char_list()
  picker.back()
  expect picker.screen.step.typed() == [] and picker.word() == "M"
}
