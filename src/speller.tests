fn speller_after(labels: [Str], letters: Str) -> Speller {
  all = labels.map(label => Frozen.of(Name.from_label(label) else panic("that's a name")))
  var speller = Speller.new(all)
  for letter in letters.chars { speller = speller.after(letter) }
  speller
}

fn text_of(letters: [Char]) -> Text { letters.map(letter => "{letter}").join("") }
fn Speller.offered(self) -> Text { text_of(@next_letters.keys().sorted()) }
fn Speller.labels(self) -> List<Text> { @ranked().map(name => name.label) }

test "the first letter of every word is offered" {
  expect speller_after(["Old Mill Lane", "Bath Road"], "").offered() == "BLMOR"
}

test "forced letters are filled in up to the next fork" {
  speller = speller_after(["Ashby", "Ashford", "Bath"], "A")
  expect text_of(speller.typed) == "ASH" and speller.offered() == "BF"
  expect speller.labels() == ["Ashby", "Ashford"]
}

test "letters may be forced before the first choice" {
  expect text_of(speller_after(["Ashby", "Ashford"], "").typed) == "ASH"
}

test "filling stops where a name ends, even if only one letter can follow" {
  speller = speller_after(["York", "York Heath"], "Y")
  expect text_of(speller.typed) == "YORK" and speller.offered() == " "
  expect speller.after(' ').labels() == ["York Heath"]
}

test "a name that matches at two words is listed once, and offers both ways on" {
  speller = speller_after(["Bath", "Mill Mead"], "M")
  expect speller.labels() == ["Mill Mead"] and speller.offered() == "EI"
}

test "a whole name is listed first, and a later word last" {
  speller = speller_after(["Hyde Park", "Park Lane", "Park"], "P")
  expect speller.labels() == ["Park", "Park Lane", "Hyde Park"]
}
