// Returns the spelling from each word of the name to its end.
fn spellings(label: Str) -> List<Text> {
  name = Name.from_label(label) else return []
  name.word_starts.map(start => name.letters[start..].map(letter => "{letter}").join(""))
}

test "a name can be spelled from each of its words" {
  expect spellings("Old Mill Lane") == ["OLD MILL LANE", "MILL LANE", "LANE"]
  expect spellings("5th Avenue") == ["5TH AVENUE", "AVENUE"]
}

test "a run of punctuation is one space, or nothing at either end" {
  expect spellings("(St. Ives-on-Sea)") == ["ST IVES ON SEA", "IVES ON SEA", "ON SEA", "SEA"]
}

test "an apostrophe isn't dialed, and a word may follow it" {
  expect spellings("John's Way") == ["JOHNS WAY", "WAY"]
  expect spellings("L’Église") == ["LEGLISE", "EGLISE"]
  expect spellings("Val d'Or") == ["VAL DOR", "DOR", "OR"]
  expect spellings("' 't Hof") == ["T HOF", "HOF"]
}

test "a word of one letter may follow an apostrophe" {
  expect spellings("Rue d'O") == ["RUE DO", "DO", "O"]
}

test "a mark that stands for an apostrophe is taken as one" {
  expect spellings("Al \u{2bf}Ayn") == ["AL AYN", "AYN"]
  expect spellings("Tver\u{2b9}") == ["TVER"]
  expect spellings(each("John\u{b4}s Way", "John`s Way")) == ["JOHNS WAY", "WAY"]
  expect spellings("ז\u{5f3}בוטינסקי") == spellings("ז'בוטינסקי")
}

// Whether a reader would see a letter or a digit in this, as in é, ² or ᵉ.
fn looks_like_a_letter(char: Char) -> Bool {
  unicode.nfkd("{char}").chars
    .any(part => { unicode.category(part).label is "Lu" | "Ll" | "Lo" | "Nd" })
}

// These are all of Latin's signs, and the marks that are used to write other scripts in Latin.
test "no sign is dialed, or keeps a name from being started at the word after it" {
  for code in 0x20..0x300 {
    sign = Char.of(u32(code)) else panic("that's a character")
    if looks_like_a_letter(sign) or unicode.is_default_ignorable(sign) { continue }
    for word in "ABCDEFGHIJKLMNOPQRTUVWXYZ1".chars.map(first => "{first}") + ["SE", "AYN"] {
      expect spellings("{sign}{word}") == [word] and spellings("d{sign}{word}").has(word)
    }
  }
}

test "accents are dropped, and other alphabets are kept" {
  expect spellings("Große Łódź") == ["GROSSE LODZ", "LODZ"]
  expect spellings("Новая улица") == ["НОВАЯ УЛИЦА", "УЛИЦА"]
  expect spellings("दिल्ली") == ["दलल"] and spellings("Ash\u{ad}by") == ["ASHBY"]
}

test "a Roman numeral or a fraction that's one character is dialed as if it were written out" {
  expect spellings("Rue Napoléon Ⅲ") == ["RUE NAPOLEON III", "NAPOLEON III", "III"]
  expect spellings("8½ Mile") == ["8 1 2 MILE", "1 2 MILE", "2 MILE", "MILE"]
  expect spellings("ⅩⅣ") == ["XIV"] and spellings("二〇") == ["二〇"]
}

test "a letter that can't be seen isn't dialed" {
  expect spellings("A\u{3164}B") == ["AB"] and Name.from_label("\u{3164}") is none
}

test "a name needs something to dial" {
  expect Name.from_label("") is none and Name.from_label("?! '") is none
}

test "a name matches from the start of a word, and not from its middle" {
  name = Name.from_label("Old Mill Lane") else panic("that's a name")
  expect name.matches([]) and name.matches("MILL L".char_list())
  expect not name.matches("ILL".char_list()) and not name.matches("LANES".char_list())
}

test "any label is spelled with single spaces between its words" (label: Text) {
  for spelling in spellings(label) {
    expect spelling == spelling.trim() and not spelling.contains("  ")
  }
}
