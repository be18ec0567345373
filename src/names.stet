// The name of a town or a street, and how it's spelled on the dial.
import text_search
import unicode

// `label` is the name as the map gives it, and `letters` is how the dial spells it.
pub type Name {
  pub readonly label: Text,
  pub readonly letters: List<Char>,
  pub readonly word_starts: List<Size>,
} where word_starts.size > 0 and word_starts.all(start => start < letters.size)

// Returns none if the label has no letter or digit, so that there's nothing to dial.
pub fn Name.from_label(label: Str) -> Name? {
  var letters = List<Char>(), word_starts = List<Size>()
  plain = unicode.upper(text_search.fold(with_plain_numerals(label)))
  for word in unicode.split_where(plain, char => not is_in_word(char)) {
    var is_new_word = true
    for part in unicode.split_where(word, char => is_apostrophe(char)) {
      part_letters = part.char_list().filter(char => is_dialed(char))
      if part_letters.is_empty() { continue }
      if is_new_word and not letters.is_empty() { letters.push(' ') }

      // What follows an apostrophe is a word in L'Église and in d'O, but not in John's.
      if is_new_word or part_letters != ['S'] { word_starts.push(letters.size) }
      letters.extend(part_letters)
      is_new_word = false
    }
  }

  if letters.is_empty() { return none }
  Name { label, letters, word_starts }
}

pub spec fn has_label(list: [Frozen<Name>], label: Text) -> Bool {
  any name in list { name.label == label }
}

// What it means for `typed` to lead to this name. Only claims use this.
pub spec fn Name.has_word_from(self, typed: [Char]) -> Bool {
  any start in @word_starts { @reads_as(start, typed) }
}

// Whether `typed` follows the name's letters from `start` on.
pub spec fn Name.reads_as(self, start: Int, typed: [Char]) -> Bool {
  0 <= start <= @letters.size - typed.size and @letters[start..start + typed.size] == typed
}

// Whether the name has no letter after `typed`, from one of its words.
pub spec fn Name.ends_after(self, typed: [Char]) -> Bool {
  any start in @word_starts {
    @reads_as(start, typed) and start + typed.size == @letters.size
  }
}

// Whether the name reads as `typed` from the start of one of its words.
pub fn Name.matches(self, typed: [Char]) -> Bool {
  claim result == @has_word_from(typed)

  @word_starts.any(start => @letters[start..].starts_with(typed))
}

// Whether `typed` spells the name to its end, from one of its words.
pub fn Name.is_finished_by(self, typed: [Char]) -> Bool {
  claim never panics
  claim result == @ends_after(typed)
  claim every start in @word_starts {
    if @reads_as(start, typed) and not result {
      start + typed.size < @letters.size
        and @reads_as(start, typed + [@letters[start + typed.size]])
    }
  }

  @word_starts.any(start => @letters[start..] == typed)
}

// Adds each letter that can follow `typed`. There may be several, if several words match.
pub fn Name.add_next_letters(self, typed: [Char], edit next: Set<Char>) {
  claim every letter: Char {
    next.has(letter) == ((old next).has(letter) or @has_word_from(typed + [letter]))
  }

  for start in @word_starts {
    rest = @letters[start..]
    if rest.size > typed.size and rest.starts_with(typed) { next.add(rest[typed.size]) }
  }
}

// Writes Ⅲ as III, and ½ as 1/2.
fn with_plain_numerals(label: Str) -> Text {
  var plain = ""
  for char in label.chars {
    match unicode.category(char) {
      :letter_number => plain.add(unicode.nfkc("{char}"))
      :other_number => plain.add(" {unicode.nfkc("{char}")} ")
      else => plain.push_char(char)
    }
  }

  plain
}

fn is_dialed(char: Char) -> Bool {
  is_numeral = unicode.category(char) is :decimal_number | :letter_number | :other_number
  (unicode.is_letter(char) or is_numeral)
    and not is_apostrophe(char)
    and not unicode.is_default_ignorable(char)
}

pub fn is_apostrophe(char: Char) -> Bool {
  match char {
    '\'' | '’' | '`' | '\u{b4}' => true  // The grave and the acute are often typed for one.
    '‘' | '‛' | '\u{2032}' => true  // So are an opening quote and a prime.
    '\u{ff07}' | '\u{55a}' => true  // the full-width one, and Armenian's
    '\u{2b9}'..='\u{2df}' | '\u{2e5}'..='\u{2ff}' => true  // half rings, primes and loose accents
    '\u{5f3}' => true  // Hebrew's geresh
    else => false
  }
}

// A vowel sign or a soft hyphen isn't dialed, but it doesn't end a word either.
fn is_in_word(char: Char) -> Bool {
  is_dialed(char)
    or is_apostrophe(char)
    or unicode.category(char).label.starts_with("M")
    or unicode.is_default_ignorable(char)
}
