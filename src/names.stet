// The name of a town or a street, and how it's spelled on the dial.
import text_search
import unicode

// `label` is the name as the map gives it, and `letters` is how the dial spells it.
pub type Name {
  pub readonly label: Text,
  pub readonly letters: List<Char>,
  pub readonly word_starts: List<Size>,
} where word_starts.size > 0 and word_starts.all(start => start < letters.size)

// Returns none if the label has no letter or digit, so that there's nothing to dial.
pub fn Name.from_label(label: Str) -> Name? {
  var letters = List<Char>(), word_starts = List<Size>()
  plain = unicode.upper(text_search.fold(label))
  for word in unicode.split_where(plain, char => not is_in_word(char)) {
    var is_new_word = true
    for part in unicode.split_where(word, char => is_apostrophe(char)) {
      part_letters = part.char_list().filter(char => is_dialed(char))
      if part_letters.is_empty() { continue }
      if is_new_word and not letters.is_empty() { letters.push(' ') }

      // What follows an apostrophe is a word in L'Église, but not in John's.
      if is_new_word or part_letters.size > 1 { word_starts.push(letters.size) }
      letters.extend(part_letters)
      is_new_word = false
    }
  }

  if letters.is_empty() { return none }
  Name { label, letters, word_starts }
}

// Whether the name reads as `typed` from the start of one of its words.
pub fn Name.matches(self, typed: [Char]) -> Bool {
  @word_starts.any(start => @letters[start..].starts_with(typed))
}

fn is_dialed(char: Char) -> Bool { unicode.is_letter(char) or unicode.is_digit(char) }

fn is_apostrophe(char: Char) -> Bool { char is '\'' | '’' }

// A vowel sign or a soft hyphen isn't dialed, but it doesn't end a word either.
fn is_in_word(char: Char) -> Bool {
  is_dialed(char)
    or is_apostrophe(char)
    or unicode.category(char).label.starts_with("M")
    or unicode.is_default_ignorable(char)
}
