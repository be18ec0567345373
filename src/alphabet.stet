// The order of letters and names, which the dial and the lists share.
import unicode
import ./names { Name, has_label }

// Letters come first on the dial, then digits, and then the space.
pub fn in_dial_order(letters: Set<Char>) -> List<Char> {
  claim every letter: Char { result.has(letter) == letters.has(letter) }

  letters.keys().sorted_by(letter => (letter == ' ', unicode.is_digit(letter), rank(letter)))
}

// In a name, a space and the digits 0 to 9 come before letters. Names that are spelled alike go by
// their labels.
pub fn alphabetize(edit list: [Frozen<Name>]) {
  claim every label: Text { has_label(list, label) == has_label(old list, label) }

  list.sort_with((a, b) => {
    if a.letters == b.letters { a.label < b.label } else { is_before(a.letters, b.letters) }
  })
}

// A spelling comes before any longer one that begins with it.
fn is_before(a: [Char], b: [Char]) -> Bool {
  for at in 0..min(a.size, b.size) {
    if a[at] != b[at] { return rank(a[at]) < rank(b[at]) }
  }

  a.size < b.size
}

// Letters go by their character codes, except for these, which follow another letter.
table rank(letter: Char) -> (Char, Int) {
  'Ә'       => ('А', 1)
  'Ғ'       => ('Г', 1)
  'Ђ'       => ('Д', 1)
  'Є'       => ('Е', 1)
  'Ѕ'       => ('З', 1)
  'І'       => ('И', 1)
  'Ј'       => ('И', 2)
  'Қ'       => ('К', 1)
  'Љ'       => ('Л', 1)
  'Ң'       => ('Н', 1)
  'Њ'       => ('Н', 2)
  'Ө'       => ('О', 1)
  'Ћ'       => ('Т', 1)
  'Ұ'       => ('У', 1)
  'Ү'       => ('У', 2)
  'Һ'       => ('Х', 1)
  'Џ'       => ('Ч', 1)
  '\u{67e}' => ('\u{628}', 1)  // peh, after beh
  '\u{686}' => ('\u{62c}', 1)  // tcheh, after jeem
  '\u{698}' => ('\u{632}', 1)  // jeh, after zain
  '\u{6af}' => ('\u{643}', 1)  // gaf, after kaf
  else      => (letter, 0)
}
