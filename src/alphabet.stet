// The one order of letters, which the dial and the lists share.

// Letters go by their character codes, except for these, which follow another letter.
pub table rank(letter: Char) -> (Char, Int) {
  'Ә'       => ('А', 1)
  'Ғ'       => ('Г', 1)
  'Ђ'       => ('Д', 1)
  'Є'       => ('Е', 1)
  'Ѕ'       => ('З', 1)
  'І'       => ('И', 1)
  'Ј'       => ('И', 2)
  'Қ'       => ('К', 1)
  'Љ'       => ('Л', 1)
  'Ң'       => ('Н', 1)
  'Њ'       => ('Н', 2)
  'Ө'       => ('О', 1)
  'Ћ'       => ('Т', 1)
  'Ұ'       => ('У', 1)
  'Ү'       => ('У', 2)
  'Һ'       => ('Х', 1)
  'Џ'       => ('Ч', 1)
  '\u{67e}' => ('\u{628}', 1)  // peh, after beh
  '\u{686}' => ('\u{62c}', 1)  // tcheh, after jeem
  '\u{698}' => ('\u{632}', 1)  // jeh, after zain
  '\u{6af}' => ('\u{643}', 1)  // gaf, after kaf
  else      => (letter, 0)
}

// A spelling comes before any longer one that begins with it.
pub fn is_before(a: [Char], b: [Char]) -> Bool {
  for at in 0..min(a.size, b.size) {
    if a[at] != b[at] { return rank(a[at]) < rank(b[at]) }
  }

  a.size < b.size
}
