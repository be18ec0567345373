// Which of the map's labels mean the same name, segment or point.
//
// Spacing, how an accent was typed and characters that can't be seen never matter. In the name of a
// town or a street, nor do case and which mark stands for an apostrophe.
import unicode
import ./names { Name }
import ./refusals { Problem }

// Cells that give the same text here are one segment, or one point.
pub fn id_of(cell: Str) -> Text { visible(tidy(cell)) }

// Tidy labels that have the same key are one name.
fn key_of(label: Str) -> Text {
  unicode.split_where(unicode.name_key(visible(label)), char => names.is_apostrophe(char)).join("'")
}

// The names that have been read, so that each is spelled and stored only once. Most cells repeat an
// earlier one exactly, and `by_cell` saves working out their keys again.
pub type KnownNames {
  by_key: Map<Text, Frozen<Name>> = Map(),
  by_cell: Map<Text, Frozen<Name>> = Map(),
}

pub fn KnownNames.new() -> KnownNames { KnownNames {} }

// Returns none if the cell has nothing to dial. A name keeps what can't be seen in its first label,
// since even a joiner may shape the letters beside it.
pub fn KnownNames.intern(edit self, cell: Str) -> Frozen<Name>? {
  if @by_cell.get(cell) is some(name) { return name }
  label = tidy(cell)
  key = key_of(label)
  name = @by_key.get(key) else Frozen.of(try Name.from_label(label))
  @by_key[key] = name
  @by_cell[cell] = name
  name
}

pub fn KnownNames.letters(self) -> Set<Char> {
  var letters = Set<Char>()
  for _, name in @by_key { letters.extend(name.letters) }
  letters
}

// Gives a cell single spaces between its words, and one way of writing each accent.
fn tidy(cell: Str) -> Text {
  text = unicode.nfc(unicode.words(cell).join(" "))
  if text.chars.any(char => unicode.category(char) is :control) { fail Problem.control_character }
  text
}

// What can be seen of a tidy label.
fn visible(label: Str) -> Text {
  if label.is_ascii() { return label }
  tidy(unicode.split_where(label, char => unicode.is_default_ignorable(char)).join(""))
}
