// Narrows a list of names a letter at a time, and fills in the letters that are forced.
import ./names { Name }

pub type Speller {
  pub readonly typed: List<Char>,
  pub readonly matches: List<Frozen<Name>>,
  pub readonly next_letters: Set<Char>,
}
  claim every name in @matches { name.has_word_from(@typed) }

  // A letter is offered if, and only if, it leads to one of the names.
  claim every letter: Char {
    @next_letters.has(letter) == any name in @matches { name.has_word_from(@typed + [letter]) }
  }

pub fn Speller.new(all: [Frozen<Name>]) -> Speller {
  claim result.matches == all

  narrow(all, []).with_forced_letters()
}

pub fn Speller.after(self, letter: Char) -> Speller {
  // Exactly the names that go on with this letter are left, whatever is filled in after it.
  claim result.matches == @matches.filter(name => name.has_word_from(@typed + [letter]))
  claim result.typed.starts_with(@typed + [letter])
  claim if @next_letters.has(letter) { result.matches.size > 0 }

  narrow(@matches, @typed + [letter]).with_forced_letters()
}

// The matches as they're listed: a name that's spelled in full, then those that are being spelled
// from their first word, and then the rest.
pub fn Speller.ranked(self) -> List<Frozen<Name>> {
  claim is_permutation(result, @matches)

  @matches.sorted_by(name => (name.letters != @typed, not name.letters.starts_with(@typed)))
}

// A letter isn't forced if the driver might want to stop here, as at YORK beside YORK HEATH.
fn Speller.forced_letter(self) -> Char? {
  claim if result is some(forced) {
    every name in @matches { name.has_word_from(@typed + [forced]) }
      and every letter: Char { @next_letters.has(letter) == (letter == forced) }
  }

  if @matches.any(name => name.is_finished_by(@typed)) { return none }
  [only] = @next_letters.keys() else return none
  only
}

fn Speller.with_forced_letters(take self) -> Speller {
  claim result.matches == old @matches and result.typed.starts_with(old @typed)

  var speller = self
  while speller.forced_letter() is some(letter) {
    speller = narrow(speller.matches, speller.typed + [letter])
  }

  speller
}

fn narrow(candidates: [Frozen<Name>], typed: [Char]) -> Speller {
  claim result.typed == typed
  claim result.matches == candidates.filter(name => name.has_word_from(typed))

  matches = candidates.filter(name => name.matches(typed))
  var next_letters = Set<Char>()
  for name in matches { name.add_next_letters(typed, edit next_letters) }
  Speller { typed, matches, next_letters }
}
