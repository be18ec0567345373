// Narrows a list of names a letter at a time, and fills in the letters that are forced.
import ./names { Name }

pub type Speller {
  pub readonly typed: List<Char>,
  pub readonly matches: List<Frozen<Name>>,
  pub readonly next_letters: Set<Char>,
}
  claim every name in @matches { name.has_word_from(@typed) }

  // A letter is offered if, and only if, it leads to one of the names.
  claim every letter: Char {
    @next_letters.has(letter) == any name in @matches { name.has_word_from(@typed + [letter]) }
  }

// Whether a driver who has typed `before` could only have gone on to `after`, whichever of the
// names was meant, and from whichever of its words.
pub spec fn is_only_way(all: [Frozen<Name>], before: [Char], after: [Char]) -> Bool {
  every name in all {
    every start in name.word_starts {
      if name.reads_as(start, before) { name.reads_as(start, after) }
    }
  }
}

// Whether filling in has gone as far as it can: a name ends here, or no one letter is the only way
// on.
pub spec fn Speller.is_filled_in(self) -> Bool {
  any name in @matches { name.ends_after(@typed) } or @next_letters.size != 1
}

// Exactly the names that go on with this letter are left, whatever has been filled in after it.
pub spec fn Speller.follows(self, before: Speller, letter: Char) -> Bool {
  chosen = before.typed + [letter]
  @matches == before.matches.filter(name => name.has_word_from(chosen))
    and @typed.starts_with(chosen)
    and is_only_way(before.matches, chosen, @typed)
}

// No more letters than this can still be typed.
pub spec fn Speller.letters_left(self) -> Int {
  claim if @matches.size > 0 { result >= 0 }

  @matches.sum(name => name.letters.size) - @typed.size
}

pub fn Speller.new(all: [Frozen<Name>]) -> Speller {
  claim result.matches == all and is_only_way(all, [], result.typed)
  claim result.is_filled_in()

  narrow(all, []).with_forced_letters()
}

pub fn Speller.after(self, letter: Char) -> Speller {
  claim result.follows(self, letter) and result.is_filled_in()
  claim if @next_letters.has(letter) {
    result.matches.size > 0 and result.letters_left() < @letters_left()
  }

  narrow(@matches, @typed + [letter]).with_forced_letters()
}

// The matches as they're listed: a name that's spelled in full, then those that are being spelled
// from their first word, and then the rest.
pub fn Speller.ranked(self) -> List<Frozen<Name>> {
  claim is_permutation(result, @matches)

  @matches.sorted_by(name => (name.letters != @typed, not name.letters.starts_with(@typed)))
}

// A letter isn't forced if the driver might want to stop here, as at YORK beside YORK HEATH.
fn Speller.forced_letter(self) -> Char? {
  claim (result is none) == @is_filled_in()
  claim if result is some(forced) {
    every name in @matches { name.has_word_from(@typed + [forced]) }
      and every letter: Char { @next_letters.has(letter) == (letter == forced) }
  }

  claim if result is some(forced) { is_only_way(@matches, @typed, @typed + [forced]) }

  if @matches.any(name => name.is_finished_by(@typed)) { return none }
  [only] = @next_letters.keys() else return none
  prove every name in @matches {
    every start in name.word_starts {
      if name.reads_as(start, @typed) { name.reads_as(start, @typed + [only]) }
    }
  }

  only
}

fn Speller.with_forced_letters(take self) -> Speller {
  claim result.matches == old @matches and result.typed.starts_with(old @typed)
  claim is_only_way(old @matches, old @typed, result.typed) and result.is_filled_in()

  var speller = self
  while speller.forced_letter() is some(letter) {
    decreases speller.letters_left()

    speller = narrow(speller.matches, speller.typed + [letter])
  }

  speller
}

fn narrow(candidates: [Frozen<Name>], typed: [Char]) -> Speller {
  claim result.typed == typed
  claim result.matches == candidates.filter(name => name.has_word_from(typed))

  matches = candidates.filter(name => name.matches(typed))
  var next_letters = Set<Char>()
  for name in matches { name.add_next_letters(typed, edit next_letters) }
  Speller { typed, matches, next_letters }
}
