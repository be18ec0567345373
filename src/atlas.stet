// The map as it's loaded: its roads, and the letters that their names use.
import ./map_reader { Entry, MapReader }
import ./refusals { MapError }
import ./roads { Address, Clash, Roads }

pub type Atlas { pub readonly roads: Roads, pub readonly letters_used: Set<Char> }
  claim any address: Address { @roads.has(address) }
  claim @roads.has_each_house_once()

pub fn Atlas.from_bytes(file: [u8]) -> Atlas {
  if file.utf8() is some(text) { return Atlas.from_csv(text) }
  bad_at = file.find_invalid_utf8() else panic("it isn't UTF-8")
  fail MapError { line: 1 + file[..bad_at].count(byte => byte == '\n'), problem: :not_utf8 }
}

pub fn Atlas.from_csv(text: Str) -> Atlas {
  var found = Roads.new(), reader = MapReader.new(text)
  while reader.next() is some(entry) {
    if entry.ends is some(ends) and not found.set_ends(entry.stretch.segment(), ends) {
      fail refusal_for_ends(text, entry)
    }

    found.add(entry.town, entry.street, entry.stretch)
  }

  found.sort_names()
  if found.is_empty() { fail MapError { line: 1, problem: :no_rows } }
  if found.clash() is some(clash) { fail refusal_for_clash(text, clash) }

  Atlas { roads: found, letters_used: reader.letters_used() }
}

// A refusal that names two lines reads the map again, so that a good map needn't keep its lines.
fn refusal_for_ends(text: Str, later: Entry) -> MapError {
  var reader = MapReader.new(text)
  earlier = reader.skip_to(entry => {
    entry.ends is not none and entry.stretch.segment() == later.stretch.segment()
  })

  MapError { line: later.line, problem: :different_ends(earlier.line) }
}

fn refusal_for_clash(text: Str, clash: Clash) -> MapError {
  var reader = MapReader.new(text)
  earlier = reader.skip_to(entry => is_in_clash(entry, clash))
  later = reader.skip_to(entry => is_in_clash(entry, clash) and entry.stretch != earlier.stretch)
  MapError { line: later.line, problem: :overlap(earlier.line) }
}

fn is_in_clash(entry: Entry, clash: Clash) -> Bool {
  entry.town.label == clash.town
    and entry.street.label == clash.street
    and entry.stretch is :houses(range)
    and (range == clash.ranges.0 or range == clash.ranges.1)
}
