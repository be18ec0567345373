// The map as it's loaded: its roads, and the letters that their names use.
import ./map_reader { MapReader }
import ./ranges { Range }
import ./refusals { MapError }
import ./roads { Address, Clash, Roads }

pub type Atlas { pub readonly roads: Roads, pub readonly letters_used: Set<Char> }
  claim any address: Address { @roads.has(address) }
  claim @roads.has_each_house_once()

pub fn Atlas.from_bytes(file: [u8]) -> Atlas {
  if file.utf8() is some(text) { return Atlas.from_csv(text) }
  bad_at = file.find_invalid_utf8() else panic("it isn't UTF-8")
  fail MapError { line: 1 + file[..bad_at].count(byte => byte == '\n'), problem: :not_utf8 }
}

pub fn Atlas.from_csv(text: Str) -> Atlas {
  var found = Roads.new(), reader = MapReader.new(text)
  while reader.next() is some(entry) {
    if entry.ends is some(ends) and not found.set_ends(entry.stretch.segment(), ends) {
      earlier_line = first_line_with_ends(text, entry.stretch.segment())
      fail MapError { line: entry.line, problem: :different_ends(earlier_line) }
    }

    found.add(entry.town, entry.street, entry.stretch)
  }

  found.finish()
  if found.is_empty() { fail MapError { line: 1, problem: :no_rows } }
  if found.clash() is some(clash) { fail find_lines(text, clash) }

  Atlas { roads: found, letters_used: reader.letters_used() }
}

// This reads the map again, so that a good map needn't keep a line for each of its ranges.
fn find_lines(text: Str, clash: Clash) -> MapError {
  var reader = MapReader.new(text), lines = Map<Range, Int>()
  while reader.next() is some(entry) {
    is_on_road = entry.town.label == clash.town and entry.street.label == clash.street
    range = entry.stretch.range() else continue
    if is_on_road and (range == clash.ranges.0 or range == clash.ranges.1) {
      _ = lines.get_or_insert(range, entry.line)
    }
  }

  [earlier_line, line] = lines.values() else panic("both ranges came from this text")
  MapError { line, problem: :overlap(earlier_line) }
}

fn first_line_with_ends(text: Str, segment: Text) -> Int {
  var reader = MapReader.new(text)
  while reader.next() is some(entry) {
    if entry.ends is not none and entry.stretch.segment() == segment { return entry.line }
  }

  panic("the segment's ends came from this text")
}
