// Which streets each town has, which towns have each street, and the rows of each. A road is one
// street in one town.
part junctions

import ./alphabet
import ./chains
import ./names { Name, has_label }
import ./places { Corner, Place }
import ./ranges { House, Range, at_end, at_start, find_clash, is_on }

// The two names that find a road. The map is indexed by both, and a driver may start with either.
// Neither is true of a junction's other street, so only `steps.Subject` has that.
pub type Field = town | street

pub spec fn Field.other(self) -> Field {
  if self is :town { :street } else { :town }
}

pub data Address { town: Text, street: Text, place: Place }

// Every address has a label for each Field. `steps.label_for` takes a Subject, for which there may
// be none.
pub spec fn Address.label(self, field: Field) -> Text {
  if field is :town { @town } else { @street }
}

// What one row of the map gives a road.
pub type Stretch = houses(Range) | no_houses(segment: Text)

pub fn Stretch.segment(self) -> read Text {
  match self {
    :houses(range) => range.segment
    :no_houses(segment) => segment
  }
}

fn Stretch.range(self) -> Range? {
  if self is :houses(range) { range } else { none }
}

// The points at a segment's two ends.
pub data Ends { start: Text, end: Text }

// Two different ranges of one road that have a house in common.
pub data Clash { town: Text, street: Text, ranges: (Range, Range) }

// The names of one field. `beside` has those that share a road with each label of the other field.
type Directory { all: List<Frozen<Name>> = [], beside: Map<Text, List<Frozen<Name>>> = Map() }

spec fn Directory.pairs(self, label: Text, other: Text) -> Bool {
  @beside.get(other) is some(list) and has_label(list, label)
}

// A road's stretches are in the order of the map's rows, and may repeat.
pub type Roads {
  towns: Directory = Directory {},
  streets: Directory = Directory {},
  stretches_by_road: Map<(Text, Text), List<Stretch>> = Map(),
  ends_by_segment: Map<Text, Ends> = Map(),
}
  // Every name leads to a road, and every road can be found from both of its names.
  claim every _, stretches in @stretches_by_road { stretches.size > 0 }
  claim every town: Text {
    every street: Text {
      @towns.pairs(town, street) == @stretches_by_road.has((town, street))
        and @streets.pairs(street, town) == @stretches_by_road.has((town, street))
    }
  }

  claim every town: Text { has_label(@towns.all, town) == @streets.beside.has(town) }
  claim every street: Text { has_label(@streets.all, street) == @towns.beside.has(street) }
  claim every _, list in @towns.beside { list.size > 0 }
  claim every _, list in @streets.beside { list.size > 0 }

// What it means for an address to be on the map.
pub spec fn Roads.has(self, address: Address) -> Bool {
  @stretches_by_road.get((address.town, address.street)) is some(stretches)
    and match address.place {
      :house(house) => has_house(stretches, house)
      :middle(segment) => is_middle(stretches, @ends_by_segment, segment)
      :junction(other, corner) => @has_junction(address.town, address.street, other, corner)
    }
}

pub spec fn Roads.has_road(self, town: Text, street: Text) -> Bool {
  @stretches_by_road.has((town, street))
}

spec fn has_house(stretches: [Stretch], house: House) -> Bool {
  any stretch in stretches { stretch is :houses(range) and range.has(house) }
}

// A road's segments, in the order in which its rows first give them.
spec fn segments_of(stretches: [Stretch]) -> [Text] {
  claim result.is_empty() == stretches.is_empty() and result.size <= stretches.size
  claim every segment in result {
    any stretch in stretches { stretch.segment() == segment }
  }

  last = stretches.last() else return []
  earlier = segments_of(stretches[..stretches.size - 1])
  if earlier.has(last.segment()) { earlier } else { earlier + [last.segment()] }
}

spec fn is_middle(stretches: [Stretch], ends: Map<Text, Ends>, segment: Text) -> Bool {
  segments = segments_of(stretches)
  any at, middle in segments {
    middle == segment and chains.is_middle(segments.map(each => ends.get(each)), at)
  }
}

// Whether no house is in two different ranges.
pub spec fn Roads.has_each_house_once(self) -> Bool {
  every _, stretches in @stretches_by_road {
    every a in stretches {
      every b in stretches {
        not (a is :houses(one) and b is :houses(other) and one.clashes_with(other))
      }
    }
  }
}

// The middle of a road is an address.
proof fn each_road_has_an_address(map: Roads) {
  claim every key, _ in map.stretches_by_road {
    any address: Address { map.has(address) and (address.town, address.street) == key }
  } by {
    road_has_a_middle(map, key.0, key.1)
  }
}

pub proof fn road_has_a_middle(map: Roads, town: Text, street: Text) {
  require map.has_road(town, street)
  claim any segment: Text { map.has(Address { town, street, place: :middle(segment) }) }

  segments = segments_of(map.stretches_of(town, street))
  ends = segments.map(each => map.ends_by_segment.get(each))
  chains.has_a_middle(ends)
}

// A house, a middle or a junction is never on a segment of another street, or in another town.
pub proof fn each_place_is_on_its_road(map: Roads, address: Address) {
  require map.has(address)
  claim map.stretches_by_road.get((address.town, address.street)) is some(stretches)
    and any stretch in stretches { stretch.segment() == address.place.segment() }
}

pub fn Roads.new() -> Roads {
  claim every address: Address { not result.has(address) }

  Roads {}
}

pub fn Roads.is_empty(self) -> Bool {
  claim result == not any address: Address { @has(address) }

  proof each_road_has_an_address(self)
  @stretches_by_road.is_empty()
}

pub fn Roads.add(edit self, town: Frozen<Name>, street: Frozen<Name>, take stretch: Stretch) {
  claim every address: Address {
    if address.place is :house(house) {
      @has(address)
        == ((old self).has(address)
          or (address.town == town.label
            and address.street == street.label
            and (old stretch) is :houses(range)
            and range.has(house)))
    }
  }

  // The stretch goes last on its own road, since the middle depends on their order.
  claim every key: (Text, Text) {
    before = (old @stretches_by_road).get(key)
    if key == (town.label, street.label) {
      @stretches_by_road.get(key) is some(stretches)
        and stretches == (before else []) + [old stretch]
    } else {
      @stretches_by_road.get(key) == before
    }
  }

  claim identical(@ends_by_segment, old @ends_by_segment)

  edit stretches = @stretches_by_road.get_or_insert((town.label, street.label), [])
  if stretches.is_empty() {
    if not @streets.beside.has(town.label) { @towns.all.push(town) }
    if not @towns.beside.has(street.label) { @streets.all.push(street) }
    @towns.pair(town, street.label)
    @streets.pair(street, town.label)
  }

  stretches.push(stretch)
}

// Returns false, and changes nothing, if the segment already has other ends.
pub fn Roads.set_ends(edit self, segment: Text, ends: Ends) -> Bool {
  claim result == ((old self).ends_of(segment) is none or (old self).ends_of(segment) == ends)
  claim every other: Text {
    @ends_of(other)
      == if result and other == segment { some(ends) } else { (old self).ends_of(other) }
  }

  claim identical(self, Roads { ..old self, ends_by_segment: @ends_by_segment })

  @ends_by_segment.get_or_insert(segment, ends) == ends
}

pub spec fn Roads.ends_of(self, segment: Text) -> Ends? { @ends_by_segment.get(segment) }

pub fn Roads.sort_names(edit self) {
  claim every address: Address { @has(address) == (old self).has(address) }

  @towns.alphabetize()
  @streets.alphabetize()
}

pub fn Roads.clash(self) -> Clash? {
  claim (result is none) == @has_each_house_once()

  for (town, street), stretches in @stretches_by_road {
    if find_clash(ranges_of(stretches)) is some(pair) {
      return Clash { town, street, ranges: pair }
    }
  }

  none
}

// Returns all the towns or all the streets, or just those that go with `other`, which is the label
// that was chosen for the other field.
pub fn Roads.names(self, field: Field, other: Text?) -> [Frozen<Name>] {
  claim every label: Text {
    has_label(result, label) == any address: Address {
      @has(address)
        and address.label(field) == label
        and (other is none or other == address.label(field.other()))
    }
  }

  proof each_road_has_an_address(self)
  prove every town, list in @streets.beside { @stretches_by_road.has((town, list[0].label)) }
  prove every street, list in @towns.beside { @stretches_by_road.has((list[0].label, street)) }
  directory = if field is :town { @towns } else { @streets }
  label = other else return directory.all
  directory.beside.get(label) else panic("that label came from this map")
}

// A range that's repeated is here once.
pub fn Roads.ranges(self, town: Text, street: Text) -> List<Range> {
  proved require @has_road(town, street)
  claim never panics
  claim every house: House {
    is_on(result, house) == @has(Address { town, street, place: :house(house) })
  }

  without_repeats(ranges_of(@stretches_of(town, street)))
}

// The segment that the middle of this road is on.
pub fn Roads.middle(self, town: Text, street: Text) -> Text {
  proved require @has_road(town, street)
  claim never panics
  claim every segment: Text {
    @has(Address { town, street, place: :middle(segment) }) == (segment == result)
  }

  stretches = @stretches_of(town, street)
  var segments = List<Text>(), seen = Set<Text>()
  for at, stretch in stretches {
    invariant segments == segments_of(stretches[..at])
    invariant every segment: Text { seen.has(segment) == segments.has(segment) }

    if not seen.has(stretch.segment()) {
      seen.add(stretch.segment())
      segments.push(stretch.segment())
    }
  }

  segments[chains.middle(segments.map(segment => @ends_by_segment.get(segment)))]
}

fn Roads.stretches_of(self, town: Text, street: Text) -> [Stretch] {
  @stretches_by_road.get((town, street)) else panic("that street was offered for that town")
}

fn ranges_of(stretches: [Stretch]) -> List<Range> {
  claim every range: Range { result.has(range) == stretches.has(:houses(range)) }

  stretches.filter_map(stretch => stretch.range())
}

fn without_repeats(ranges: [Range]) -> List<Range> {
  claim every house: House { is_on(result, house) == is_on(ranges, house) }

  Set.of(ranges).keys()
}

fn Directory.pair(edit self, name: Frozen<Name>, other: Text) {
  @beside.get_or_insert(other, []).push(name)
}

fn Directory.alphabetize(edit self) {
  claim every label: Text { has_label(@all, label) == has_label(old @all, label) }
  claim every other: Text { @beside.has(other) == (old @beside).has(other) }
  claim every other, list in @beside { list.size == (old @beside)[other].size }
  claim every label: Text {
    every other: Text { @pairs(label, other) == (old self).pairs(label, other) }
  }

  alphabet.alphabetize(edit @all)
  for _, edit list in @beside { alphabet.alphabetize(edit list) }
}
