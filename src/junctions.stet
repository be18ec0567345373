// Where streets meet. This is worked out for one road when the driver asks, by a pass over the map,
// since 100,000 streets at one point make five billion pairs.
part of roads

// Whether the corner is the start or the end of one of this road's segments.
spec fn Roads.has_end(self, stretches: [Stretch], corner: Corner) -> Bool {
  any stretch in stretches { stretch.segment() == corner.segment }
    and @ends_of(corner.segment) is some(ends)
    and ((corner.is_start() and corner.point == ends.start)
      or (corner.is_end() and corner.point == ends.end))
}

// Of the road's ends that are at its point, this is on the first segment, and a start if it can be.
spec fn Roads.is_first_end(self, stretches: [Stretch], corner: Corner) -> Bool {
  @has_end(stretches, corner) and every other: Corner {
    if @has_end(stretches, other) and other.point == corner.point { not other.is_before(corner) }
  }
}

spec fn Roads.touches(self, stretches: [Stretch], point: Text) -> Bool {
  any stretch in stretches {
    @ends_of(stretch.segment()) is some(ends) and (ends.start == point or ends.end == point)
  }
}

// Whether this street has the end of a segment at the point, in this town.
pub spec fn Roads.reaches(self, town: Text, street: Text, point: Text) -> Bool {
  @stretches_by_road.get((town, street)) is some(stretches) and @touches(stretches, point)
}

// What it means for a road to meet another street, which may be in any town.
pub spec fn Roads.meets(self, town: Text, street: Text, other: Text, point: Text) -> Bool {
  other != street
    and @reaches(town, street, point)
    and any other_town: Text { @reaches(other_town, other, point) }
}

// What it means for a junction to be on the map, in its right place.
pub spec fn Roads.has_junction(self, town: Text, street: Text, other: Text, at: Corner) -> Bool {
  @meets(town, street, other, at.point)
    and @stretches_by_road.get((town, street)) is some(stretches)
    and @is_first_end(stretches, at)
}

// A road has a junction just where it meets another street, and only one for each point.
pub proof fn junctions_are_where_streets_meet(
  map: Roads,
  town: Text,
  street: Text,
  other: Text,
  point: Text,
) {
  claim map.meets(town, street, other, point) == any at: Corner {
    at.point == point and map.has_junction(town, street, other, at)
  }

  claim every a: Corner {
    every b: Corner {
      if map.has_junction(town, street, other, a)
          and map.has_junction(town, street, other, b)
          and a.point == b.point {
        a == b
      }
    }
  }

  if map.meets(town, street, other, point)
      and map.first_end(map.stretches_of(town, street), point) is some(at) {
    prove map.has_junction(town, street, other, at)
  }
}

// This shows that a road has a first end at each point that it touches.
spec fn Roads.first_end(self, stretches: [Stretch], point: Text) -> Corner? {
  claim (result is not none) == @touches(stretches, point)
  claim if result is some(at) { at.point == point and @is_first_end(stretches, at) }

  last = stretches.last() else return none
  earlier = @first_end(stretches[..stretches.size - 1], point)
  ends = @ends_of(last.segment()) else return earlier
  if ends.start != point and ends.end != point { return earlier }
  here = Corner {
    point,
    segment: last.segment(),
    position: if ends.start == point { at_start } else { at_end },
  }

  if earlier is some(at) and at.is_before(here) { at } else { here }
}

// A junction is on the map from the other street too, in every town in which that reaches the
// point.
pub proof fn junctions_go_both_ways(map: Roads, town: Text, street: Text, other: Text, at: Corner) {
  require map.has_junction(town, street, other, at)
  claim any other_town: Text { map.reaches(other_town, other, at.point) }
  claim every other_town: Text {
    if map.reaches(other_town, other, at.point) {
      any back: Corner {
        back.point == at.point and map.has_junction(other_town, other, street, back)
      }
    }
  } by {
    junctions_are_where_streets_meet(map, other_town, other, street, at.point)
  }
}

// They're in alphabetical order, as all the streets are.
pub fn Roads.streets_that_meet(self, town: Text, street: Text) -> List<Frozen<Name>> {
  proved require @has_road(town, street)
  claim every other: Text {
    has_label(result, other) == any at: Corner { @has_junction(town, street, other, at) }
  }

  corners = @corners(@stretches_of(town, street))
  if corners.is_empty() { return [] }
  var others = Set<Text>()
  for (_, other), stretches in @stretches_by_road {
    invariant every label: Text {
      others.has(label) == any other_town: Text {
        not _rest.has((other_town, label))
          and label != street
          and any point: Text { corners.has(point) and @reaches(other_town, label, point) }
      }
    }

    if other != street and @touches_any(stretches, corners) { others.add(other) }
  }

  prove every other: Text {
    every point: Text {
      if @meets(town, street, other, point) {
        corners.get(point) is some(at) and @has_junction(town, street, other, at)
      }
    }
  }

  @streets.all.filter(name => others.has(name.label))
}

// There's one for each point where this road meets the other street.
pub fn Roads.junctions(self, town: Text, street: Text, other: Text) -> List<Corner> {
  proved require @has_road(town, street) and other != street
  claim every at: Corner { result.has(at) == @has_junction(town, street, other, at) }

  var points = Set<Text>()
  for (_, label), stretches in @stretches_by_road {
    invariant every point: Text {
      points.has(point) == any other_town: Text {
        not _rest.has((other_town, other)) and @reaches(other_town, other, point)
      }
    }

    if label == other { points.extend(@corners(stretches).keys()) }
  }

  corners = @corners(@stretches_of(town, street))
  prove every at: Corner {
    if @has_junction(town, street, other, at) {
      corners.get(at.point) == at and points.has(at.point)
    }
  }

  corners.values().filter(corner => points.has(corner.point))
}

// Each point that the road touches, with the first of its ends that's there.
fn Roads.corners(self, stretches: [Stretch]) -> Map<Text, Corner> {
  claim every point: Text { result.has(point) == @touches(stretches, point) }
  claim every point, corner in result { corner.point == point and @is_first_end(stretches, corner) }

  var corners = Map<Text, Corner>()
  for at, stretch in stretches {
    invariant every point: Text { corners.has(point) == @touches(stretches[..at], point) }
    invariant every point, corner in corners {
      corner.point == point and @is_first_end(stretches[..at], corner)
    }

    segment = stretch.segment()
    ends = @ends_by_segment.get(segment) else continue
    keep_first(edit corners, Corner { point: ends.start, segment, position: at_start })
    keep_first(edit corners, Corner { point: ends.end, segment, position: at_end })
  }

  corners
}

fn keep_first(edit corners: Map<Text, Corner>, corner: Corner) {
  edit kept = corners.get_or_insert(corner.point, corner)
  if corner.order() < kept.order() { kept = corner }
}

fn Roads.touches_any(self, stretches: [Stretch], corners: Map<Text, Corner>) -> Bool {
  claim result == any point: Text { corners.has(point) and @touches(stretches, point) }

  stretches.any(stretch => {
    @ends_by_segment.get(stretch.segment()) is some(ends)
      and (corners.has(ends.start) or corners.has(ends.end))
  })
}
