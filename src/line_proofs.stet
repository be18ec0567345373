// Why a walk from a dead end finds a road's line, if it has one. The program doesn't run any of
// this.
part of lines

// Each point has just the ways that leave it. Only a segment that's a loop can repeat the first.
spec fn are_exits_of(road: [Ends?], exits: Map<Text, List<Exit>>) -> Bool {
  every point: Text {
    every way: Exit {
      (exits.get(point) is some(ways) and ways.has(way)) == joins(road, way.segment, point, way.to)
    }
  }
    and every point, ways in exits {
      every at in 1..ways.size { ways[at] != ways[0] or ways[0].to == point }
    }
}

spec fn is_only_exit(road: [Ends?], point: Text, only: Exit) -> Bool {
  every way: Exit { joins(road, way.segment, point, way.to) == (way == only) }
}

// Whether every way on from the line's last point leads to a point that it already has.
spec fn Line.is_stuck(self, road: [Ends?]) -> Bool {
  @points.last() is some(last) and every way: Exit {
    if joins(road, way.segment, last, way.to) { @points.has(way.to) }
  }
}

spec fn Line.reversed(self) -> Line {
  Line { segments: @segments.reversed(), points: @points.reversed() }
}

proof fn has_each_segment_once(road: [Ends?], line: Line) {
  require line.is_on(road)
  claim line.is_all_of(road) == (line.segments.size == road.size)

  pigeonhole_in_range(line.segments, segment => segment, 0, road.size)
  if line.is_all_of(road) {
    pigeonhole(range_list(0, road.size), segment => segment, line.segments.map(it => Int(it)))
  }
}

// From a point of a road that's one line, the only ways are to the next point and the one before.
proof fn ways_from(road: [Ends?], line: Line, at: Int, way: Exit) {
  require line.is_all_of(road) and 0 <= at < line.points.size
  claim joins(road, way.segment, line.points[at], way.to)
    == ((at < line.segments.size
        and way.segment == line.segments[at]
        and way.to == line.points[at + 1])
      or (at > 0 and way.segment == line.segments[at - 1] and way.to == line.points[at - 1]))
}

proof fn starts_at_a_dead_end(road: [Ends?], exits: Map<Text, List<Exit>>, line: Line) {
  require line.is_all_of(road) and road.size > 0 and are_exits_of(road, exits)
  claim exits.get(line.points[0]) is some(ways) and ways.size == 1

  (start, only) = (line.points[0], Exit { segment: line.segments[0], to: line.points[1] })
  prove every way: Exit { joins(road, way.segment, start, way.to) == (way == only) } by {
    ways_from(road, line, 0, way)
  }

  prove exits.get(start) is some(ways) and ways.has(only)
}

proof fn reversed_is_a_line(road: [Ends?], line: Line) {
  require line.is_all_of(road)
  claim line.reversed().is_all_of(road)
}

proof fn keeps_to_the_line(road: [Ends?], line: Line, found: Line, steps: Int) {
  require line.is_all_of(road) and found.is_on(road) and found.points[0] == line.points[0]
  require 0 <= steps <= found.segments.size
  decreases steps
  claim steps <= line.segments.size
    and found.segments[..steps] == line.segments[..steps]
    and found.points[..steps + 1] == line.points[..steps + 1]

  if steps > 0 {
    keeps_to_the_line(road, line, found, steps - 1)
    ways_from(road, line, steps - 1, Exit {
      segment: found.segments[steps - 1],
      to: found.points[steps],
    })
  }
}

proof fn goes_to_the_end(road: [Ends?], line: Line, found: Line) {
  require line.is_all_of(road) and found.is_on(road) and found.is_stuck(road)
  require found.points[0] == line.points[0]
  claim found == line

  steps = found.segments.size
  keeps_to_the_line(road, line, found, steps)

  // If the walk had stopped short, the line's next segment would lead on to a new point.
  if steps < line.segments.size {
    ways_from(road, line, steps, Exit { segment: line.segments[steps], to: line.points[steps + 1] })
  }
}

proof fn is_the_only_line(road: [Ends?], line: Line, found: Line, first: Exit) {
  require line.is_all_of(road) and found.is_on(road) and found.is_stuck(road)
  require is_only_exit(road, found.points[0], first)
  claim found == line or found == line.reversed()

  prove joins(road, first.segment, found.points[0], first.to) and line.segments.has(first.segment)
  prove line.points.has(found.points[0])

  if line.points.find(found.points[0]) is some(at) {
    if at == 0 {
      goes_to_the_end(road, line, found)
    } else if at == line.segments.size {
      reversed_is_a_line(road, line)
      goes_to_the_end(road, line.reversed(), found)
    } else {
      ways_from(road, line, at, Exit { segment: line.segments[at], to: line.points[at + 1] })
      ways_from(road, line, at, Exit { segment: line.segments[at - 1], to: line.points[at - 1] })
    }
  }
}

pub proof fn has_a_middle(road: [Ends?]) {
  require road.size > 0
  claim any segment in 0..road.size { is_middle(road, segment) }

  prove every line: Line {
    if line.is_all_of(road) {
      any segment in 0..road.size { is_middle(road, segment) }
    }
  } by {
    has_each_segment_once(road, line)
    prove is_middle(road, min(line.segments[(road.size - 1) / 2], line.segments[road.size / 2]))
  }

  prove any line: Line { line.is_all_of(road) } or is_middle(road, (road.size - 1) / 2)
}
