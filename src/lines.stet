// Whether a road's segments join into one line, and which of them is its middle. Here a road is the
// ends of each of its segments, if they're known, in the order in which its rows first give them. A
// segment is a position in that list.
part line_proofs

import ./roads { Ends }

// A way along some segments. Each leads from the point at its own position to the next one.
data Line { segments: List<Size>, points: List<Text> }

// Whether the segment is between these two points, whichever way it runs.
spec fn joins(road: [Ends?], segment: Int, from: Text, to: Text) -> Bool {
  0 <= segment < road.size
    and road[segment] is some(ends)
    and ((ends.start == from and ends.end == to) or (ends.start == to and ends.end == from))
}

// Whether the line keeps to the road, with no gap, and never comes to a point twice.
spec fn Line.is_on(self, road: [Ends?]) -> Bool {
  @points.size == @segments.size + 1
    and @points.all_distinct(point => point)
    and every at, segment in @segments { joins(road, segment, @points[at], @points[at + 1]) }
}

// What it means for a road to be one line, with no fork, gap or loop.
spec fn Line.is_all_of(self, road: [Ends?]) -> Bool {
  @is_on(road) and every segment: Size { segment >= road.size or @segments.has(segment) }
}

// Of two middle segments, it's the one that the rows give first.
spec fn Line.has_middle(self, segment: Int) -> Bool {
  half = @segments.size / 2
  if @segments.size % 2 == 1 {
    segment == @segments[half]
  } else {
    half > 0 and segment == min(@segments[half - 1], @segments[half])
  }
}

// What it means for a segment to be a road's middle. If the road isn't one line, that's the middle
// one in the order of the rows, or the earlier of two.
pub spec fn is_middle(road: [Ends?], segment: Int) -> Bool {
  opaque
  if any line: Line { line.is_all_of(road) } {
    any line: Line { line.is_all_of(road) and line.has_middle(segment) }
  } else {
    segment == if road.size % 2 == 0 { road.size / 2 - 1 } else { road.size / 2 }
  }
}

pub fn middle(road: [Ends?]) -> Size {
  proved require road.size > 0
  claim never panics
  claim terminates
  claim result < road.size
  claim every segment: Int { is_middle(road, segment) == (segment == result) }

  (earlier, later) = ((road.size - 1) / 2, road.size / 2)
  line = find_line(road) else return earlier
  min(line.segments[earlier], line.segments[later])
}

// Walks from a dead end for as far as it can. The road is one line if that takes in all of it.
fn find_line(road: [Ends?]) -> Line? {
  proved require road.size > 0
  claim never panics
  claim terminates
  claim if result is some(found) { found.is_all_of(road) and found.segments.size == road.size }
  claim every line: Line {
    if line.is_all_of(road) { result == line or result == line.reversed() }
  }

  exits = exits_by_point(road)
  prove every line: Line {
    if line.is_all_of(road) { exits.get(line.points[0]) is some(ways) and ways.size == 1 }
  } by {
    starts_at_a_dead_end(road, exits, line)
  }

  start = exits.keys().first_where(point => exits[point].size == 1) else return none
  found = walk(road, exits, start)
  prove every line: Line {
    if line.is_all_of(road) { found == line or found == line.reversed() }
  } by {
    is_the_only_line(road, line, found, exits[start][0])
  }

  prove every line: Line {
    if line.is_all_of(road) { line.segments.size == road.size }
  } by {
    has_each_segment_once(road, line)
  }

  proof has_each_segment_once(road, found)
  if found.segments.size == road.size { found } else { none }
}

// Goes on from `start` for as long as there's a way to a point that it hasn't been to.
fn walk(road: [Ends?], exits: Map<Text, List<Exit>>, start: Text) -> Line {
  proved require are_exits_of(road, exits) and exits.has(start)
  claim never panics
  claim terminates
  claim result.is_on(road) and result.points[0] == start and result.is_stuck(road)

  var line = Line { segments: [], points: [start] }, ahead = Set.of(exits.keys())
  loop {
    invariant line.is_on(road) and line.points[0] == start
    invariant ahead.has(line.points[line.segments.size])
    invariant every point: Text {
      ahead.has(point) == (exits.has(point) and not line.points[..line.segments.size].has(point))
    }

    decreases ahead.size

    here = line.points[line.segments.size]
    _ = ahead.swap_remove(here)
    prove every way: Exit {
      if joins(road, way.segment, here, way.to) {
        exits[here].has(way)
          and exits.get(way.to) is some(back)
          and back.has(Exit { segment: way.segment, to: here })
      }
    }

    way = exits[here].first_where(way => ahead.has(way.to)) else return line
    line.segments.push(way.segment)
    line.points.push(way.to)
  }
}

// A segment that leaves some point, and the point at its other end.
data Exit { segment: Size, to: Text }

fn exits_by_point(road: [Ends?]) -> Map<Text, List<Exit>> {
  claim are_exits_of(road, result)

  var exits = Map<Text, List<Exit>>()
  for segment, known in road {
    invariant are_exits_of(road[..segment], exits)

    ends = known else continue
    exits.get_or_insert(ends.start, []).push(Exit { segment, to: ends.end })
    exits.get_or_insert(ends.end, []).push(Exit { segment, to: ends.start })
  }

  exits
}
