// Whether a road's segments join into one chain, and which of them is its middle. `all_ends` has
// the ends of each of the road's segments, if they're known, in the order in which its rows first
// give them. An index into that list stands for a segment.
part chain_proofs

import ./roads { Ends }

// A way along some segments. The first leads from the first point to the second, and so on.
data Chain { indexes: List<Size>, points: List<Text> }

// Whether the segment at this index is between these two points, whichever way it runs.
spec fn joins(all_ends: [Ends?], index: Int, from: Text, to: Text) -> Bool {
  0 <= index < all_ends.size
    and all_ends[index] is some(ends)
    and ((ends.start == from and ends.end == to) or (ends.start == to and ends.end == from))
}

// Whether the chain keeps to the road, with no gap, and never comes to a point twice.
spec fn Chain.is_on(self, all_ends: [Ends?]) -> Bool {
  @points.size == @indexes.size + 1
    and @points.all_distinct(point => point)
    and every at, index in @indexes { joins(all_ends, index, @points[at], @points[at + 1]) }
}

// What it means for a road to be one chain, with no fork, gap or loop.
spec fn Chain.is_all_of(self, all_ends: [Ends?]) -> Bool {
  @is_on(all_ends) and every index: Size { index >= all_ends.size or @indexes.has(index) }
}

// Of two middle segments, it's the one that the rows give first.
spec fn Chain.has_middle(self, index: Int) -> Bool {
  half = @indexes.size / 2
  if @indexes.size % 2 == 1 {
    index == @indexes[half]
  } else {
    half > 0 and index == min(@indexes[half - 1], @indexes[half])
  }
}

// What it means for a segment to be a road's middle. If the road isn't one chain, that's the middle
// one in the order of the rows, or the earlier of two.
pub spec fn is_middle(all_ends: [Ends?], index: Int) -> Bool {
  opaque
  if any chain: Chain { chain.is_all_of(all_ends) } {
    any chain: Chain { chain.is_all_of(all_ends) and chain.has_middle(index) }
  } else {
    index == if all_ends.size % 2 == 0 { all_ends.size / 2 - 1 } else { all_ends.size / 2 }
  }
}

pub fn middle(all_ends: [Ends?]) -> Size {
  proved require all_ends.size > 0
  claim never panics
  claim terminates
  claim result < all_ends.size
  claim every index: Int { is_middle(all_ends, index) == (index == result) }

  (earlier, later) = ((all_ends.size - 1) / 2, all_ends.size / 2)
  chain = find_chain(all_ends) else return earlier
  min(chain.indexes[earlier], chain.indexes[later])
}

// Walks from a dead end for as far as it can. The road is one chain if that takes in all of it.
fn find_chain(all_ends: [Ends?]) -> Chain? {
  proved require all_ends.size > 0
  claim never panics
  claim terminates
  claim if result is some(found) {
    found.is_all_of(all_ends) and found.indexes.size == all_ends.size
  }

  claim every chain: Chain {
    if chain.is_all_of(all_ends) { result == chain or result == chain.reversed() }
  }

  exits = exits_by_point(all_ends)
  prove every chain: Chain {
    if chain.is_all_of(all_ends) { exits.get(chain.points[0]) is some(ways) and ways.size == 1 }
  } by {
    starts_at_a_dead_end(all_ends, exits, chain)
  }

  start = exits.keys().first_where(point => exits[point].size == 1) else return none
  found = walk(all_ends, exits, start)
  prove every chain: Chain {
    if chain.is_all_of(all_ends) { found == chain or found == chain.reversed() }
  } by {
    is_the_only_chain(all_ends, chain, found, exits[start][0])
  }

  prove every chain: Chain {
    if chain.is_all_of(all_ends) { chain.indexes.size == all_ends.size }
  } by {
    has_each_segment_once(all_ends, chain)
  }

  // A chain has no segment twice, so counting them shows whether it has them all.
  proof has_each_segment_once(all_ends, found)
  if found.indexes.size == all_ends.size { found } else { none }
}

// Goes on from `start` for as long as there's a way to a point that it hasn't been to.
fn walk(all_ends: [Ends?], exits: Map<Text, List<Exit>>, start: Text) -> Chain {
  proved require are_exits_of(all_ends, exits) and exits.has(start)
  claim never panics
  claim terminates
  claim result.is_on(all_ends) and result.points[0] == start and result.is_stuck(all_ends)

  var chain = Chain { indexes: [], points: [start] }, ahead = Set.of(exits.keys())
  loop {
    invariant chain.is_on(all_ends) and chain.points[0] == start
    invariant ahead.has(chain.points[chain.indexes.size])
    invariant every point: Text {
      ahead.has(point) == (exits.has(point) and not chain.points[..chain.indexes.size].has(point))
    }

    decreases ahead.size

    here = chain.points[chain.indexes.size]
    _ = ahead.swap_remove(here)
    prove every way: Exit {
      if joins(all_ends, way.index, here, way.to) {
        exits[here].has(way)
          and exits.get(way.to) is some(back)
          and back.has(Exit { index: way.index, to: here })
      }
    }

    way = exits[here].first_where(way => ahead.has(way.to)) else return chain
    chain.indexes.push(way.index)
    chain.points.push(way.to)
  }
}

// A segment that leaves some point, and the point at its other end.
data Exit { index: Size, to: Text }

fn exits_by_point(all_ends: [Ends?]) -> Map<Text, List<Exit>> {
  claim are_exits_of(all_ends, result)

  var exits = Map<Text, List<Exit>>()
  for index, known in all_ends {
    invariant are_exits_of(all_ends[..index], exits)

    ends = known else continue
    exits.get_or_insert(ends.start, []).push(Exit { index, to: ends.end })
    exits.get_or_insert(ends.end, []).push(Exit { index, to: ends.start })
  }

  exits
}
