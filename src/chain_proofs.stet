// Why a walk from a dead end finds a road's chain, if it has one. The program doesn't run any of
// this.
part of chains

// Each point has just the ways that leave it. Only a segment that's a loop can repeat the first.
spec fn are_exits_of(all_ends: [Ends?], exits: Map<Text, List<Exit>>) -> Bool {
  every point: Text {
    every way: Exit {
      (exits.get(point) is some(ways) and ways.has(way))
        == joins(all_ends, way.index, point, way.to)
    }
  }
    and every point, ways in exits {
      every at in 1..ways.size { ways[at] != ways[0] or ways[0].to == point }
    }
}

spec fn is_only_exit(all_ends: [Ends?], point: Text, only: Exit) -> Bool {
  every way: Exit { joins(all_ends, way.index, point, way.to) == (way == only) }
}

// Whether every way on from the chain's last point leads to a point that it already has.
spec fn Chain.is_stuck(self, all_ends: [Ends?]) -> Bool {
  @points.last() is some(last) and every way: Exit {
    if joins(all_ends, way.index, last, way.to) { @points.has(way.to) }
  }
}

spec fn Chain.reversed(self) -> Chain {
  Chain { indexes: @indexes.reversed(), points: @points.reversed() }
}

proof fn has_each_segment_once(all_ends: [Ends?], chain: Chain) {
  require chain.is_on(all_ends)
  claim chain.is_all_of(all_ends) == (chain.indexes.size == all_ends.size)

  pigeonhole_in_range(chain.indexes, index => index, 0, all_ends.size)
  if chain.is_all_of(all_ends) {
    pigeonhole(range_list(0, all_ends.size), index => index, chain.indexes.map(it => Int(it)))
  }
}

// From a point of a road that's one chain, the only ways are to the next point and the one before.
proof fn ways_from(all_ends: [Ends?], chain: Chain, at: Int, way: Exit) {
  require chain.is_all_of(all_ends) and 0 <= at < chain.points.size
  claim joins(all_ends, way.index, chain.points[at], way.to)
    == ((at < chain.indexes.size
        and way.index == chain.indexes[at]
        and way.to == chain.points[at + 1])
      or (at > 0 and way.index == chain.indexes[at - 1] and way.to == chain.points[at - 1]))
}

proof fn starts_at_a_dead_end(all_ends: [Ends?], exits: Map<Text, List<Exit>>, chain: Chain) {
  require chain.is_all_of(all_ends) and all_ends.size > 0 and are_exits_of(all_ends, exits)
  claim exits.get(chain.points[0]) is some(ways) and ways.size == 1

  (start, only) = (chain.points[0], Exit { index: chain.indexes[0], to: chain.points[1] })
  prove every way: Exit { joins(all_ends, way.index, start, way.to) == (way == only) }
}

proof fn reversed_is_a_chain(all_ends: [Ends?], chain: Chain) {
  require chain.is_all_of(all_ends)
  claim chain.reversed().is_all_of(all_ends)
}

proof fn keeps_to_the_chain(all_ends: [Ends?], chain: Chain, found: Chain, steps: Int) {
  require chain.is_all_of(all_ends) and found.is_on(all_ends) and found.points[0] == chain.points[0]
  require 0 <= steps <= found.indexes.size
  decreases steps
  claim steps <= chain.indexes.size
    and found.indexes[..steps] == chain.indexes[..steps]
    and found.points[..steps + 1] == chain.points[..steps + 1]

  if steps > 0 {
    keeps_to_the_chain(all_ends, chain, found, steps - 1)
    ways_from(all_ends, chain, steps - 1, Exit {
      index: found.indexes[steps - 1],
      to: found.points[steps],
    })
  }
}

proof fn goes_to_the_end(all_ends: [Ends?], chain: Chain, found: Chain) {
  require chain.is_all_of(all_ends) and found.is_on(all_ends) and found.is_stuck(all_ends)
  require found.points[0] == chain.points[0]
  claim found == chain

  steps = found.indexes.size
  keeps_to_the_chain(all_ends, chain, found, steps)

  // If the walk had stopped short, the chain's next segment would lead on to a new point.
  if steps < chain.indexes.size {
    ways_from(all_ends, chain, steps, Exit {
      index: chain.indexes[steps],
      to: chain.points[steps + 1],
    })
  }
}

proof fn is_the_only_chain(all_ends: [Ends?], chain: Chain, found: Chain, first: Exit) {
  require chain.is_all_of(all_ends) and found.is_on(all_ends) and found.is_stuck(all_ends)
  require is_only_exit(all_ends, found.points[0], first)
  claim found == chain or found == chain.reversed()

  prove joins(all_ends, first.index, found.points[0], first.to) and chain.indexes.has(first.index)
  prove chain.points.has(found.points[0])

  if chain.points.find(found.points[0]) is some(at) {
    if at == 0 {
      goes_to_the_end(all_ends, chain, found)
    } else if at == chain.indexes.size {
      reversed_is_a_chain(all_ends, chain)
      goes_to_the_end(all_ends, chain.reversed(), found)
    } else {
      ways_from(all_ends, chain, at, Exit { index: chain.indexes[at], to: chain.points[at + 1] })
      ways_from(all_ends, chain, at, Exit {
        index: chain.indexes[at - 1],
        to: chain.points[at - 1],
      })
    }
  }
}

pub proof fn has_a_middle(all_ends: [Ends?]) {
  require all_ends.size > 0
  claim any index in 0..all_ends.size { is_middle(all_ends, index) }

  prove every chain: Chain {
    if chain.is_all_of(all_ends) {
      any index in 0..all_ends.size { is_middle(all_ends, index) }
    }
  } by {
    has_each_segment_once(all_ends, chain)
    prove is_middle(
      all_ends,
      min(chain.indexes[(all_ends.size - 1) / 2], chain.indexes[all_ends.size / 2]),
    )
  }

  prove any chain: Chain { chain.is_all_of(all_ends) }
    or is_middle(all_ends, (all_ends.size - 1) / 2)
}
