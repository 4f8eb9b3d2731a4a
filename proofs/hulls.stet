// Why the monotone chain gives a convex hull.

part of calipers

// A spot's place in the order of a chain. The lower chain's is rising, and the upper's is falling.
spec fn rank(spot: Spot, is_rising: Bool) -> Int {
  key = spot.x * (2 * reach + 1) + spot.y
  if is_rising { key } else { -key }
}

spec fn is_ordered(spots: [Spot], is_rising: Bool) -> Bool {
  every j in 0..spots.size {
    every i in 0..j { rank(spots[i], is_rising) < rank(spots[j], is_rising) }
  }
}

// Whether some of the spots, in order, turn left at each corner and have no spot on their right.
spec fn is_chain(chain: [Spot], spots: [Spot], is_rising: Bool) -> Bool {
  is_ordered(chain, is_rising)
    and (every i in 0..chain.size { spots.has(chain[i]) })
    and (every i in 1..chain.size { is_edge(chain[i - 1], chain[i], spots) })
    and (every i in 2..chain.size { turn(chain[i - 2], chain[i - 1], chain[i]) > 0 })
}

// Whether an edge from `last` to `next` would have none of the spots after `last` on its right.
spec fn can_lead(last: Spot, next: Spot, spots: [Spot], is_rising: Bool) -> Bool {
  every spot in spots {
    if rank(spot, is_rising) >= rank(last, is_rising) { turn(last, next, spot) >= 0 }
  }
}

// Seen from a spot that comes before the others, "is left of" is transitive.
proof fn left_of_left(from: Spot, a: Spot, b: Spot, c: Spot, is_rising: Bool) {
  require turn(from, a, b) >= 0, turn(from, b, c) >= 0
  require rank(from, is_rising) < rank(b, is_rising)
  require rank(from, is_rising) <= rank(a, is_rising), rank(from, is_rising) <= rank(c, is_rising)
  claim turn(from, a, c) >= 0

  start = rank(from, is_rising)
  prove turn(from, a, c) * (rank(b, is_rising) - start)
    == turn(from, a, b) * (rank(c, is_rising) - start)
      + turn(from, b, c) * (rank(a, is_rising) - start)
}

// A left turn at `via` keeps a later spot to the left of the edge before it, and an earlier spot to
// the left of the edge after it.
proof fn left_around_corner(from: Spot, via: Spot, to: Spot, spot: Spot, is_rising: Bool) {
  require rank(from, is_rising) < rank(via, is_rising) < rank(to, is_rising),
    turn(from, via, to) > 0
  claim if rank(spot, is_rising) >= rank(via, is_rising) and turn(via, to, spot) >= 0 {
    turn(from, via, spot) >= 0
  }

  claim if rank(spot, is_rising) <= rank(via, is_rising) and turn(from, via, spot) >= 0 {
    turn(via, to, spot) >= 0
  }

  middle = rank(via, is_rising)
  prove turn(from, via, spot) * (rank(to, is_rising) - middle)
    == turn(from, via, to) * (rank(spot, is_rising) - middle)
      + turn(via, to, spot) * (middle - rank(from, is_rising))
}

proof fn dropping_keeps_lead(chain: [Spot], next: Spot, spots: [Spot], is_rising: Bool) {
  require chain.size >= 2, is_chain(chain, spots, is_rising)
  require every spot in spots { rank(spot, is_rising) < rank(next, is_rising) }
  require turn(chain[chain.size - 2], chain[chain.size - 1], next) <= 0
  claim can_lead(chain[chain.size - 2], next, spots, is_rising)

  (from, via) = (chain[chain.size - 2], chain[chain.size - 1])
  prove every spot in spots {
    if rank(spot, is_rising) >= rank(from, is_rising) { turn(from, next, spot) >= 0 }
  } by {
    left_of_left(from, next, via, spot, is_rising)
  }
}

// A spot beyond the chain's end that's left of one edge is left of all the edges before it.
proof fn left_of_earlier_edges(
  chain: [Spot],
  next: Spot,
  last: Int,
  spots: [Spot],
  is_rising: Bool,
) {
  require is_chain(chain, spots, is_rising), 1 <= last < chain.size
  require rank(chain[last], is_rising) < rank(next, is_rising)
  require turn(chain[last - 1], chain[last], next) >= 0
  decreases last
  claim every i in 1..last + 1 { turn(chain[i - 1], chain[i], next) >= 0 }

  if last > 1 {
    left_around_corner(chain[last - 2], chain[last - 1], chain[last], next, is_rising)
    left_of_earlier_edges(chain, next, last - 1, spots, is_rising)
  }
}

proof fn pushing_keeps_chain(chain: [Spot], next: Spot, spots: [Spot], is_rising: Bool) {
  require is_chain(chain, spots, is_rising), chain.size > 0 or spots.size == 0
  require every spot in spots { rank(spot, is_rising) < rank(next, is_rising) }
  require chain.size == 0 or can_lead(chain[chain.size - 1], next, spots, is_rising)
  require chain.size == 0
    or every spot in spots { rank(chain[0], is_rising) <= rank(spot, is_rising) }
  require chain.size < 2 or turn(chain[chain.size - 2], chain[chain.size - 1], next) > 0
  claim is_chain(chain + [next], spots + [next], is_rising)

  if chain.size > 0 {
    last = chain[chain.size - 1]
    if chain.size >= 2 {
      from = chain[chain.size - 2]
      left_of_earlier_edges(chain, next, chain.size - 1, spots, is_rising)
      prove every spot in spots { turn(last, next, spot) >= 0 } by {
        left_around_corner(from, last, next, spot, is_rising)
      }
    }
  }
}

proof fn few_spots_are_a_hull(spots: [Spot]) {
  require spots.size < 3, is_ordered(spots, true)
  claim is_hull(spots, spots)
}

proof fn same_spots_same_hull(hull: [Spot], spots: [Spot], others: [Spot]) {
  require is_hull(hull, spots)
  require every spot in spots { others.has(spot) }
  require every spot in others { spots.has(spot) }
  claim is_hull(hull, others)
}

// Three spots on one line make no turn.
proof fn in_line(from: Spot, to: Spot, a: Spot, b: Spot, c: Spot) {
  require from != to, turn(from, to, a) == 0, turn(from, to, b) == 0, turn(from, to, c) == 0
  claim turn(a, b, c) == 0

  prove turn(a, b, c) * (to.x - from.x)
    == (turn(from, to, c) - turn(from, to, a)) * (b.x - a.x)
      - (turn(from, to, b) - turn(from, to, a)) * (c.x - a.x)
  prove turn(a, b, c) * (to.y - from.y)
    == (turn(from, to, c) - turn(from, to, a)) * (b.y - a.y)
      - (turn(from, to, b) - turn(from, to, a)) * (c.y - a.y)
}

// If the hull went back the way it came where the chains meet, every spot would be on that line.
proof fn ends_turn_left(
  from: Spot,
  via: Spot,
  to: Spot,
  bend: [Spot],
  spots: [Spot],
  is_rising: Bool,
) {
  require is_edge(from, via, spots), is_edge(via, to, spots), spots.has(to)
  require rank(from, is_rising) < rank(via, is_rising), rank(to, is_rising) < rank(via, is_rising)
  require bend.size >= 3, spots.has(bend[0]), spots.has(bend[1]), spots.has(bend[2])
  require turn(bend[0], bend[1], bend[2]) > 0
  claim turn(from, via, to) > 0

  if turn(from, via, to) == 0 {
    prove every spot in spots { turn(from, via, spot) == 0 } by {
      turning_back(from, via, to, spot, is_rising)
    }

    in_line(from, via, bend[0], bend[1], bend[2])
  }
}

proof fn turning_back(from: Spot, via: Spot, to: Spot, spot: Spot, is_rising: Bool) {
  require rank(from, is_rising) < rank(via, is_rising), rank(to, is_rising) < rank(via, is_rising)
  require turn(from, via, to) == 0, turn(via, to, spot) >= 0
  claim turn(from, via, spot) <= 0

  middle = rank(via, is_rising)
  prove turn(from, via, spot) * (rank(to, is_rising) - middle)
    == turn(from, via, to) * (rank(spot, is_rising) - middle)
      + turn(via, to, spot) * (middle - rank(from, is_rising))
}

proof fn chains_make_a_hull(lower: [Spot], upper: [Spot], spots: [Spot]) {
  require lower.size >= 2, upper.size >= 2
  require is_chain(lower, spots, true), is_chain(upper, spots, false)
  require lower[lower.size - 1] == upper[0], upper[upper.size - 1] == lower[0]
  claim is_hull(lower[..lower.size - 1] + upper[..upper.size - 1], spots)

  hull = lower[..lower.size - 1] + upper[..upper.size - 1]
  seam = lower.size - 1
  if hull.size > 2 {
    bend = if lower.size > 2 { lower } else { upper }
    ends_turn_left(lower[seam - 1], upper[0], upper[1], bend, spots, true)
    ends_turn_left(upper[upper.size - 2], lower[0], lower[1], bend, spots, false)
  }
}
