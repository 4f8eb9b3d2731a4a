// Finds which way the smallest rectangle around a footprint lies. All of the arithmetic is on whole
// numbers, so points that are in line, or nearly so, can't confuse it.

must only panic explicitly

part proofs/hulls, proofs/rotation, proofs/rectangles

// About 537 m, which is beyond anything that a camera can report.
pub const reach = 1 << 29

// In micrometers.
pub type Coordinate = Int where -reach <= it <= reach
type Offset = Int where -2 * reach <= it <= 2 * reach

// A place on the table.
pub data Spot { x: Coordinate, y: Coordinate }

// A direction on the table, as a vector of any length but zero.
pub data Heading { x: Offset, y: Offset } where x != 0 or y != 0

// How far the spot lies in this direction, multiplied by the heading's own length.
pub fn Heading.along(self, spot: Spot) -> Int {
  claim result == @direction().along(spot)

  @x * spot.x + @y * spot.y
}

// The heading that's a quarter turn from this one, from x toward y.
pub fn Heading.turned(self) -> Heading { Heading { x: -@y, y: @x } }

pub fn Heading.length_squared(self) -> Int {
  claim result > 0

  @x * @x + @y * @y
}

// Like a heading, but with no limit on its size, so it can be as near to any angle as you like.
pub spec data Direction { x: Int, y: Int }

pub spec fn Heading.direction(self) -> Direction { Direction { x: @x, y: @y } }
pub spec fn Direction.turned(self) -> Direction { Direction { x: -@y, y: @x } }

pub spec fn Direction.along(self, spot: Spot) -> Int {
  opaque
  @x * spot.x + @y * spot.y
}

// The most that `along` gives for any of the spots.
pub spec fn farthest(spots: [Spot], direction: Direction) -> Int {
  opaque

  claim every spot in spots { direction.along(spot) <= result }
  claim spots.size == 0 or any spot in spots { direction.along(spot) == result }

  last = spots.last() else return 0
  if spots.size == 1 { return direction.along(last) }
  max(direction.along(last), farthest(spots[..spots.size - 1], direction))
}

pub spec fn extent(spots: [Spot], direction: Direction) -> Int {
  farthest(spots, direction) + farthest(spots, direction.turned().turned())
}

// The area of the rectangle that just surrounds the spots and has a side in this direction, in
// whole square micrometers.
pub spec fn area_along(spots: [Spot], direction: Direction) -> Int {
  opaque
  scale = direction.x * direction.x + direction.y * direction.y
  if scale == 0 { return 0 }
  extent(spots, direction) * extent(spots, direction.turned()) / scale
}

// Whether no rectangle around the spots has less area, however it's turned.
pub spec fn is_tightest(direction: Direction, spots: [Spot]) -> Bool {
  every other: Direction {
    if other.x != 0 or other.y != 0 { area_along(spots, direction) <= area_along(spots, other) }
  }
}

// Returns the direction of one side of the rectangle with the least area around the spots. Of two
// with the same area, to a square micrometer, it prefers the one whose longer side is shorter.
pub fn tightest_heading(take spots: List<Spot>) -> Heading {
  spec all = old spots
  claim is_tightest(result.direction(), all)

  hull = convex_hull(spots)
  if hull.size < 2 {
    proof one_spot_is_tightest(hull, all, Direction { x: 1, y: 0 })
    return Heading { x: 1, y: 0 }
  }

  // The smallest rectangle has a side on an edge of the hull. As that side goes around the hull,
  // the corners that touch the other three only move forward.
  var best = edge_from(hull, 0), least = (i128.max_value(), i128.max_value())
  var front = 0, side = 0, back = 0
  for at, corner in hull {
    invariant if at == 0 {
      front == 0 and least.0 == i128.max_value()
    } else {
      least.0 == area_along(all, best.direction()) and are_touching(hull, at - 1, front, side, back)
    }

    invariant every done in 0..at { least.0 <= area_along(all, edge_at(hull, done)) }

    edge = edge_from(hull, at)
    inward = edge.turned()
    spec before = (front, side, back)
    front = climb(hull, front, edge)
    side = climb(hull, if at == 0 { front } else { side }, inward)
    back = climb(hull, if at == 0 { side } else { back }, inward.turned())
    proof if at == 0 {
      calipers_close(hull, all, front, side, back)
    } else {
      calipers_advance(hull, all, at, before.0, before.1, before.2, front, side, back)
    }

    length = i128(edge.along(hull[front]) - edge.along(hull[back]))
    width = i128(inward.along(hull[side]) - inward.along(corner))
    longer = max(length, width)
    cost = (length * width / edge.length_squared(), longer * longer / edge.length_squared())
    proof calipers_measure(hull, all, at, front, side, back)
    prove edge.direction() == edge_at(hull, at)
    prove length == extent_between(edge.direction(), hull[back], hull[front])
    prove width == extent_between(inward.direction(), corner, hull[side])
    prove cost.0 == area_along(all, edge_at(hull, at))
    if cost < least { (best, least) = (edge, cost) }
  }

  proof best_edge_is_tightest(hull, all, best.direction())
  best
}

fn next_corner(hull: [Spot], at: Int) -> Int {
  require 0 <= at < hull.size

  if at + 1 == hull.size { 0 } else { at + 1 }
}

fn edge_from(hull: [Spot], at: Int) -> Heading {
  require 0 <= at < hull.size
  claim result.direction() == edge_at(hull, at)

  (from, to) = (hull[at], hull[next_corner(hull, at)])
  if from == to { panic("a hull's corners are all different") }
  Heading { x: to.x - from.x, y: to.y - from.y }
}

// Goes forward around the hull for as long as that leads farther in the given direction.
fn climb(hull: [Spot], start: Int, heading: Heading) -> Int {
  require 0 <= start < hull.size
  claim has_climbed(hull, start, result, heading.direction())

  var at = start
  while heading.along(hull[next_corner(hull, at)]) > heading.along(hull[at]) {
    decreases (1 << 60) - heading.along(hull[at])

    at = next_corner(hull, at)
  }

  at
}

// It's positive if `to` is left of the line from `from` through `via`, and 0 if it's on that line.
spec fn turn(from: Spot, via: Spot, to: Spot) -> Int {
  opaque
  (via.x - from.x) * (to.y - from.y) - (via.y - from.y) * (to.x - from.x)
}

spec fn next_index(hull: [Spot], at: Int) -> Int {
  if at + 1 == hull.size { 0 } else { at + 1 }
}

// Whether no spot is to the right of the line through two different ones.
spec fn is_edge(from: Spot, to: Spot, spots: [Spot]) -> Bool {
  from != to and every spot in spots { turn(from, to, spot) >= 0 }
}

// Whether an edge leaves this corner, and the hull turns left at its end unless it's just a line.
spec fn is_side(hull: [Spot], at: Int, spots: [Spot]) -> Bool {
  require 0 <= at < hull.size

  via = next_index(hull, at)
  is_edge(hull[at], hull[via], spots)
    and (hull.size == 2 or turn(hull[at], hull[via], hull[next_index(hull, via)]) > 0)
}

spec fn is_hull(hull: [Spot], spots: [Spot]) -> Bool {
  if hull.size < 2 {
    return every spot in spots { hull.size == 1 and spot == hull[0] }
  }

  every at in 0..hull.size { spots.has(hull[at]) and is_side(hull, at, spots) }
}

// Returns the hull's corners in counterclockwise order, with none repeated and no three in line.
// This is Andrew's monotone chain.
fn convex_hull(take spots: List<Spot>) -> List<Spot> {
  claim is_hull(result, old spots)

  spots.sort_by_int(spot => spot.x * (2 * reach + 1) + spot.y)
  spots.dedup()
  prove is_ordered(spots, true)
  prove every spot in spots { (old spots).has(spot) }
  prove every spot in old spots { spots.has(spot) }
  if spots.size < 3 {
    proof few_spots_are_a_hull(spots)
    return spots
  }

  spec rising = spots
  var lower = chain_through(spots)
  spots.reverse()
  var upper = chain_through(spots)
  proof chains_make_a_hull(lower, upper, rising)

  // Each chain ends where the other begins.
  _ = lower.pop()
  _ = upper.pop()
  proof same_spots_same_hull(lower + upper, rising, old spots)
  lower + upper
}

// Returns the part of the hull that leads from the first spot to the last.
fn chain_through(spots: [Spot]) -> List<Spot> {
  proved require spots.size >= 2
  spec is_rising = rank(spots[0], true) < rank(spots[1], true)
  proved require is_ordered(spots, is_rising)
  claim is_chain(result, spots, is_rising)
  claim result.size >= 2
    and result[0] == spots[0]
    and result[result.size - 1] == spots[spots.size - 1]

  var chain = List<Spot>()
  for at, spot in spots {
    // The chain is the hull's side for the spots so far.
    invariant is_chain(chain, spots[..at], is_rising)
    invariant if at == 0 {
      chain.size == 0
    } else {
      chain.size >= 1 and chain[0] == spots[0] and chain[chain.size - 1] == spots[at - 1]
    }

    while chain.size >= 2 and not turns_left(chain[chain.size - 2], chain[chain.size - 1], spot) {
      proof dropping_keeps_lead(chain, spot, spots[..at], is_rising)
      _ = chain.pop()
    }

    proof pushing_keeps_chain(chain, spot, spots[..at], is_rising)
    chain.push(spot)
  }

  chain
}

fn turns_left(from: Spot, via: Spot, to: Spot) -> Bool {
  claim result == (turn(from, via, to) > 0)

  (via.x - from.x) * (to.y - from.y) > (via.y - from.y) * (to.x - from.x)
}
