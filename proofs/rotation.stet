// Why the calipers, which only move forward, touch the farthest spots at every edge of the hull.

part of calipers

spec fn cross(a: Direction, b: Direction) -> Int {
  opaque
  a.x * b.y - a.y * b.x
}

spec fn between(from: Spot, to: Spot) -> Direction {
  Direction { x: to.x - from.x, y: to.y - from.y }
}

spec fn previous_index(hull: [Spot], at: Int) -> Int {
  if at == 0 { hull.size - 1 } else { at - 1 }
}

spec fn edge_at(hull: [Spot], at: Int) -> Direction {
  require 0 <= at < hull.size

  between(hull[at], hull[next_index(hull, at)])
}

spec fn extent_between(direction: Direction, from: Spot, to: Spot) -> Int {
  direction.along(to) - direction.along(from)
}

// How much farther in this direction the edge that leaves a corner leads.
spec fn gain(hull: [Spot], at: Int, direction: Direction) -> Int {
  require 0 <= at < hull.size

  extent_between(direction, hull[at], hull[next_index(hull, at)])
}

spec fn is_peak(hull: [Spot], at: Int, direction: Direction) -> Bool {
  0 <= at < hull.size
    and gain(hull, previous_index(hull, at), direction) >= 0
    and gain(hull, at, direction) <= 0
}

// Whether a climb ended at the top of a rise, or stayed where it was since there was none.
spec fn has_climbed(hull: [Spot], start: Int, end: Int, direction: Direction) -> Bool {
  0 <= end < hull.size
    and gain(hull, end, direction) <= 0
    and (end == start or is_peak(hull, end, direction))
}

// Whether the three corners are the peaks ahead of, across from and behind this edge.
spec fn are_touching(hull: [Spot], at: Int, front: Int, side: Int, back: Int) -> Bool {
  require 0 <= at < hull.size

  edge = edge_at(hull, at)
  hull.size == 2
    or (is_peak(hull, front, edge)
      and is_peak(hull, side, edge.turned())
      and is_peak(hull, back, edge.turned().turned()))
}

proof fn corner_is_convex(hull: [Spot], spots: [Spot], at: Int) {
  require is_hull(hull, spots), hull.size > 2, 0 <= at < hull.size

  (from, via, to) = (hull[previous_index(hull, at)], hull[at], hull[next_index(hull, at)])
  claim turn(from, via, to) > 0, is_edge(from, via, spots), is_edge(via, to, spots), spots.has(via)
}

proof fn peak_turns(from: Spot, via: Spot, to: Spot, was: Direction, now: Direction) {
  require turn(from, via, to) > 0, cross(was, now) > 0
  require extent_between(was, from, via) >= 0, extent_between(was, via, to) <= 0
  claim extent_between(now, via, to) > 0 or extent_between(now, from, via) >= 0

  prove extent_between(was, from, via) * extent_between(now, via, to)
      - extent_between(was, via, to) * extent_between(now, from, via)
    == cross(was, now) * turn(from, via, to)
}

// After less than half a turn to the left, a climb from the old peak ends at the new one.
proof fn climb_finds_peak(
  hull: [Spot],
  spots: [Spot],
  start: Int,
  end: Int,
  was: Direction,
  now: Direction,
) {
  require is_hull(hull, spots), hull.size > 2, cross(was, now) > 0
  require is_peak(hull, start, was), has_climbed(hull, start, end, now)
  claim is_peak(hull, end, now)

  peak_turns(
    hull[previous_index(hull, start)],
    hull[start],
    hull[next_index(hull, start)],
    was,
    now,
  )
}

proof fn turning_basics(a: Direction, b: Direction) {
  claim cross(a.turned(), b.turned()) == cross(a, b), cross(a, b) == -cross(b, a), cross(a, a) == 0
  claim if a.x != 0 or a.y != 0 { cross(a, a.turned()) > 0 }
}

proof fn edge_basics(from: Spot, via: Spot, to: Spot) {
  claim cross(between(from, via), between(via, to)) == turn(from, via, to)
  claim extent_between(between(from, via).turned(), from, to) == turn(from, via, to)
  claim extent_between(between(from, via), from, via)
    == cross(between(from, via), between(from, via).turned())
}

proof fn calipers_close(hull: [Spot], spots: [Spot], front: Int, side: Int, back: Int) {
  require is_hull(hull, spots), hull.size >= 2

  edge = edge_at(hull, 0)

  require has_climbed(hull, 0, front, edge), has_climbed(hull, front, side, edge.turned())
  require has_climbed(hull, side, back, edge.turned().turned())

  claim are_touching(hull, 0, front, side, back)

  if hull.size > 2 {
    turning_basics(edge, edge.turned())
    edge_basics(hull[0], hull[1], hull[1])
    climb_finds_peak(hull, spots, front, side, edge, edge.turned())
    climb_finds_peak(hull, spots, side, back, edge.turned(), edge.turned().turned())
  }
}

proof fn calipers_advance(
  hull: [Spot],
  spots: [Spot],
  at: Int,
  old_front: Int,
  old_side: Int,
  old_back: Int,
  front: Int,
  side: Int,
  back: Int,
) {
  require is_hull(hull, spots),
    0 < at < hull.size,
    are_touching(hull, at - 1, old_front, old_side, old_back)

  (was, now) = (edge_at(hull, at - 1), edge_at(hull, at))

  require has_climbed(hull, old_front, front, now), has_climbed(hull, old_side, side, now.turned())
  require has_climbed(hull, old_back, back, now.turned().turned())

  claim are_touching(hull, at, front, side, back)

  if hull.size > 2 {
    climb_finds_peak(hull, spots, old_front, front, was, now)
    climb_finds_peak(hull, spots, old_side, side, was.turned(), now.turned())
    climb_finds_peak(hull, spots, old_back, back, was.turned().turned(), now.turned().turned())
  }
}

proof fn nothing_is_past_peak(from: Spot, via: Spot, to: Spot, spot: Spot, direction: Direction) {
  require turn(from, via, to) > 0, turn(from, via, spot) >= 0, turn(via, to, spot) >= 0
  require extent_between(direction, from, via) >= 0, extent_between(direction, via, to) <= 0
  claim direction.along(spot) <= direction.along(via)

  prove extent_between(direction, via, spot) * turn(from, via, to)
    == turn(from, via, spot) * extent_between(direction, via, to)
      - turn(via, to, spot) * extent_between(direction, from, via)
}

proof fn peak_is_farthest(hull: [Spot], spots: [Spot], at: Int, direction: Direction) {
  require is_hull(hull, spots), hull.size > 2, is_peak(hull, at, direction)
  claim farthest(spots, direction) == direction.along(hull[at])

  (from, via, to) = (hull[previous_index(hull, at)], hull[at], hull[next_index(hull, at)])
  prove every spot in spots { direction.along(spot) <= direction.along(via) } by {
    nothing_is_past_peak(from, via, to, spot, direction)
  }
}

proof fn along_opposite(direction: Direction, spot: Spot) {
  claim direction.turned().turned().along(spot) == -direction.along(spot)
}

// No spot lies beyond an edge, which is to say in the direction that's a quarter turn to its right.
proof fn edge_is_farthest(from: Spot, to: Spot, spots: [Spot]) {
  require is_edge(from, to, spots), spots.has(from)

  inward = between(from, to).turned()
  claim farthest(spots, inward.turned().turned()) == -inward.along(from)

  prove every spot in spots { inward.turned().turned().along(spot) <= -inward.along(from) }
}

// A hull with two corners is a line, and has no width.
proof fn line_is_flat(hull: [Spot], spots: [Spot], at: Int) {
  require is_hull(hull, spots), hull.size == 2, 0 <= at < 2

  inward = edge_at(hull, at).turned()
  claim extent(spots, inward) == 0, inward.along(hull[0]) == inward.along(hull[1])

  (from, to) = (hull[at], hull[1 - at])
  prove every spot in spots { inward.along(spot) == inward.along(from) }
}

proof fn calipers_measure(hull: [Spot], spots: [Spot], at: Int, front: Int, side: Int, back: Int) {
  require is_hull(hull, spots),
    hull.size >= 2,
    0 <= at < hull.size,
    are_touching(hull, at, front, side, back)
  require 0 <= front < hull.size, 0 <= side < hull.size, 0 <= back < hull.size

  edge = edge_at(hull, at)
  claim edge.x * edge.x + edge.y * edge.y > 0
  claim area_along(spots, edge)
    == extent_between(edge, hull[back], hull[front])
      * extent_between(edge.turned(), hull[at], hull[side]) / (edge.x * edge.x + edge.y * edge.y)

  if hull.size == 2 {
    line_is_flat(hull, spots, at)
  } else {
    // Three of the rectangle's sides touch a peak, and the fourth lies on the edge.
    peak_is_farthest(hull, spots, front, edge)
    peak_is_farthest(hull, spots, side, edge.turned())  // This one is across from the edge.
    peak_is_farthest(hull, spots, back, edge.turned().turned())
    edge_is_farthest(hull[at], hull[next_index(hull, at)], spots)
  }
}
