// Why the smallest rectangle has a side on an edge of the hull (Freeman and Shapira, 1975).
//
// As a rectangle turns around the hull, it touches the same four corners until one of its sides
// meets an edge. Within such a fan of directions, its area is never less than at both ends.

part of calipers

// The directions from `from` counterclockwise to `to`.
spec data Fan { from: Direction, to: Direction }

spec fn Fan.has(self, direction: Direction) -> Bool {
  cross(@from, direction) >= 0 and cross(direction, @to) >= 0
}

// Whether the fan is under half a turn wide, and has the direction somewhere short of its end.
spec fn Fan.is_around(self, direction: Direction) -> Bool {
  cross(@from, @to) > 0 and cross(@from, direction) >= 0 and cross(direction, @to) > 0
}

spec fn Fan.turned(self) -> Fan { Fan { from: @from.turned(), to: @to.turned() } }

// Whether this spot is the farthest in both of the fan's end directions.
spec fn Fan.rests_on(self, corner: Spot, spots: [Spot]) -> Bool {
  spots.has(corner)
    and farthest(spots, @from) == @from.along(corner)
    and farthest(spots, @to) == @to.along(corner)
}

spec fn Fan.has_area(self, least: Int, spots: [Spot]) -> Bool {
  area_along(spots, @from) >= least and area_along(spots, @to) >= least
}

spec fn edges_have_area(hull: [Spot], least: Int, spots: [Spot]) -> Bool {
  every at in 0..hull.size { area_along(spots, edge_at(hull, at)) >= least }
}

spec fn square(direction: Direction) -> Int {
  direction.x * direction.x + direction.y * direction.y
}

pub proof fn extent_is_span(spots: [Spot], direction: Direction, low: Int, high: Int) {
  require every spot in spots { low <= direction.along(spot) <= high }
  require any spot in spots { direction.along(spot) == low }
  require any spot in spots { direction.along(spot) == high }
  claim extent(spots, direction) == high - low
}

pub proof fn turning_keeps_area(spots: [Spot], direction: Direction) {
  claim area_along(spots, direction.turned()) == area_along(spots, direction)
  claim extent(spots, direction.turned().turned()) == extent(spots, direction)
}

proof fn nothing_is_negative(spots: [Spot], direction: Direction) {
  claim extent(spots, direction) >= 0, extent(spots, direction.turned()) >= 0
  claim area_along(spots, direction) >= 0
}

// A direction in a fan is a weighted sum of its ends.
proof fn mixing(fan: Fan, direction: Direction, spot: Spot) {
  claim cross(fan.from, fan.to) * direction.along(spot)
    == cross(direction, fan.to) * fan.from.along(spot)
      + cross(fan.from, direction) * fan.to.along(spot)
}

proof fn farthest_across_fan(fan: Fan, direction: Direction, corner: Spot, spots: [Spot]) {
  require fan.rests_on(corner, spots), cross(fan.from, fan.to) > 0, fan.has(direction)
  claim farthest(spots, direction) == direction.along(corner)

  mixing(fan, direction, corner)
  prove every spot in spots { direction.along(spot) <= direction.along(corner) } by {
    mixing(fan, direction, spot)
  }
}

// The fan that two others share, which is from the later start to the earlier end.
spec fn overlap(a: Fan, b: Fan) -> Fan {
  Fan {
    from: if cross(a.from, b.from) >= 0 { b.from } else { a.from },
    to: if cross(b.to, a.to) >= 0 { b.to } else { a.to },
  }
}

proof fn crossing(a: Direction, b: Direction, c: Direction, d: Direction) {
  claim cross(a, b) * cross(c, d) + cross(b, c) * cross(a, d) == cross(a, c) * cross(b, d)
}

proof fn ends_are_in_order(a: Fan, b: Fan, direction: Direction) {
  require a.is_around(direction), b.is_around(direction)
  claim if cross(a.from, b.from) >= 0 { cross(b.from, a.to) > 0 }
  claim if cross(b.to, a.to) >= 0 { cross(a.from, b.to) > 0 }

  crossing(a.from, b.from, direction, a.to)
  crossing(b.from, direction, b.to, a.to)
  crossing(a.from, direction, b.to, a.to)
}

// Whether all of the fan `inner` is in `outer`.
spec fn is_inside(inner: Fan, outer: Fan) -> Bool { outer.has(inner.from) and outer.has(inner.to) }

proof fn overlap_is_inside(a: Fan, b: Fan, direction: Direction) {
  require a.is_around(direction), b.is_around(direction)
  claim overlap(a, b).is_around(direction), is_inside(overlap(a, b), a), is_inside(overlap(a, b), b)

  ends_are_in_order(a, b, direction)
  ends_are_in_order(b, a, direction)
}

// Whether one spot is the farthest all the way across the fan.
spec fn Fan.is_steady(self, spots: [Spot]) -> Bool {
  any corner in spots { @rests_on(corner, spots) }
}

// Whether that's so for this many of a rectangle's sides, going clockwise.
spec fn Fan.has_steady_sides(self, count: Int, spots: [Spot]) -> Bool {
  decreases count

  count <= 0
    or (@is_steady(spots) and @turned().turned().turned().has_steady_sides(count - 1, spots))
}

proof fn fan_turns(fan: Fan, direction: Direction) {
  claim fan.turned().has(direction.turned()) == fan.has(direction)
  claim fan.turned().is_around(direction.turned()) == fan.is_around(direction)
  claim cross(fan.from.turned(), fan.to.turned()) == cross(fan.from, fan.to)
  claim cross(fan.from.turned(), direction.turned()) == cross(fan.from, direction)
  claim cross(direction.turned(), fan.to.turned()) == cross(direction, fan.to)
}

proof fn inner_fan_is_steady(inner: Fan, outer: Fan, count: Int, spots: [Spot]) {
  require is_inside(inner, outer),
    cross(outer.from, outer.to) > 0,
    outer.has_steady_sides(count, spots)
  decreases count
  claim inner.has_steady_sides(count, spots)

  if count > 0 {
    prove every corner in spots {
      if outer.rests_on(corner, spots) { inner.rests_on(corner, spots) }
    } by {
      // Both ends of the inner fan are in the outer one, so they rest on its corner.
      farthest_across_fan(outer, inner.from, corner, spots)
      farthest_across_fan(outer, inner.to, corner, spots)
    }

    inner_fan_is_steady(
      inner.turned().turned().turned(),
      outer.turned().turned().turned(),
      count - 1,
      spots,
    )
  }
}

// The directions in which a corner is the farthest, which are between its edges' outward normals.
spec fn fan_at(hull: [Spot], at: Int) -> Fan {
  require 0 <= at < hull.size

  Fan { from: edge_at(hull, previous_index(hull, at)), to: edge_at(hull, at) }
    .turned()
    .turned()
    .turned()
}

proof fn normal_basics(from: Spot, to: Spot, direction: Direction) {
  normal = between(from, to).turned().turned().turned()
  claim cross(normal, direction) == extent_between(direction, from, to)
  claim cross(direction, normal) == -extent_between(direction, from, to)
  claim normal.along(from) == normal.along(to),
    normal.along(from) == -between(from, to).turned().along(from)
}

proof fn corner_has_fan(hull: [Spot], at: Int, direction: Direction, least: Int, spots: [Spot]) {
  require is_hull(hull, spots), hull.size > 2, edges_have_area(hull, least, spots)
  require is_peak(hull, at, direction), gain(hull, at, direction) < 0

  fan = fan_at(hull, at)
  claim fan.is_around(direction), fan.is_steady(spots), fan.has_area(least, spots)

  before = previous_index(hull, at)
  (from, via, to) = (hull[before], hull[at], hull[next_index(hull, at)])
  corner_is_convex(hull, spots, at)
  normal_basics(from, via, direction)
  normal_basics(via, to, direction)
  prove cross(fan.from, fan.to) == turn(from, via, to)
  edge_is_farthest(from, via, spots)
  edge_is_farthest(via, to, spots)
  prove area_along(spots, edge_at(hull, before)) >= least
    and area_along(spots, edge_at(hull, at)) >= least
  turning_keeps_area(spots, fan.from)
}

proof fn level_edges_make_no_turn(from: Spot, via: Spot, to: Spot, direction: Direction) {
  require direction.x != 0 or direction.y != 0, turn(from, via, to) > 0
  claim extent_between(direction, from, via) != 0 or extent_between(direction, via, to) != 0

  (first, second) = (extent_between(direction, from, via), extent_between(direction, via, to))
  prove turn(from, via, to) * direction.x == first * (to.y - via.y) - second * (via.y - from.y)
  prove turn(from, via, to) * direction.y == second * (via.x - from.x) - first * (to.x - via.x)
}

// The first corner that's as far as any in this direction.
spec fn highest(hull: [Spot], count: Int, direction: Direction) -> Int {
  require 0 < count <= hull.size
  decreases count
  claim 0 <= result < count
  claim every at in 0..count { direction.along(hull[at]) <= direction.along(hull[result]) }

  if count == 1 { return 0 }
  best = highest(hull, count - 1, direction)
  if direction.along(hull[count - 1]) > direction.along(hull[best]) { count - 1 } else { best }
}

// Where an edge is level at the top, this is the corner at its end.
spec fn last_peak(hull: [Spot], direction: Direction) -> Int {
  require hull.size > 0

  at = highest(hull, hull.size, direction)
  if gain(hull, at, direction) == 0 { next_index(hull, at) } else { at }
}

proof fn last_peak_falls(hull: [Spot], direction: Direction, spots: [Spot]) {
  require is_hull(hull, spots), hull.size > 2, direction.x != 0 or direction.y != 0

  at = last_peak(hull, direction)
  claim is_peak(hull, at, direction), gain(hull, at, direction) < 0

  level_edges_make_no_turn(
    hull[previous_index(hull, at)],
    hull[at],
    hull[next_index(hull, at)],
    direction,
  )
}

// A fan around the direction in which this many of a rectangle's sides are steady.
spec fn fan_around(hull: [Spot], direction: Direction, count: Int) -> Fan {
  opaque

  require hull.size > 0
  decreases count

  fan = fan_at(hull, last_peak(hull, direction))
  if count <= 1 { return fan }
  overlap(fan, fan_around(hull, direction.turned().turned().turned(), count - 1).turned())
}

proof fn direction_has_fan(
  hull: [Spot],
  direction: Direction,
  count: Int,
  least: Int,
  spots: [Spot],
) {
  require is_hull(hull, spots), hull.size > 2, edges_have_area(hull, least, spots)
  require direction.x != 0 or direction.y != 0, count >= 1
  decreases count

  fan = fan_around(hull, direction, count)
  claim fan.is_around(direction), fan.has_steady_sides(count, spots), fan.has_area(least, spots)

  last_peak_falls(hull, direction, spots)
  corner_has_fan(hull, last_peak(hull, direction), direction, least, spots)
  if count > 1 {
    own = fan_at(hull, last_peak(hull, direction))
    right = direction.turned().turned().turned()
    others = fan_around(hull, right, count - 1)
    direction_has_fan(hull, right, count - 1, least, spots)
    fan_turns(others, right)
    turning_keeps_area(spots, others.from)
    turning_keeps_area(spots, others.to)
    overlap_is_inside(own, others.turned(), direction)
    inner_fan_is_steady(fan, own, 1, spots)
    back = fan.turned().turned().turned()
    fan_turns(others, back.from)
    fan_turns(others, back.to)
    inner_fan_is_steady(back, others, count - 1, spots)
  }
}

// In a steady fan, the farthest reach is at least a weighted sum of those at its ends.
proof fn reach_across_fan(fan: Fan, direction: Direction, spots: [Spot]) {
  require fan.is_steady(spots), fan.is_around(direction)
  claim cross(fan.from, fan.to) * farthest(spots, direction)
    == cross(direction, fan.to) * farthest(spots, fan.from)
      + cross(fan.from, direction) * farthest(spots, fan.to)

  if spots.first_where(corner => fan.rests_on(corner, spots)) is some(corner) {
    farthest_across_fan(fan, direction, corner, spots)
    mixing(fan, direction, corner)
  }
}

proof fn extent_across_fan(fan: Fan, direction: Direction, spots: [Spot]) {
  require fan.is_steady(spots), fan.turned().turned().is_steady(spots), fan.is_around(direction)
  claim cross(fan.from, fan.to) * extent(spots, direction)
    == cross(direction, fan.to) * extent(spots, fan.from)
      + cross(fan.from, direction) * extent(spots, fan.to)

  fan_turns(fan, direction)
  fan_turns(fan.turned(), direction.turned())
  reach_across_fan(fan, direction, spots)
  reach_across_fan(fan.turned().turned(), direction.turned().turned(), spots)
}

// The means' inequality bounds the cross terms of the area of a mix of two rectangles.
proof fn cross_terms(
  lengths: (Int, Int),
  widths: (Int, Int),
  scales: (Int, Int),
  dot: Int,
  least: Int,
) {
  require lengths.0 >= 0,
    lengths.1 >= 0,
    widths.0 >= 0,
    widths.1 >= 0,
    scales.0 >= 0,
    scales.1 >= 0,
    least >= 0
  require lengths.0 * widths.0 >= least * scales.0, lengths.1 * widths.1 >= least * scales.1
  require dot * dot <= scales.0 * scales.1
  claim lengths.0 * widths.1 + lengths.1 * widths.0 >= 2 * least * dot

  (a, b) = (lengths.0 * widths.1, lengths.1 * widths.0)
  mul_monotonic(dot * dot, scales.0 * scales.1, least * least)
  prove (a - b) * (a - b) >= 0
  prove (2 * least * dot) * (2 * least * dot) <= (a + b) * (a + b)
}

proof fn area_is_at_least(direction: Direction, least: Int, spots: [Spot]) {
  require direction.x != 0 or direction.y != 0
  claim (area_along(spots, direction) >= least)
    == (extent(spots, direction) * extent(spots, direction.turned()) >= least * square(direction))

  nothing_is_negative(spots, direction)
}

proof fn mixed_area(
  lengths: (Int, Int),
  widths: (Int, Int),
  scales: (Int, Int),
  dot: Int,
  least: Int,
  a: Int,
  b: Int,
) {
  require lengths.0 * widths.0 >= least * scales.0, lengths.1 * widths.1 >= least * scales.1
  require lengths.0 * widths.1 + lengths.1 * widths.0 >= 2 * least * dot, a >= 0, b >= 0
  claim (a * lengths.0 + b * lengths.1) * (a * widths.0 + b * widths.1)
    >= least * (a * a * scales.0 + b * b * scales.1 + 2 * a * b * dot)
}

proof fn fan_lengths(fan: Fan, direction: Direction) {
  dot = fan.from.x * fan.to.x + fan.from.y * fan.to.y
  (a, b, whole) = (cross(direction, fan.to), cross(fan.from, direction), cross(fan.from, fan.to))
  claim dot * dot + whole * whole == square(fan.from) * square(fan.to)
  claim whole * whole * square(direction)
    == a * a * square(fan.from) + b * b * square(fan.to) + 2 * a * b * dot
}

proof fn scaled_area(
  whole: Int,
  sides: (Int, Int),
  mixed: (Int, Int),
  least: Int,
  scale: Int,
  mixed_scale: Int,
) {
  require whole > 0, whole * sides.0 == mixed.0, whole * sides.1 == mixed.1
  require whole * whole * scale == mixed_scale, mixed.0 * mixed.1 >= least * mixed_scale
  claim sides.0 * sides.1 >= least * scale
}

proof fn area_across_fan(fan: Fan, direction: Direction, least: Int, spots: [Spot]) {
  require fan.is_around(direction),
    fan.has_steady_sides(4, spots),
    fan.has_area(least, spots),
    least >= 0
  claim area_along(spots, direction) >= least

  fan_turns(fan, direction)
  extent_across_fan(fan, direction, spots)
  extent_across_fan(fan.turned(), direction.turned(), spots)
  nothing_is_negative(spots, fan.from)
  nothing_is_negative(spots, fan.to)
  area_is_at_least(fan.from, least, spots)
  area_is_at_least(fan.to, least, spots)
  area_is_at_least(direction, least, spots)

  lengths = (extent(spots, fan.from), extent(spots, fan.to))
  widths = (extent(spots, fan.from.turned()), extent(spots, fan.to.turned()))
  scales = (square(fan.from), square(fan.to))
  dot = fan.from.x * fan.to.x + fan.from.y * fan.to.y
  fan_lengths(fan, direction)
  cross_terms(lengths, widths, scales, dot, least)
  (a, b) = (cross(direction, fan.to), cross(fan.from, direction))
  mixed_area(lengths, widths, scales, dot, least, a, b)
  sides = (extent(spots, direction), extent(spots, direction.turned()))
  mixed = (a * lengths.0 + b * lengths.1, a * widths.0 + b * widths.1)
  mixed_scale = a * a * scales.0 + b * b * scales.1 + 2 * a * b * dot
  scaled_area(cross(fan.from, fan.to), sides, mixed, least, square(direction), mixed_scale)
}

proof fn flat_is_tightest(direction: Direction, spots: [Spot]) {
  require area_along(spots, direction) <= 0
  claim is_tightest(direction, spots)

  prove every other: Direction { area_along(spots, other) >= 0 } by {
    nothing_is_negative(spots, other)
  }
}

proof fn one_spot_is_tightest(hull: [Spot], spots: [Spot], direction: Direction) {
  require is_hull(hull, spots), hull.size < 2
  claim is_tightest(direction, spots)

  if spots.size > 0 { along_opposite(direction, spots[0]) }
  flat_is_tightest(direction, spots)
}

proof fn best_edge_is_tightest(hull: [Spot], spots: [Spot], best: Direction) {
  least = area_along(spots, best)

  require is_hull(hull, spots), hull.size >= 2, edges_have_area(hull, least, spots)

  claim is_tightest(best, spots)

  nothing_is_negative(spots, best)
  if hull.size == 2 {
    line_is_flat(hull, spots, 0)
    unfold area_along(spots, edge_at(hull, 0))
    flat_is_tightest(best, spots)
  } else {
    prove every other: Direction {
      if other.x != 0 or other.y != 0 { least <= area_along(spots, other) }
    } by {
      direction_has_fan(hull, other, 4, least, spots)
      area_across_fan(fan_around(hull, other, 4), other, least, spots)
    }
  }
}
