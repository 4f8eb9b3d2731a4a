// Finds which way the smallest rectangle around a footprint lies. All of the arithmetic is on whole
// numbers, so points that are in line, or nearly so, can't confuse it.

must only panic explicitly

// About 537 m, which is beyond anything that a camera can report.
pub const reach = 1 << 29

// In micrometers.
pub type Coordinate = Int where -reach <= it <= reach
type Offset = Int where -2 * reach <= it <= 2 * reach

// A place on the table.
pub data Spot { x: Coordinate, y: Coordinate }

// A direction on the table, as a vector of any length but zero.
pub data Heading { x: Offset, y: Offset } where x != 0 or y != 0

// How far the spot lies in this direction, multiplied by the heading's own length.
pub fn Heading.along(self, spot: Spot) -> Int { @x * spot.x + @y * spot.y }

// The heading that's a quarter turn from this one, from x toward y.
pub fn Heading.turned(self) -> Heading { Heading { x: -@y, y: @x } }

pub fn Heading.length_squared(self) -> Int {
  claim result > 0

  @x * @x + @y * @y
}

// Returns the direction of one side of the rectangle with the least area around the spots. Of two
// with the same area, to a square micrometer, it prefers the one whose longer side is shorter.
pub fn tightest_heading(take spots: List<Spot>) -> Heading {
  hull = convex_hull(spots)
  if hull.size < 2 { return Heading { x: 1, y: 0 } }

  // The smallest rectangle has a side on an edge of the hull. As that side goes around the hull,
  // the corners that touch the other three only move forward.
  var best = edge_from(hull, 0), least = (i128.max_value(), i128.max_value())
  var front = 0, side = 0, back = 0
  for at, corner in hull {
    edge = edge_from(hull, at)
    inward = edge.turned()
    front = climb(hull, front, edge)
    side = climb(hull, if at == 0 { front } else { side }, inward)
    back = climb(hull, if at == 0 { side } else { back }, inward.turned())

    length = i128(edge.along(hull[front]) - edge.along(hull[back]))
    width = i128(inward.along(hull[side]) - inward.along(corner))
    longer = max(length, width)
    cost = (length * width / edge.length_squared(), longer * longer / edge.length_squared())
    if cost < least { (best, least) = (edge, cost) }
  }

  best
}

fn next_corner(hull: [Spot], at: Int) -> Int {
  require 0 <= at < hull.size

  if at + 1 == hull.size { 0 } else { at + 1 }
}

fn edge_from(hull: [Spot], at: Int) -> Heading {
  require 0 <= at < hull.size

  (from, to) = (hull[at], hull[next_corner(hull, at)])
  if from == to { panic("a hull's corners are all different") }
  Heading { x: to.x - from.x, y: to.y - from.y }
}

// Goes forward around the hull for as long as that leads farther in the given direction.
fn climb(hull: [Spot], start: Int, heading: Heading) -> Int {
  require 0 <= start < hull.size
  claim 0 <= result < hull.size

  var at = start
  while heading.along(hull[next_corner(hull, at)]) > heading.along(hull[at]) {
    at = next_corner(hull, at)
  }

  at
}

// Returns the hull's corners in counterclockwise order, with none repeated and no three in line.
// This is Andrew's monotone chain.
fn convex_hull(take spots: List<Spot>) -> List<Spot> {
  spots.sort_by_int(spot => spot.x * (2 * reach + 1) + spot.y)
  spots.dedup()
  if spots.size < 3 { return spots }

  var lower = List<Spot>(), upper = List<Spot>()
  for spot in spots { extend_chain(edit lower, spot) }
  for spot in reverse spots { extend_chain(edit upper, spot) }

  // Each chain ends where the other begins.
  _ = lower.pop()
  _ = upper.pop()
  lower + upper
}

fn extend_chain(edit chain: List<Spot>, spot: Spot) {
  while chain.size >= 2 and not turns_left(chain[chain.size - 2], chain[chain.size - 1], spot) {
    _ = chain.pop()
  }

  chain.push(spot)
}

fn turns_left(from: Spot, via: Spot, to: Spot) -> Bool {
  (via.x - from.x) * (to.y - from.y) > (via.y - from.y) * (to.x - from.x)
}
