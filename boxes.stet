// Fits an upright box around a parcel's points.

must only panic explicitly

import ./calipers { Heading, Spot, area_along, is_tightest, reach, tightest_heading }
import ./lockers { Dimensions }

// In micrometers above the table. The camera is within reach of both the table and the point.
pub type Height = Int where -2 * reach <= it <= 2 * reach

// Where a point is over the table, and how high, in micrometers.
pub data Point { spot: Spot, height: Height }

// The least and the greatest that `Heading.along` gives for some points.
pub data Span { low: Int, high: Int }

// A box that stands on the table, with its length along `heading`. It begins at the low end of each
// span, and rounding up may take it a little past the high end.
pub data UprightBox { heading: Heading, lengthwise: Span, crosswise: Span, dimensions: Dimensions }

// Whether a side of this many millimeters is as long as `extent` / sqrt(`scale`) micrometers. Both
// are squared, so that nothing is rounded.
spec fn covers(millimeters: Int, extent: Int, scale: Int) -> Bool {
  extent * extent <= millimeters * millimeters * 1_000_000 * scale
}

spec fn just_covers(millimeters: Int, extent: Int, scale: Int) -> Bool {
  covers(millimeters, extent, scale)
    and (millimeters == 0 or not covers(millimeters - 1, extent, scale))
}

spec fn offset(x: Int, y: Int, point: Point) -> Int { x * point.spot.x + y * point.spot.y }

// Whether the point is within a side that begins at `low` and runs in the direction (x, y).
spec fn is_within(point: Point, x: Int, y: Int, low: Int, millimeters: Int) -> Bool {
  low <= offset(x, y, point) and covers(millimeters, offset(x, y, point) - low, x * x + y * y)
}

// Whether the point is between the box's four walls, and between its floor and its lid.
pub spec fn encloses(box: UprightBox, point: Point) -> Bool {
  opaque
  Heading { x, y } = box.heading
  is_within(point, x, y, box.lengthwise.low, box.dimensions.length)
    and is_within(point, -y, x, box.crosswise.low, box.dimensions.width)
    and 0 <= point.height <= 1000 * box.dimensions.height
}

// Whether points touch both ends of the span, and the side is that distance rounded up.
spec fn is_snug_side(points: [Point], x: Int, y: Int, span: Span, millimeters: Int) -> Bool {
  just_covers(millimeters, span.high - span.low, x * x + y * y)
    and points.any(point => offset(x, y, point) == span.low)
    and points.any(point => offset(x, y, point) == span.high)
}

// Whether no side could be a millimeter shorter, with the box turned as it is.
pub spec fn is_snug(box: UprightBox, points: [Point]) -> Bool {
  opaque
  Heading { x, y } = box.heading
  height = box.dimensions.height
  is_snug_side(points, x, y, box.lengthwise, box.dimensions.length)
    and is_snug_side(points, -y, x, box.crosswise, box.dimensions.width)
    and (height == 0 or points.any(point => point.height > 1000 * (height - 1)))
}

// Whether the box's spans make a rectangle with the least area of any around the points, to the
// square micrometer.
pub spec fn is_smallest(box: UprightBox, points: [Point]) -> Bool {
  opaque
  Heading { x, y } = box.heading
  spots = points.map(point => point.spot)
  area = (box.lengthwise.high - box.lengthwise.low) * (box.crosswise.high - box.crosswise.low)
  area / (x * x + y * y) == area_along(spots, box.heading.direction())
    and is_tightest(box.heading.direction(), spots)
}

// Returns the upright box on the smallest rectangle around the points. Its length is the longer of
// that rectangle's sides.
pub fn fit_box(points: [Point]) -> UprightBox {
  require points.size > 0
  claim every point in points {
    if point.height >= 0 { encloses(result, point) }
  }

  claim is_snug(result, points), is_smallest(result, points)
  claim result.dimensions.length >= result.dimensions.width

  box = box_along(points, tightest_heading(points.map(point => point.spot)))
  if box.dimensions.length >= box.dimensions.width { return box }
  proof calipers.turning_keeps_area(points.map(point => point.spot), box.heading.direction())
  box_along(points, box.heading.turned())
}

// The box is measured from the points themselves, so it encloses them whatever the heading is.
fn box_along(points: [Point], heading: Heading) -> UprightBox {
  require points.size > 0
  claim every point in points {
    if point.height >= 0 { encloses(result, point) }
  }

  claim is_snug(result, points)
  spec spots = points.map(point => point.spot)
  claim result.heading == heading
  claim result.lengthwise.high - result.lengthwise.low
    == calipers.extent(spots, heading.direction())
  claim result.crosswise.high - result.crosswise.low
    == calipers.extent(spots, heading.direction().turned())

  lengthwise = span_of(points, heading)
  crosswise = span_of(points, heading.turned())

  proof is_in_reach(points, heading.x, heading.y, lengthwise)
  proof is_in_reach(points, -heading.y, heading.x, crosswise)
  dimensions = Dimensions {
    length: millimeters_for(i128(lengthwise.high) - lengthwise.low, heading.length_squared()),
    width: millimeters_for(i128(crosswise.high) - crosswise.low, heading.length_squared()),
    height: height_of(points),
  }

  // Each side covers its span, and so every point.
  proof holds_between(points, heading.x, heading.y, lengthwise, dimensions.length)
  proof holds_between(points, -heading.y, heading.x, crosswise, dimensions.width)
  UprightBox { heading, lengthwise, crosswise, dimensions }
}

// No two points are more than 2^31 micrometers apart.
proof fn is_in_reach(points: [Point], x: Int, y: Int, span: Span) {
  require any point in points { offset(x, y, point) == span.low }
  require any point in points { offset(x, y, point) == span.high }
  claim (span.high - span.low) * (span.high - span.low) <= (1 << 62) * (x * x + y * y)

  first = points.first_where(point => offset(x, y, point) == span.low) else return
  last = points.first_where(point => offset(x, y, point) == span.high) else return
  is_short_step(x, y, last.spot.x - first.spot.x, last.spot.y - first.spot.y, span.high - span.low)
}

proof fn is_short_step(x: Int, y: Int, dx: Int, dy: Int, extent: Int) {
  require dx.abs() <= 2 * reach, dy.abs() <= 2 * reach, extent == x * dx + y * dy
  claim extent * extent <= (1 << 62) * (x * x + y * y)

  across = x * dy - y * dx

  // By Pythagoras, the part of a step that's along a heading is no longer than the step.
  prove extent * extent + across * across == (dx * dx + dy * dy) * (x * x + y * y)
  prove across * across >= 0
  mul_monotonic(dx * dx + dy * dy, 1 << 62, x * x + y * y)
}

// A side that covers a span covers each point in it.
proof fn holds_between(points: [Point], x: Int, y: Int, span: Span, millimeters: Int) {
  require every point in points { span.low <= offset(x, y, point) <= span.high }
  require covers(millimeters, span.high - span.low, x * x + y * y)
  claim every point in points { is_within(point, x, y, span.low, millimeters) }
}

fn span_of(points: [Point], heading: Heading) -> Span {
  require points.size > 0
  claim every point in points {
    result.low <= offset(heading.x, heading.y, point) <= result.high
  }

  claim any point in points { offset(heading.x, heading.y, point) == result.low }
  claim any point in points { offset(heading.x, heading.y, point) == result.high }
  claim result.high - result.low
    == calipers.extent(points.map(point => point.spot), heading.direction())

  var low = heading.along(points[0].spot), high = low
  for point in points {
    low = min(low, heading.along(point.spot))
    high = max(high, heading.along(point.spot))
  }

  spec spots = points.map(point => point.spot)
  proof calipers.extent_is_span(spots, heading.direction(), low, high)
  Span { low, high }
}

fn height_of(points: [Point]) -> u32 {
  claim every point in points { point.height <= 1000 * result }
  claim result == 0 or any point in points { point.height > 1000 * (result - 1) }

  var top: Height = 0
  for point in points { top = max(top, point.height) }

  u32(top.ceil_div(1000))
}

// Rounds `extent` / sqrt(`scale`) micrometers up to whole millimeters, exactly.
fn millimeters_for(extent: i128, scale: Int) -> u32 {
  require 0 <= extent <= 1 << 62, scale > 0
  proved require extent * extent <= (1 << 62) * scale
  claim never panics
  claim just_covers(result, extent, scale)

  unit = i128(scale) * 1_000_000
  square = Int.of((extent * extent + unit - 1) / unit) else panic("every point is within reach")
  root = square.isqrt()
  u32(if root * root < square { root + 1 } else { root })
}
