// The table's plane, and where a point is over it.

must only panic explicitly

import vectors { Vec3, vec3 }
import ./boxes { Point }
import ./calipers { Spot, reach }
import ./frames { Frame, is_in_range }

// The table's own axes, as unit vectors seen from the camera. Its origin is `distance` millimeters
// straight below the camera.
pub type Tabletop {
  pub readonly x_axis: Vec3<F64>,
  pub readonly y_axis: Vec3<F64>,
  pub readonly up: Vec3<F64>,
  pub readonly distance: F64,
}
  claim are_axes(@x_axis, @y_axis, @up, 1e-12)
  claim -@up.z >= 0.7071, 0.0 <= @distance <= 537_000.0

pub spec fn is_unit(axis: Vec3<F64>, error: F64) -> Bool {
  axis.x.abs() <= 1.01
    and axis.y.abs() <= 1.01
    and axis.z.abs() <= 1.01
    and (axis.dot(axis) - 1.0).abs() <= error
}

// Whether three vectors are each 1 long, and at right angles to each other.
pub spec fn are_axes(a: Vec3<F64>, b: Vec3<F64>, c: Vec3<F64>, error: F64) -> Bool {
  opaque
  is_unit(a, error)
    and is_unit(b, error)
    and is_unit(c, error)
    and a.dot(b).abs() <= error
    and a.dot(c).abs() <= error
    and b.dot(c).abs() <= error
}

// Whether `located` is the point in the table's coordinates, to the nearest micrometer.
pub spec fn is_located(located: Point, point: Vec3<F64>, top: Tabletop) -> Bool {
  opaque
  is_rounded(located.spot.x, top.x_axis.dot(point))
    and is_rounded(located.spot.y, top.y_axis.dot(point))
    and is_rounded(located.height, top.distance + top.up.dot(point))
}

pub spec fn is_rounded(micrometers: Int, millimeters: F64) -> Bool {
  -2 * reach <= micrometers <= 2 * reach
    and (F64(micrometers) - millimeters * 1000.0).abs() <= 0.5001
}

pub fn Tabletop.height_of(self, point: Vec3<F64>) -> F64 { @distance + @up.dot(point) }

// Whether the pixel has a reading that's more than `least` above the table.
pub spec fn is_above(pixel: Int, least: F64, frame: Frame, top: Tabletop) -> Bool {
  0 <= pixel < frame.depths.size
    and frame.depth(pixel) != 0.0
    and top.height_of(frame.point(pixel)) > least
}

// Whether the pixel has a reading that's more than `least` under the table's plane.
pub spec fn is_below(pixel: Int, least: F64, frame: Frame, top: Tabletop) -> Bool {
  0 <= pixel < frame.depths.size
    and frame.depth(pixel) != 0.0
    and top.height_of(frame.point(pixel)) < -least
}

// Converts a point that the camera saw to the table's coordinates, to the nearest micrometer.
pub fn Tabletop.locate(self, point: Vec3<F64>) -> Point {
  proved require is_in_range(point)
  claim is_located(result, point, self)
  claim if @height_of(point) >= 0.0 { result.height >= 0 }

  // No coordinate is longer than the way to the point.
  proof stays_in_reach(@x_axis, point)
  proof stays_in_reach(@y_axis, point)
  proof stays_in_reach(@up, point)
  spot = Spot {
    x: micrometers(@x_axis.dot(point), reach),
    y: micrometers(@y_axis.dot(point), reach),
  }

  Point { spot, height: micrometers(@height_of(point), 2 * reach) }
}

proof fn stays_in_reach(axis: Vec3<F64>, point: Vec3<F64>) {
  require is_unit(axis, 1e-12), is_in_range(point)
  claim axis.dot(point).abs() <= 500_000.0
}

fn micrometers(millimeters: F64, limit: Size) -> Int {
  proved require (limit == reach and millimeters.abs() <= 500_000.0)
    or (limit == 2 * reach and millimeters.abs() <= 1_040_000.0)
  claim never panics
  claim -limit <= result <= limit, is_rounded(result, millimeters)
  claim if millimeters >= 0.0 { result >= 0 }

  rounded = (millimeters * 1000.0).round()
  proof if limit == reach {
    prove -5.1e8 <= rounded <= 5.1e8
  } else {
    prove -1.05e9 <= rounded <= 1.05e9
  }

  rounded.to_int(-limit, limit) else panic("every point is within reach")
}

// The cosine of 45 degrees. A steeper plane is a wall, or a parcel's side.
const min_uprightness = 0.7071

// Returns the plane whose points have a dot product of 1 with `normal`, if it could be a table.
pub fn tabletop_at(normal: Vec3<F64>) -> Tabletop? {
  // The plane mustn't be beyond reach, or go through the camera.
  nearness = normal.length()
  if not 1000.0 / F64(reach) <= nearness <= 1e6 { return none }
  up = vec3(-normal.x / nearness, -normal.y / nearness, -normal.z / nearness)
  if not -up.z >= min_uprightness { return none }

  (x_axis, y_axis) = axes_across(up)
  Tabletop { x_axis, y_axis, up, distance: 1.0 / nearness }
}

// The table's y axis is at right angles to the image's rows.
fn axes_across(up: Vec3<F64>) -> (Vec3<F64>, Vec3<F64>) {
  proved require is_unit(up, 1e-14), up.z <= -0.7071
  claim are_axes(result.0, result.1, up, 1e-12)

  length = (up.z * up.z + up.y * up.y).sqrt()
  y_axis = vec3(0.0, up.z / length, -up.y / length)
  prove is_unit(y_axis, 1e-13)
  (y_axis.cross(up), y_axis)
}
