// Fits the table's plane.
//
// A large parcel can show more of itself than of the table, but one that can be measured doesn't
// reach the image's rim. So the plane is fitted to the rim alone. A fit to the whole image would
// also be pulled up by a wide, thin parcel.

must only panic explicitly

import random
import vectors { Vec3, vec3 }
import ./boxes { Point }
import ./calipers { Spot, reach }
import ./frames { Frame, is_in_range }
import ./refusals { Refusal }
import ./tuning { Settings }

// The table's own axes, as unit vectors seen from the camera. Its origin is `distance` millimeters
// straight below the camera.
pub type Tabletop {
  pub readonly x_axis: Vec3<F64>,
  pub readonly y_axis: Vec3<F64>,
  pub readonly up: Vec3<F64>,
  pub readonly distance: F64,
}
  claim are_axes(@x_axis, @y_axis, @up, 1e-12)
  claim -@up.z >= 0.7071, 0.0 <= @distance <= 537_000.0

pub spec fn is_unit(axis: Vec3<F64>, error: F64) -> Bool {
  axis.x.abs() <= 1.01
    and axis.y.abs() <= 1.01
    and axis.z.abs() <= 1.01
    and (axis.dot(axis) - 1.0).abs() <= error
}

// Whether three vectors are each 1 long, and at right angles to each other.
pub spec fn are_axes(a: Vec3<F64>, b: Vec3<F64>, c: Vec3<F64>, error: F64) -> Bool {
  opaque
  is_unit(a, error)
    and is_unit(b, error)
    and is_unit(c, error)
    and a.dot(b).abs() <= error
    and a.dot(c).abs() <= error
    and b.dot(c).abs() <= error
}

// Whether `located` is the point in the table's coordinates, to the nearest micrometer.
pub spec fn is_located(located: Point, point: Vec3<F64>, top: Tabletop) -> Bool {
  opaque
  is_rounded(located.spot.x, top.x_axis.dot(point))
    and is_rounded(located.spot.y, top.y_axis.dot(point))
    and is_rounded(located.height, top.distance + top.up.dot(point))
}

pub spec fn is_rounded(micrometers: Int, millimeters: F64) -> Bool {
  -2 * reach <= micrometers <= 2 * reach
    and (F64(micrometers) - millimeters * 1000.0).abs() <= 0.5001
}

pub fn Tabletop.height_of(self, point: Vec3<F64>) -> F64 { @distance + @up.dot(point) }

// Whether the pixel has a reading that's more than `least` above the table.
pub spec fn is_above(pixel: Int, least: F64, frame: Frame, top: Tabletop) -> Bool {
  0 <= pixel < frame.depths.size
    and frame.depth(pixel) != 0.0
    and top.height_of(frame.point(pixel)) > least
}

// Whether the pixel has a reading that's more than `least` under the table's plane.
pub spec fn is_below(pixel: Int, least: F64, frame: Frame, top: Tabletop) -> Bool {
  0 <= pixel < frame.depths.size
    and frame.depth(pixel) != 0.0
    and top.height_of(frame.point(pixel)) < -least
}

// Converts a point that the camera saw to the table's coordinates, to the nearest micrometer.
pub fn Tabletop.locate(self, point: Vec3<F64>) -> Point {
  proved require is_in_range(point)
  claim is_located(result, point, self)
  claim if @height_of(point) >= 0.0 { result.height >= 0 }

  // No coordinate is longer than the way to the point.
  proof stays_in_reach(@x_axis, point)
  proof stays_in_reach(@y_axis, point)
  proof stays_in_reach(@up, point)
  spot = Spot {
    x: micrometers(@x_axis.dot(point), reach),
    y: micrometers(@y_axis.dot(point), reach),
  }

  Point { spot, height: micrometers(@height_of(point), 2 * reach) }
}

proof fn stays_in_reach(axis: Vec3<F64>, point: Vec3<F64>) {
  require is_unit(axis, 1e-12), is_in_range(point)
  claim axis.dot(point).abs() <= 500_000.0
}

fn micrometers(millimeters: F64, limit: Size) -> Int {
  proved require (limit == reach and millimeters.abs() <= 500_000.0)
    or (limit == 2 * reach and millimeters.abs() <= 1_040_000.0)
  claim never panics
  claim -limit <= result <= limit, is_rounded(result, millimeters)
  claim if millimeters >= 0.0 { result >= 0 }

  rounded = (millimeters * 1000.0).round()
  proof if limit == reach {
    prove -5.1e8 <= rounded <= 5.1e8
  } else {
    prove -1.05e9 <= rounded <= 1.05e9
  }

  rounded.to_int(-limit, limit) else panic("every point is within reach")
}

// If only a third of the rim is table, all of the trials miss it about once in 80,000 images.
const trials = 300

// The cosine of 45 degrees. A steeper plane is a wall, or a parcel's side.
const min_uprightness = 0.7071

pub fn find_tabletop(frame: Frame, settings: Settings) -> Tabletop fails Refusal {
  claim never panics
  claim succeeds or fails :no_table or fails :cut_off
  claim if 2 * frame.depths.count(depth => depth == 0) > frame.depths.size { fails :no_table }

  // On a table that gives no readings, a parcel's own top would be taken for it.
  if 2 * frame.depths.count(depth => depth == 0) > frame.depths.size { fail :no_table }

  rim = rim_points(frame, settings)
  margin = rim_margin(settings)
  guess = likeliest_plane(rim, margin) else fail :no_table
  on_rim = rim.filter(point => guess.height_of(point).abs() <= margin)
  if 3 * on_rim.size < rim.size { fail :no_table }

  top = fit_plane(on_rim) else fail :no_table
  if fits_rim(top, rim, settings) { return top }

  // Depths that come in steps make a tipped table a flight of terraces. The fit follows the
  // largest, and then the others look like boards that run over the edge.
  near = rim.filter(point => top.height_of(point).abs() <= settings.noise)
  flat = plane_within(0.3333 * settings.noise, near, top) else fail :cut_off
  if not fits_rim(flat, rim, settings) { fail :cut_off }
  flat
}

fn fits_rim(top: Tabletop, rim: [Vec3<F64>], settings: Settings) -> Bool {
  margin = rim_margin(settings)

  // Nothing lies under a table. If 2% of the rim does, this plane rests on something that stands on
  // the real table and runs over the edge.
  if 50 * rim.count(point => top.height_of(point) < -margin) > rim.size { return false }

  // A thin board that runs over the edge can tip the plane until little is under it. Then some of
  // the rim is above the plane, but too low to be found as an object.
  50 * rim.count(point => margin < top.height_of(point) <= settings.sure_height()) <= rim.size
}

// Each of the rim's points is the mean of four readings.
fn rim_margin(settings: Settings) -> F64 { settings.noise / 2.0 }

// Each cut leaves 84% of the volume, so these narrow the search about 100,000 times in each
// direction.
const cuts = 200

// Searches near `guess` for a plane from which 99% of the points' depths err by under `error`.
// Least squares can miss one, since it gives up a few points to fit the rest more closely.
//
// This is the ellipsoid method. The planes that are left, as `tabletop_at` takes them, lie in an
// ellipsoid around `normal`. The points that miss say which half of it to keep.
fn plane_within(error: F64, points: [Vec3<F64>], guess: Tabletop) -> Tabletop? {
  var normal = guess.up.scale(-1.0 / guess.distance)
  radius = 0.1 / guess.distance  // That allows a turn of about 6 degrees.
  var axes = [vec3(radius, 0.0, 0.0), vec3(0.0, radius, 0.0), vec3(0.0, 0.0, radius)]
  for _ in 0..cuts {
    var misses = 0, pull = Vec3<F64>.zero()
    for point in points {
      excess = point.z / normal.dot(point) - point.z
      if excess.abs() < error { continue }
      misses += 1
      pull += if excess > 0.0 { point } else { point.scale(-1.0) }
    }

    if misses <= points.size / 100 { return tabletop_at(normal) }

    pulls = vec3(axes[0].dot(pull), axes[1].dot(pull), axes[2].dot(pull))
    if not pulls.length() > 0.0 { return none }
    Vec3 { x, y, z } = pulls.scale(1.0 / pulls.length())
    step = axes[0].scale(x) + axes[1].scale(y) + axes[2].scale(z)

    // The least ellipsoid around that half is shorter along the step, and a little wider across it.
    (along, across) = (0.75, (9.0 / 8.0).sqrt())
    normal += step.scale(1.0 - along)
    for at, share in [x, y, z] {
      axes[at] = axes[at].scale(across) + step.scale((along - across) * share)
    }
  }

  none
}

// Returns the outermost piece of surface at each end of each row and column. That passes over stray
// points, the floor, and any margin in which the camera reads nothing.
fn rim_points(frame: Frame, settings: Settings) -> List<Vec3<F64>> {
  width = frame.width
  last_row = frame.depths.size - 2 * width  // Where the lowest row of squares begins.
  if width < 2 or last_row < 0 { return [] }

  var rim = List<Vec3<F64>>()
  for row in 0..=last_row by width {
    rim.append(ends_of(frame, settings, row, row + width - 2, 1))
  }

  for x in 0..width - 1 { rim.append(ends_of(frame, settings, x, last_row + x, width)) }
  rim
}

// Returns the first and the last piece of surface in a line of squares that are `stride` apart.
fn ends_of(
  frame: Frame,
  settings: Settings,
  first: Size,
  last: Size,
  stride: Size,
) -> List<Vec3<F64>> {
  require stride > 0, last + frame.width + 1 < frame.depths.size

  var ends = List<Vec3<F64>>()
  for step in 0..=last - first by stride {
    ends.push(surface_at(frame, settings, first + step) else continue)
    break
  }

  for step in 0..=last - first by stride {
    ends.push(surface_at(frame, settings, last - step) else continue)
    break
  }

  ends
}

// The middle of the square at this pixel.
fn surface_at(frame: Frame, settings: Settings, pixel: Size) -> Vec3<F64>? {
  require pixel + frame.width + 1 < frame.depths.size

  if frame.depth(pixel) >= settings.floor_depth { return none }
  if not frame.is_level_square(pixel, settings.noise) { return none }
  [a, b, c, d] = frame.square(pixel)
  (frame.point(a) + frame.point(b) + frame.point(c) + frame.point(d)).scale(0.25)
}

// Tries planes through three points at a time (RANSAC), and keeps the one that the points lie
// closest to. The seed is fixed, so an image always gets the same answer.
pub fn likeliest_plane(points: [Vec3<F64>], margin: F64) -> Tabletop? {
  if points.is_empty() { return none }

  var rng = random.new(1), best: Tabletop? = none, least = F64.infinity()
  for _ in 0..trials {
    plane = fit_plane(List.filled_by(3, _ => points[rng.below(points.size)])) else continue

    // A miss costs the same however wide it is, so a parcel can't pull the plane toward itself.
    var cost = 0.0
    for point in points { cost += min(plane.height_of(point).abs(), margin) }
    if cost < least { (best, least) = (plane, cost) }
  }

  best
}

// Fits a plane by least squares, or returns none if the points don't fix one that could be a table.
// On a plane, 1 / depth is a linear function of the pixel's ray, and only the depth is noisy.
pub fn fit_plane(points: [Vec3<F64>]) -> Tabletop? {
  var by_x = Vec3<F64>.zero(), by_y = by_x, by_z = by_x, target = by_x
  for point in points {
    ray = point.scale(1.0 / point.z)
    by_x += ray.scale(ray.x)
    by_y += ray.scale(ray.y)
    by_z += ray
    target += ray.scale(1.0 / point.z)
  }

  // Cramer's rule solves the normal equations. Pixels that are in line leave only rounding error.
  determinant = by_x.dot(by_y.cross(by_z))
  if not determinant > 1e-9 * by_x.x * by_y.y * by_z.z { return none }
  solution =
    vec3(target.dot(by_y.cross(by_z)), target.dot(by_z.cross(by_x)), target.dot(by_x.cross(by_y)))

  tabletop_at(solution.scale(1.0 / determinant))
}

// Returns the plane whose points have a dot product of 1 with `normal`, if it could be a table.
fn tabletop_at(normal: Vec3<F64>) -> Tabletop? {
  // The plane mustn't be beyond reach, or go through the camera.
  nearness = normal.length()
  if not 1000.0 / F64(reach) <= nearness <= 1e6 { return none }
  up = vec3(-normal.x / nearness, -normal.y / nearness, -normal.z / nearness)
  if not -up.z >= min_uprightness { return none }

  (x_axis, y_axis) = axes_across(up)
  Tabletop { x_axis, y_axis, up, distance: 1.0 / nearness }
}

// The table's y axis is at right angles to the image's rows.
fn axes_across(up: Vec3<F64>) -> (Vec3<F64>, Vec3<F64>) {
  proved require is_unit(up, 1e-14), up.z <= -0.7071
  claim are_axes(result.0, result.1, up, 1e-12)

  length = (up.z * up.z + up.y * up.y).sqrt()
  y_axis = vec3(0.0, up.z / length, -up.y / length)
  prove is_unit(y_axis, 1e-13)
  (y_axis.cross(up), y_axis)
}
