// Three ways to fit a table's plane to points.
// - `fit_plane` is for points that are all on the plane, apart from their noise.
// - `likeliest_plane` is for points of which many are on something else.
// - `plane_within` is for points whose errors have a limit, but don't average out.

must only panic explicitly

import random
import vectors { Vec3, vec3 }
import ./tabletops { Tabletop, tabletop_at }

// Fits a plane by least squares, or returns none if the points don't fix one that could be a table.
// On a plane, 1 / depth is a linear function of the pixel's ray, and only the depth is noisy.
pub fn fit_plane(points: [Vec3<F64>]) -> Tabletop? {
  var by_x = Vec3<F64>.zero(), by_y = by_x, by_z = by_x, target = by_x
  for point in points {
    ray = point.scale(1.0 / point.z)
    by_x += ray.scale(ray.x)
    by_y += ray.scale(ray.y)
    by_z += ray
    target += ray.scale(1.0 / point.z)
  }

  // Cramer's rule solves the normal equations. Pixels that are in line leave only rounding error.
  determinant = by_x.dot(by_y.cross(by_z))
  if not determinant > 1e-9 * by_x.x * by_y.y * by_z.z { return none }
  solution =
    vec3(target.dot(by_y.cross(by_z)), target.dot(by_z.cross(by_x)), target.dot(by_x.cross(by_y)))

  tabletop_at(solution.scale(1.0 / determinant))
}

// If only a third of the rim is table, all of the trials miss it about once in 80,000 images.
const trials = 300

// Tries planes through three points at a time (RANSAC), and keeps the one that the points lie
// closest to. The seed is fixed, so an image always gets the same answer.
pub fn likeliest_plane(points: [Vec3<F64>], margin: F64) -> Tabletop? {
  if points.is_empty() { return none }

  var rng = random.new(1), best: Tabletop? = none, least = F64.infinity()
  for _ in 0..trials {
    plane = fit_plane(List.filled_by(3, _ => points[rng.below(points.size)])) else continue

    // A miss costs the same however wide it is, so a parcel can't pull the plane toward itself.
    var cost = 0.0
    for point in points { cost += min(plane.height_of(point).abs(), margin) }
    if cost < least { (best, least) = (plane, cost) }
  }

  best
}

// Each cut leaves 84% of the volume, so these narrow the search about 100,000 times in each
// direction.
const cuts = 200

// Searches near `guess` for a plane from which 99% of the points' depths err by under `error`.
// Least squares can miss one, since it gives up a few points to fit the rest more closely.
//
// This is the ellipsoid method. The planes that are left, as `tabletop_at` takes them, lie in an
// ellipsoid around `normal`. The points that miss say which half of it to keep.
pub fn plane_within(error: F64, points: [Vec3<F64>], guess: Tabletop) -> Tabletop? {
  var normal = guess.up.scale(-1.0 / guess.distance)
  radius = 0.1 / guess.distance  // That allows a turn of about 6 degrees.
  var axes = [vec3(radius, 0.0, 0.0), vec3(0.0, radius, 0.0), vec3(0.0, 0.0, radius)]
  for _ in 0..cuts {
    var misses = 0, pull = Vec3<F64>.zero()
    for point in points {
      excess = point.z / normal.dot(point) - point.z
      if excess.abs() < error { continue }
      misses += 1
      pull += if excess > 0.0 { point } else { point.scale(-1.0) }
    }

    if misses <= points.size / 100 { return tabletop_at(normal) }

    pulls = vec3(axes[0].dot(pull), axes[1].dot(pull), axes[2].dot(pull))
    if not pulls.length() > 0.0 { return none }
    Vec3 { x, y, z } = pulls.scale(1.0 / pulls.length())
    step = axes[0].scale(x) + axes[1].scale(y) + axes[2].scale(z)

    // The least ellipsoid around that half is shorter along the step, and a little wider across it.
    (along, across) = (0.75, (9.0 / 8.0).sqrt())
    normal += step.scale(1.0 - along)
    for at, share in [x, y, z] {
      axes[at] = axes[at].scale(across) + step.scale((along - across) * share)
    }
  }

  none
}
