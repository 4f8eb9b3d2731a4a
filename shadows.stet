// Tells the shadow beside a parcel from a part of it that the camera can't read. Black film gives
// no readings, and a box around just the rest of such a parcel would be too small.

must only panic explicitly

import vectors { Vec3 }
import ./frames { Frame }
import ./lockers { Dimensions }
import ./poses { Pose }
import ./regions { reaches_edge }
import ./surfaces { Sight }

// Whether an unread patch in the parcel's region lies more than `max_shadow` millimeters outside
// its box. A patch is two pixels square, since single readings drop out everywhere.
pub fn has_blind_spot(
  region: [Size],
  sights: [Sight],
  frame: Frame,
  pose: Pose,
  box: Dimensions,
  max_shadow: F64,
) -> Bool {
  proved require not reaches_edge(region, frame.width, frame.depths.size)
  claim never panics
  claim if result { region.any(pixel => sights.get(pixel) is some(:unread)) }

  for pixel in region {
    if pixel + frame.width + 1 >= frame.depths.size { panic("a parcel's region is off the edge") }
    square = frame.square(pixel)
    if not square.all(member => sights.get(member) is some(:unread)) { continue }
    if square.any(member => not passes_near(frame.ray(member), pose, box, max_shadow)) {
      return true
    }
  }

  false
}

// Whether a line of sight goes through the box, once its walls are moved out by `margin`.
fn passes_near(ray: Vec3<F64>, pose: Pose, box: Dimensions, margin: F64) -> Bool {
  slabs = [
    (pose.length_axis, -margin, F64(box.length) + margin),
    (pose.width_axis, -margin, F64(box.width) + margin),
    (pose.height_axis, 0.0, F64(box.height)),
  ]

  // The depths between which the ray is inside each pair of faces so far.
  var enters = 0.0, leaves = F64.infinity()
  for (axis, low, high) in slabs {
    (start, rate) = (-pose.corner.dot(axis), ray.dot(axis))
    if rate == 0.0 {
      if low <= start <= high { continue }
      return false
    }

    (at_low, at_high) = ((low - start) / rate, (high - start) / rate)
    enters = max(enters, min(at_low, at_high))
    leaves = min(leaves, max(at_low, at_high))
  }

  enters <= leaves
}
