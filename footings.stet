// Tells whether a parcel stands on the learned table. Heights are from the table's plane, so one
// that stands on lower ground would be measured too low.

must only panic explicitly

import ./backdrops { Learned }
import ./frames { Frame }
import ./lockers { Dimensions }
import ./poses { Pose }
import ./tabletops { Tabletop }

// Whether the parcel may stand on lower ground, going by its box or by its pixels.
pub fn is_off_table(
  pixels: [Size],
  pose: Pose,
  box: Dimensions,
  frame: Frame,
  top: Tabletop,
  backdrop: [Learned],
  noise: F64,
) -> Bool {
  proved require every pixel in pixels { pixel < frame.depths.size }
  claim if result { backdrop.any(learned => learned.ground is :lower) }

  is_middle_over_lower_ground(pose, box, frame, backdrop, noise)
    or is_only_over_lower_ground(pixels, frame, top, backdrop)
}

// Whether the middle of the box's base may be over something lower than the table.
pub fn is_middle_over_lower_ground(
  pose: Pose,
  box: Dimensions,
  frame: Frame,
  backdrop: [Learned],
  noise: F64,
) -> Bool {
  claim if result { backdrop.any(learned => learned.ground is :lower) }

  middle = pose.corner
    + pose.length_axis.scale(F64(box.length) / 2.0)
    + pose.width_axis.scale(F64(box.width) / 2.0)
  start = frame.pixel_of(middle) else return false
  if not is_unseen(start, frame, backdrop, noise) { return is_lower(start, backdrop) }

  // Lower ground may go on under any unseen patch that it touches.
  frame
    .joined_to(
      start,
      pixel => is_unseen(pixel, frame, backdrop, noise) or is_lower(pixel, backdrop),
    )
    .any(pixel => is_lower(pixel, backdrop))
}

// Whether some of the parcel's pixels stand over lower ground, and none over the table. An L can
// lie around a scale's corner so, with the middle of its box over the platter.
fn is_only_over_lower_ground(
  pixels: [Size],
  frame: Frame,
  top: Tabletop,
  backdrop: [Learned],
) -> Bool {
  proved require every pixel in pixels { pixel < frame.depths.size }
  claim if result { backdrop.any(learned => learned.ground is :lower) }

  var is_over_lower = false
  for pixel in pixels {
    point = frame.point(pixel)
    below = frame.pixel_of(point - top.up.scale(top.height_of(point))) else continue
    if backdrop.get(below)?.ground is some(:table | :level) { return false }
    if is_lower(below, backdrop) { is_over_lower = true }
  }

  is_over_lower
}

fn is_lower(pixel: Size, backdrop: [Learned]) -> Bool {
  backdrop.get(pixel)?.ground is some(:lower)
}

// Whether the station never saw the ground that's now at this pixel. What was level with the table
// may have been a fixture's side, or a box that's gone, so it only counts while it's still seen.
fn is_unseen(pixel: Size, frame: Frame, backdrop: [Learned], noise: F64) -> Bool {
  require pixel < frame.depths.size

  learned = backdrop.get(pixel) else return false
  match learned.ground {
    :table | :lower => false
    :level => not frame.reads_near(pixel, learned.depth, noise)
    :fixture | :speck | :unknown => true
  }
}
