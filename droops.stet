// Finds a part of the parcel that hangs under the table's plane, as a bag's end does off a scale.
// The box stands on the plane, so it would leave that part out.

must only panic explicitly

import ./frames { Frame }
import ./lockers { Dimensions }
import ./poses { Pose }
import ./regions { reaches_edge }
import ./surfaces { Sight }
import ./tabletops { Tabletop }
import ./tuning { Settings }
import ./fringes

// Whether the sunken pixels in the parcel's region show more than a speck.
pub fn has_droop(
  region: [Size],
  sights: [Sight],
  frame: Frame,
  top: Tabletop,
  pose: Pose,
  box: Dimensions,
  settings: Settings,
) -> Bool {
  proved require not reaches_edge(region, frame.width, frame.depths.size)
  proved require sights.size == frame.depths.size
  claim never panics
  claim if result { region.any(pixel => sights.get(pixel) is some(:sunken)) }

  var area = 0.0
  for pixel in region {
    if not hangs(pixel, sights, frame, top, pose, box, settings.noise) { continue }
    if not frame.width < pixel < frame.depths.size - frame.width - 1 {
      panic("a parcel's region is off the edge")
    }

    hanging = frame.block_around(pixel)
      .filter(other => hangs(other, sights, frame, top, pose, box, settings.noise))
    if fringes.is_fringe(pixel, hanging, frame, settings.noise) { continue }
    area += frame.area(pixel)
    if area >= settings.min_area { return true }
  }

  false
}

// The foot of an overhanging wall is sunken too, but it's level with the table, and in the box.
fn hangs(
  pixel: Size,
  sights: [Sight],
  frame: Frame,
  top: Tabletop,
  pose: Pose,
  box: Dimensions,
  noise: F64,
) -> Bool {
  proved require sights.size == frame.depths.size
  claim never panics
  claim if result { sights.get(pixel) is some(:sunken) }

  if sights.get(pixel) is not some(:sunken) { return false }
  point = frame.point(pixel)
  top.height_of(point) < -noise or not poses.is_between_walls(point, pose, box, noise)
}
