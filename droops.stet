// Finds a part of the parcel that hangs under the table's plane, as a bag's end does off a scale.
// The box stands on the plane, so it would leave that part out.

must only panic explicitly

import ./flaps { is_near }
import ./frames { Frame }
import ./lockers { Dimensions }
import ./poses { Pose }
import ./regions { reaches_edge }
import ./surfaces { Sight, block_at }
import ./tabletops { Tabletop }
import ./tuning { Settings }

// Whether the sunken pixels in the parcel's region show more than a speck.
pub fn has_droop(
  region: [Size],
  sights: [Sight],
  frame: Frame,
  top: Tabletop,
  pose: Pose,
  box: Dimensions,
  settings: Settings,
) -> Bool {
  proved require not reaches_edge(region, frame.width, frame.depths.size)
  proved require sights.size == frame.depths.size
  claim never panics
  claim if result { region.any(pixel => sights.get(pixel) is some(:sunken)) }

  var area = 0.0
  for pixel in region {
    if not hangs(pixel, sights, frame, top, pose, box, settings.noise) { continue }
    if not frame.width < pixel < frame.depths.size - frame.width - 1 {
      panic("a parcel's region is off the edge")
    }

    hanging = block_at(pixel - frame.width - 1, frame.width)
      .filter(other => hangs(other, sights, frame, top, pose, box, settings.noise))
    if is_fringe(pixel, hanging, frame, settings.noise) { continue }
    area += frame.area(pixel)
    if area >= settings.min_area { return true }
  }

  false
}

// The foot of an overhanging wall is sunken too, but it's level with the table, and in the box.
fn hangs(
  pixel: Size,
  sights: [Sight],
  frame: Frame,
  top: Tabletop,
  pose: Pose,
  box: Dimensions,
  noise: F64,
) -> Bool {
  proved require sights.size == frame.depths.size
  claim never panics
  claim if result { sights.get(pixel) is some(:sunken) }

  if sights.get(pixel) is not some(:sunken) { return false }
  point = frame.point(pixel)
  top.height_of(point) < -noise or not is_near(point, pose, box, noise)
}

// A camera hangs a line of false points along each step, such as the parcel's edge or the table's.
// A cord or a rib is as narrow, but has the same background on both sides, and is level along it.
// `hanging` lists the pixels around this one that hang.
fn is_fringe(pixel: Size, hanging: [Size], frame: Frame, noise: F64) -> Bool {
  require frame.width < pixel < frame.depths.size - frame.width - 1
  claim never panics

  width = frame.width
  for corner in [pixel - width - 1, pixel - width, pixel - 1, pixel] {
    if frame.square(corner).all(member => hanging.has(member)) { return false }
  }

  [1, width].any(step => {
    sides = [pixel - step, pixel + step]
    (frame.depth(sides[0]) - frame.depth(sides[1])).abs() > noise
      and not sides.any(
        side => hanging.has(side) and frame.reads_near(side, frame.depths[pixel], noise)
      )
  })
}
