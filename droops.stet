// Finds a part of the parcel that hangs under the table's plane, as a bag's end does off a scale.
// The box stands on the plane, so it would leave that part out.

must only panic explicitly

import ./flaps { is_near }
import ./frames { Frame }
import ./lockers { Dimensions }
import ./poses { Pose }
import ./regions { reaches_edge }
import ./surfaces { Sight }
import ./tabletops { Tabletop }
import ./tuning { Settings }

// Whether the sunken pixels in the parcel's region show more than a speck.
pub fn has_droop(
  region: [Size],
  sights: [Sight],
  frame: Frame,
  top: Tabletop,
  pose: Pose,
  box: Dimensions,
  settings: Settings,
) -> Bool {
  proved require not reaches_edge(region, frame.width, frame.depths.size)
  claim never panics
  claim if result { region.any(pixel => sights.get(pixel) is some(:sunken)) }

  var hanging = Set<Size>()
  for pixel in region {
    if sights.get(pixel) is not some(:sunken) { continue }

    // The foot of an overhanging wall is level with the table, and is already in the box.
    point = frame.point(pixel)
    if top.height_of(point) >= -settings.noise and is_near(point, pose, box, settings.noise) {
      continue
    }

    hanging.add(pixel)
  }

  var area = 0.0
  for pixel in hanging {
    if is_fringe(pixel, hanging, frame, settings.noise) { continue }
    area += frame.area(pixel)
    if area >= settings.min_area { return true }
  }

  false
}

// A camera hangs a line of false points along each step, such as the parcel's edge or the table's.
// A cord or a rib is as narrow, but has the same background on both sides, and is level along it.
fn is_fringe(pixel: Size, hanging: Set<Size>, frame: Frame, noise: F64) -> Bool {
  width = frame.width
  if not width < pixel < frame.depths.size - width - 1 {
    panic("a parcel's region is off the edge")
  }

  for corner in [pixel - width - 1, pixel - width, pixel - 1, pixel] {
    if frame.square(corner).all(member => hanging.has(member)) { return false }
  }

  [1, width].any(step => {
    sides = [pixel - step, pixel + step]
    (frame.depth(sides[0]) - frame.depth(sides[1])).abs() > noise
      and not sides.any(
        side => hanging.has(side) and frame.reads_near(side, frame.depths[pixel], noise)
      )
  })
}
