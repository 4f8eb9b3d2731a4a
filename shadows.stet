// Tells the shadow and the fringe beside a parcel from a part of it that the camera can't read.
// Black film gives no readings, and ribs or a mesh give only stray ones. A box around just the rest
// of such a parcel would be too small.

must only panic explicitly

import ./frames { Frame }
import ./lockers { Dimensions }
import ./poses { Pose }
import ./regions { reaches_edge }
import ./surfaces { Sight }
import ./tuning { Settings }

// Whether an unread patch in the parcel's region lies more than `max_shadow` millimeters outside
// its box. A patch is two pixels square, since single readings drop out everywhere.
pub fn has_blind_spot(
  region: [Size],
  sights: [Sight],
  frame: Frame,
  pose: Pose,
  box: Dimensions,
  max_shadow: F64,
) -> Bool {
  proved require not reaches_edge(region, frame.width, frame.depths.size)
  claim never panics
  claim if result { region.any(pixel => sights.get(pixel) is some(:unread)) }

  for pixel in region {
    if pixel + frame.width + 1 >= frame.depths.size { panic("a parcel's region is off the edge") }
    square = frame.square(pixel)
    if not square.all(member => sights.get(member) is some(:unread)) { continue }
    if square.any(member => poses.entry_depth(frame.ray(member), pose, box, max_shadow) is none) {
      return true
    }
  }

  false
}

// Whether the region's stray points show more than a speck above the box, or over `max_shadow`
// outside it. Those that touch a solid pixel are spikes on it or its fringe, and don't count.
pub fn has_rough_part(
  region: [Size],
  sights: [Sight],
  frame: Frame,
  pose: Pose,
  box: Dimensions,
  settings: Settings,
) -> Bool {
  proved require not reaches_edge(region, frame.width, frame.depths.size)
  claim never panics
  claim if result { region.any(pixel => sights.get(pixel) is some(:stray)) }

  var area = 0.0
  for pixel in region {
    if sights.get(pixel) is not some(:stray) { continue }
    if not frame.width < pixel < frame.depths.size - frame.width - 1 {
      panic("a parcel's region is off the edge")
    }

    around = frame.block_around(pixel)
    if around.any(member => sights.get(member) is some(:solid)) { continue }

    // A fringe hangs behind an edge, so the line of sight meets the box before it gets there.
    entry = poses.entry_depth(frame.ray(pixel), pose, box, settings.max_shadow) else F64.infinity()
    if entry <= frame.depth(pixel) + settings.noise { continue }

    area += frame.area(pixel)
    if area >= settings.min_area { return true }
  }

  false
}
