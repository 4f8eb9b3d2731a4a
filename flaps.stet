// Finds a part of the parcel that's too thin to measure, such as a board that it's strapped to. Few
// of that part's points are accepted, if any, so the box would stop short of its end.

must only panic explicitly

import ./frames { Frame }
import ./lockers { Dimensions }
import ./poses { Pose }
import ./regions { reaches_edge }
import ./surfaces { Sight }
import ./tabletops { Tabletop }
import ./tuning { Settings }

// Whether a thin patch in the parcel's region lies more than `noise` outside its box. That margin
// lets a sloping side run down to the table.
pub fn has_flap(
  region: [Size],
  sights: [Sight],
  frame: Frame,
  top: Tabletop,
  pose: Pose,
  box: Dimensions,
  settings: Settings,
) -> Bool {
  proved require not reaches_edge(region, frame.width, frame.depths.size)
  claim never panics
  claim if result {
    region.any(pixel => sights.get(pixel) is some(:faint | :stray))
  }

  for pixel in region {
    if sights.get(pixel) is not some(:faint | :stray) { continue }
    if poses.is_between_walls(frame.point(pixel), pose, box, settings.noise) { continue }
    if not frame.width < pixel < frame.depths.size - frame.width - 1 {
      panic("a parcel's region is off the edge")
    }

    if is_thin_patch(frame.block_around(pixel), frame, top, settings) { return true }
  }

  false
}

// The mean of nine readings has a third of their noise, so the table all but never passes for a
// patch. A high reading among them is a spike or a fringe, and would spoil the mean.
fn is_thin_patch(block: [Size; 9], frame: Frame, top: Tabletop, settings: Settings) -> Bool {
  var total = 0.0
  for pixel in block {
    height = top.height_of(frame.point(pixel))
    if frame.depth(pixel) == 0.0 or height > settings.sure_height() { return false }
    total += height
  }

  total / 9.0 > settings.faint_height()
}
