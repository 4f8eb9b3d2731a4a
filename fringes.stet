// Tells a parcel from the false points that a camera hangs in the air along an edge. A sharp camera
// leaves a fringe one pixel wide, and one that smooths its images leaves a blur that looks like a
// slope. A box around either would be far too large.

must only panic explicitly

import ./frames { Frame }
import ./tabletops { Tabletop }

// The ways to go from a pixel.
table Way | columns: Int | rows: Int {
  left    | -1           | 0
  right   | 1            | 0
  up      | 0            | -1
  down    | 0            | 1
}

// Whether a sloping block of three by three pixels, listed row by row, levels off on both sides
// within one more step in all. It's judged along the row or the column that has its steepest step.
//
// A mean of three by three spreads an edge over three even steps. If the edge runs at a slant
// through the pixels, there can be another step at each end, but it's only a third as steep.
pub fn is_blur(block: [Size; 9], frame: Frame, top: Tabletop) -> Bool {
  proved require every pixel in block { pixel < frame.depths.size }
  claim never panics

  var middle = block[4], is_row = true, steepest = 0.0
  for (from, via, to) in [(0, 1, 2), (3, 4, 5), (6, 7, 8), (0, 3, 6), (1, 4, 7), (2, 5, 8)] {
    depth = frame.depth(block[via])
    for fall in [depth - frame.depth(block[from]), frame.depth(block[to]) - depth] {
      if fall.abs() > steepest.abs() {
        (middle, is_row, steepest) = (block[via], via == from + 1, fall)
      }
    }
  }

  (back, forth) = if is_row { (Way.left, Way.right) } else { (Way.up, Way.down) }
  before = steps_to_level(middle, back, -steepest, frame, top) else return false
  after = steps_to_level(middle, forth, steepest, frame, top) else return false
  before + after <= 1
}

// How many steps the slope takes beyond the block before it levels off, if that's 0 or 1.
fn steps_to_level(middle: Size, way: Way, steepest: F64, frame: Frame, top: Tabletop) -> Int? {
  proved require middle < frame.depths.size
  claim if result is some(steps) { 0 <= steps <= 1 }

  var shares = try falls_from(middle, way, frame, top)
  for edit share in shares { share /= steepest }
  for steps in 0..=1 {
    (last, next, after_next) = (shares[steps], shares[steps + 1], shares[steps + 2])

    // A sack's side ends at a sharp drop, which smoothing wouldn't have left.
    if next > 1.3 { return none }

    // A dome's side grows gentler too, but not so suddenly.
    if next < 0.5 and min(next, after_next) < last / 2.0 { return steps }
  }

  none
}

// How much the depth grows for each pixel, from `start` on through the next four readings. Two may
// have dropped out among them. It's none if there's only one, so that a shadow ends the slope.
fn falls_from(start: Size, way: Way, frame: Frame, top: Tabletop) -> [F64; 4]? {
  proved require start < frame.depths.size

  (column, row) = (start % frame.width, start / frame.width)
  var falls = [0.0; 4], found = 0, reached = 0, previous = frame.depth(start)
  for distance in 1..=6 {
    if found == falls.size { break }
    pixel = frame.pixel_at(column + distance * way.columns, row + distance * way.rows) else break
    if frame.depths[pixel] == 0 { continue }

    // The fall stops at the table's plane, or the blur along a scale's edge would add to a
    // parcel's.
    under = max(-top.height_of(frame.point(pixel)), 0.0)
    depth = frame.depth(pixel) * top.distance / (top.distance + under)
    falls[found] = (depth - previous) / F64(distance - reached)
    (found, reached, previous) = (found + 1, distance, depth)
  }

  if found < 2 { none } else { falls }
}

// Whether a pixel that hangs under the table's plane is in the fringe of the parcel's edge or the
// table's. A cord or a rib is as narrow, but has the same background on both sides, and is level
// along it. `hanging` lists the pixels around this one that hang.
pub fn is_fringe(pixel: Size, hanging: [Size], frame: Frame, noise: F64) -> Bool {
  require frame.has_block_around(pixel)
  claim never panics

  width = frame.width
  for corner in [pixel - width - 1, pixel - width, pixel - 1, pixel] {
    if frame.square(corner).all(member => hanging.has(member)) { return false }
  }

  [1, width].any(step => {
    sides = [pixel - step, pixel + step]
    (frame.depth(sides[0]) - frame.depth(sides[1])).abs() > noise
      and not sides.any(
        side => hanging.has(side) and frame.reads_near(side, frame.depths[pixel], noise)
      )
  })
}
