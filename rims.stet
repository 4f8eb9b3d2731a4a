// Finds the table in one image, without a learned station.
//
// A large parcel can show more of itself than of the table, but one that can be measured doesn't
// reach the image's rim. So the plane is fitted to the rim alone. A fit to the whole image would
// also be pulled up by a wide, thin parcel.

must only panic explicitly

import vectors { Vec3 }
import ./frames { Frame }
import ./planes { fit_plane, likeliest_plane }
import ./refusals { Refusal }
import ./tabletops { Tabletop }
import ./terraces { plane_across_terraces }
import ./tuning { Settings }

pub fn find_tabletop(frame: Frame, settings: Settings) -> Tabletop fails Refusal {
  claim never panics
  claim succeeds or fails :no_table or fails :cut_off
  claim if 2 * frame.depths.count(depth => depth == 0) > frame.depths.size { fails :no_table }

  // On a table that gives no readings, a parcel's own top would be taken for it.
  if 2 * frame.depths.count(depth => depth == 0) > frame.depths.size { fail :no_table }

  rim = rim_points(frame, settings)
  flat = largest_flat_part(rim, settings) else fail :no_table
  table_through(flat, rim, settings) else fail :cut_off
}

// Returns the plane of the rim's largest flat part, if that's a third of the rim.
fn largest_flat_part(rim: [Vec3<F64>], settings: Settings) -> Tabletop? {
  margin = rim_margin(settings)
  guess = try likeliest_plane(rim, margin)
  flat = rim.filter(point => guess.height_of(point).abs() <= margin)
  if 3 * flat.size < rim.size { none } else { fit_plane(flat) }
}

// A flat part is the table, or else one terrace of it. Returns none if the rim fits neither.
fn table_through(flat: Tabletop, rim: [Vec3<F64>], settings: Settings) -> Tabletop? {
  if fits_rim(flat, rim, settings) { return flat }

  across = try plane_across_terraces(flat, rim, settings.noise)
  if fits_rim(across, rim, settings) { across } else { none }
}

// How much of the rim may lie under the table's plane, and how much just above it.
const max_percent_off_plane = 2

fn fits_rim(top: Tabletop, rim: [Vec3<F64>], settings: Settings) -> Bool {
  margin = rim_margin(settings)

  // Nothing lies under a table. If the rim does, this plane rests on something that stands on the
  // real table and runs over the edge.
  under = rim.count(point => top.height_of(point) < -margin)

  // A thin board that runs over the edge can tip the plane until little is under it. Then some of
  // the rim is above the plane, but too low to be found as an object.
  just_above = rim.count(point => margin < top.height_of(point) <= settings.sure_height())
  100 * max(under, just_above) <= max_percent_off_plane * rim.size
}

// Each of the rim's points is the mean of four readings.
fn rim_margin(settings: Settings) -> F64 { settings.noise / 2.0 }

// Returns the outermost piece of surface at each end of each row and column. That passes over stray
// points, the floor, and any margin in which the camera reads nothing.
fn rim_points(frame: Frame, settings: Settings) -> List<Vec3<F64>> {
  width = frame.width
  last_row = frame.depths.size - 2 * width  // Where the lowest row of squares begins.
  if width < 2 or last_row < 0 { return [] }

  var rim = List<Vec3<F64>>()
  for row in 0..=last_row by width {
    rim.append(ends_of(frame, settings, row, row + width - 2, 1))
  }

  for x in 0..width - 1 { rim.append(ends_of(frame, settings, x, last_row + x, width)) }
  rim
}

// Returns the first and the last piece of surface in a line of squares that are `stride` apart.
fn ends_of(
  frame: Frame,
  settings: Settings,
  first: Size,
  last: Size,
  stride: Size,
) -> List<Vec3<F64>> {
  require stride > 0, last + frame.width + 1 < frame.depths.size

  var ends = List<Vec3<F64>>()
  for step in 0..=last - first by stride {
    ends.push(surface_at(frame, settings, first + step) else continue)
    break
  }

  for step in 0..=last - first by stride {
    ends.push(surface_at(frame, settings, last - step) else continue)
    break
  }

  ends
}

// The middle of the square at this pixel.
fn surface_at(frame: Frame, settings: Settings, pixel: Size) -> Vec3<F64>? {
  require pixel + frame.width + 1 < frame.depths.size

  if frame.depth(pixel) >= settings.floor_depth { return none }
  if not frame.is_level_square(pixel, settings.noise) { return none }
  [a, b, c, d] = frame.square(pixel)
  (frame.point(a) + frame.point(b) + frame.point(c) + frame.point(d)).scale(0.25)
}
