// Finds the table in the empty station, as the flat surface that's joined to a given pixel. It may
// be a scale's platter, so it needn't reach the image's rim, or be the largest surface in view.

must only panic explicitly

import vectors { Vec3 }
import ./frames { Frame }
import ./planes { fit_plane, likeliest_plane }
import ./refusals { Refusal }
import ./tabletops { Tabletop }

pub data Platter { top: Tabletop, pixels: List<Size> }

// In square millimeters.
const min_table_area = 10_000.0

// The first plane is only good near the given pixel. Each fit reaches farther than the last.
const max_refits = 8

// A fit gains nothing from more points than this, and each takes memory.
const max_samples = 50_000

pub fn find_platter(frame: Frame, start: Size, noise: F64) -> Platter fails Refusal {
  proved require start < frame.depths.size
  claim never panics
  claim succeeds or fails :no_table
  claim if frame.depths[start] == 0 { fails :no_table }
  claim if succeeds {
    every pixel in result.pixels { pixel < frame.depths.size }
  }

  if frame.depths[start] == 0 { fail :no_table }

  platter = flat_surface(frame, start, noise) else fail :no_table

  // The fits may have slid onto another surface nearby.
  if not platter.top.height_of(frame.point(start)).abs() <= noise { fail :no_table }
  if not frame.total_area(platter.pixels) >= min_table_area { fail :no_table }
  platter
}

// Depths that come in steps make a tipped table a flight of terraces, each perfectly flat. If they
// err by a third of the noise, those are two thirds of it apart, so the margin has to span that.
fn flat_surface(frame: Frame, start: Size, noise: F64) -> Platter? {
  proved require start < frame.depths.size
  claim if result is some(platter) {
    every pixel in platter.pixels { pixel < frame.depths.size }
  }

  margin = 0.7 * noise
  first = try plane_near(frame, start, noise)
  if settled(first, margin, frame, start) is some(platter) {
    level = joined_on(platter.top, noise, frame, start).size
    if level - platter.pixels.size <= level / 200 { return platter }
  }

  // More lies just beyond the margin. It may be the bench around a thin platter, which takes a
  // narrower search. Or the fit leans, and it's more of the table, which takes a wider one.
  narrow = settled(first, noise / 2.0, frame, start)
  rough = settled(first, noise, frame, start)?.top else return narrow
  wide = settled(rough, margin, frame, start) else return narrow
  if narrow is some(platter) and not is_more_of(wide, platter, frame, start, noise) {
    return narrow
  }

  wide
}

// Whether `wide` is larger than all that's level with `narrow`, and is itself level with all of
// `narrow`.
fn is_more_of(wide: Platter, narrow: Platter, frame: Frame, start: Size, noise: F64) -> Bool {
  proved require start < frame.depths.size
  proved require every pixel in narrow.pixels { pixel < frame.depths.size }

  wide.pixels.size > joined_on(narrow.top, noise, frame, start).size
    and narrow.pixels.all(pixel => wide.top.height_of(frame.point(pixel)).abs() <= noise)
}

// Refits the plane to the joined pixels that are within `margin` of it, until their number changes
// by no more than one in a thousand.
fn settled(first: Tabletop, margin: F64, frame: Frame, start: Size) -> Platter? {
  proved require start < frame.depths.size
  claim if result is some(platter) {
    every pixel in platter.pixels { pixel < frame.depths.size }
  }

  var top = first, pixels = joined_on(first, margin, frame, start)
  for _ in 0..max_refits {
    invariant every pixel in pixels { pixel < frame.depths.size }

    count = pixels.size
    var samples = List<Vec3<F64>>()
    for at in 0..count by 1 + count / max_samples { samples.push(frame.point(pixels[at])) }
    top = try fit_plane(samples)
    pixels = joined_on(top, margin, frame, start)
    if (pixels.size - count).abs() <= count / 1000 { break }
  }

  Platter { top, pixels }
}

// Near an edge, most of what's around the pixel may be the bench, the floor or a fixture. So each
// plane that misses the pixel is set aside with its points.
fn plane_near(frame: Frame, start: Size, noise: F64) -> Tabletop? {
  proved require start < frame.depths.size

  margin = noise / 2.0
  var points = points_near(frame, start)
  for _ in 0..points.size {
    guess = try likeliest_plane(points, margin)
    if guess.height_of(frame.point(start)).abs() <= noise {
      return fit_plane(points.filter(point => guess.height_of(point).abs() <= margin))
    }

    points.retain(point => guess.height_of(point).abs() > margin)
  }

  none
}

// Samples a grid of 21 by 21 readings around the pixel. They're about 5 mm apart, if the pixels are
// fine enough, so the grid is about as large as the smallest table.
fn points_near(frame: Frame, start: Size) -> List<Vec3<F64>> {
  proved require start < frame.depths.size

  stride = (5.0 / frame.area(start).sqrt()).to_int_clamped(1, 1 << 32)
  var points = List<Vec3<F64>>()
  for down in -10..=10 {
    for across in -10..=10 {
      column = start % frame.width + across * stride
      pixel = frame.pixel_at(column, start / frame.width + down * stride) else continue
      if frame.depths[pixel] != 0 { points.push(frame.point(pixel)) }
    }
  }

  points
}

// Returns `start`, and the pixels within `margin` of the plane that are joined to it.
fn joined_on(top: Tabletop, margin: F64, frame: Frame, start: Size) -> List<Size> {
  proved require start < frame.depths.size
  claim every pixel in result { pixel < frame.depths.size }

  frame.joined_to(start, pixel => {
    frame.depth(pixel) != 0.0 and top.height_of(frame.point(pixel)).abs() <= margin
  })
}
