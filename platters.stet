// Finds the table in the empty station, as the flat surface that's joined to a given pixel. It may
// be a scale's platter, so it needn't reach the image's rim, or be the largest surface in view.

must only panic explicitly

import vectors { Vec3 }
import ./frames { Frame }
import ./refusals { Refusal }
import ./tabletops { Tabletop, fit_plane, likeliest_plane }

pub data Platter { top: Tabletop, pixels: List<Size> }

// In square millimeters.
const min_table_area = 10_000.0

// The first plane is only good near the given pixel. Each fit reaches farther than the last.
const refits = 4

// A fit gains nothing from more points than this, and each takes memory.
const max_samples = 50_000

pub fn find_platter(frame: Frame, start: Size, noise: F64) -> Platter fails Refusal {
  proved require start < frame.depths.size
  claim never panics
  claim succeeds or fails :no_table
  claim if frame.depths[start] == 0 { fails :no_table }
  claim if succeeds {
    every pixel in result.pixels { pixel < frame.depths.size }
  }

  if frame.depths[start] == 0 { fail :no_table }

  margin = noise / 2.0  // Each depth is the median of several readings.
  var top = plane_near(frame, start, noise) else fail :no_table
  var pixels = joined_on(top, margin, frame, start)
  for _ in 0..refits {
    invariant every pixel in pixels { pixel < frame.depths.size }

    var samples = List<Vec3<F64>>()
    for at in 0..pixels.size by 1 + pixels.size / max_samples {
      samples.push(frame.point(pixels[at]))
    }

    top = fit_plane(samples) else fail :no_table
    pixels = joined_on(top, margin, frame, start)
  }

  // The fits may have slid onto another surface nearby.
  if not top.height_of(frame.point(start)).abs() <= noise { fail :no_table }
  if not frame.total_area(pixels) >= min_table_area { fail :no_table }
  Platter { top, pixels }
}

// Near an edge, most of what's around the pixel may be the bench, the floor or a fixture. So each
// plane that misses the pixel is set aside with its points.
fn plane_near(frame: Frame, start: Size, noise: F64) -> Tabletop? {
  proved require start < frame.depths.size

  margin = noise / 2.0
  var points = points_near(frame, start)
  for _ in 0..points.size {
    guess = try likeliest_plane(points, margin)
    if guess.height_of(frame.point(start)).abs() <= noise {
      return fit_plane(points.filter(point => guess.height_of(point).abs() <= margin))
    }

    points.retain(point => guess.height_of(point).abs() > margin)
  }

  none
}

// Samples a grid of 21 by 21 readings around the pixel. They're about 5 mm apart, if the pixels are
// fine enough, so the grid is about as large as the smallest table.
fn points_near(frame: Frame, start: Size) -> List<Vec3<F64>> {
  proved require start < frame.depths.size

  stride = (5.0 / frame.area(start).sqrt()).to_int_clamped(1, 1 << 32)
  var points = List<Vec3<F64>>()
  for down in -10..=10 {
    for across in -10..=10 {
      column = start % frame.width + across * stride
      pixel = frame.pixel_at(column, start / frame.width + down * stride) else continue
      if frame.depths[pixel] != 0 { points.push(frame.point(pixel)) }
    }
  }

  points
}

// Returns `start`, and the pixels within `margin` of the plane that are joined to it.
fn joined_on(top: Tabletop, margin: F64, frame: Frame, start: Size) -> List<Size> {
  proved require start < frame.depths.size
  claim every pixel in result { pixel < frame.depths.size }

  frame.joined_to(start, pixel => {
    frame.depth(pixel) != 0.0 and top.height_of(frame.point(pixel)).abs() <= margin
  })
}
