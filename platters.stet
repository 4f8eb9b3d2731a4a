// Finds the table in the empty station, as the flat surface that's joined to a given pixel. It may
// be a scale's platter, so it needn't reach the image's rim, or be the largest surface in view.

must only panic explicitly

import vectors { Vec3 }
import ./frames { Frame }
import ./planes { fit_plane, likeliest_plane }
import ./refusals { Refusal }
import ./tabletops { Tabletop }
import ./terraces { terrace_reach }

pub data Platter { top: Tabletop, pixels: List<Size> }

// In square millimeters.
const min_table_area = 10_000.0

pub fn find_platter(frame: Frame, start: Size, noise: F64) -> Platter fails Refusal {
  proved require start < frame.depths.size
  claim never panics
  claim succeeds or fails :no_table
  claim if frame.depths[start] == 0 { fails :no_table }
  claim if succeeds {
    every pixel in result.pixels { pixel < frame.depths.size }
  }

  if frame.depths[start] == 0 { fail :no_table }

  first = plane_near(frame, start, noise) else fail :no_table
  platter = Search { frame, start, noise }.flat_surface(first) else fail :no_table

  // The fits may have slid onto another surface nearby.
  if not platter.top.height_of(frame.point(start)).abs() <= noise { fail :no_table }
  if not frame.total_area(platter.pixels) >= min_table_area { fail :no_table }
  platter
}

// Near an edge, most of what's around the pixel may be the bench, the floor or a fixture. So each
// plane that misses the pixel is set aside with its points.
fn plane_near(frame: Frame, start: Size, noise: F64) -> Tabletop? {
  proved require start < frame.depths.size

  margin = noise / 2.0
  var points = points_near(frame, start)
  for _ in 0..points.size {
    guess = try likeliest_plane(points, margin)
    if guess.height_of(frame.point(start)).abs() <= noise {
      return fit_plane(points.filter(point => guess.height_of(point).abs() <= margin))
    }

    points.retain(point => guess.height_of(point).abs() > margin)
  }

  none
}

// Samples a grid of 21 by 21 readings around the pixel. They're about 5 mm apart, if the pixels are
// fine enough, so the grid is about as large as the smallest table.
fn points_near(frame: Frame, start: Size) -> List<Vec3<F64>> {
  proved require start < frame.depths.size

  stride = (5.0 / frame.area(start).sqrt()).to_int_clamped(1, 1 << 32)
  var points = List<Vec3<F64>>()
  for down in -10..=10 {
    for across in -10..=10 {
      column = start % frame.width + across * stride
      pixel = frame.pixel_at(column, start / frame.width + down * stride) else continue
      if frame.depths[pixel] != 0 { points.push(frame.point(pixel)) }
    }
  }

  points
}

// A search for the surface that's joined to the pixel `start`.
type Search { frame: Frame, start: Size, noise: F64 } where start < frame.depths.size

// How far from its plane a surface's pixels may be, as a share of the noise.
table Margin | share: F64 {
  // This tells a thin platter from its bench, but stops at the end of a terrace.
  narrow     | 0.5
  // This goes on from one terrace to the next.
  terraced   | terrace_reach
  // This takes in all that's level with the plane.
  level      | 1.0
}

spec fn is_in_frame(platter: Platter?, frame: Frame) -> Bool {
  if platter is some(found) {
    every pixel in found.pixels { pixel < frame.depths.size }
  }
}

// Grows the surface from a first plane, across any terraces. If more lies just beyond that margin,
// then either the surface is a thin platter and that's its bench, or the fit leans and that's more
// of the table. It's a thin platter unless the other way finds more of it.
fn Search.flat_surface(self, first: Tabletop) -> Platter? {
  claim is_in_frame(result, @frame)

  if @grow(first, :terraced) is some(surface) and @is_complete(surface) { return surface }

  thin = @grow(first, :narrow) else return @grow_past_lean(first)
  wide = @grow_past_lean(first) else return thin
  if @is_more_of(wide, thin) { wide } else { thin }
}

// A surface is complete if it lacks at most one in this many of the pixels that are level with it.
const pixels_per_outlier = 200

fn Search.is_complete(self, surface: Platter) -> Bool {
  level = @joined_on(surface.top, :level).size
  level - surface.pixels.size <= level / pixels_per_outlier
}

// Rights a leaning plane by all that's level with it, and then grows the surface again.
fn Search.grow_past_lean(self, first: Tabletop) -> Platter? {
  claim is_in_frame(result, @frame)

  righted = try @grow(first, :level)?.top
  @grow(righted, :terraced)
}

// Whether `wide` is larger than all that's level with `thin`, and is itself level with all of
// `thin`.
fn Search.is_more_of(self, wide: Platter, thin: Platter) -> Bool {
  proved require is_in_frame(thin, @frame)

  wide.pixels.size > @joined_on(thin.top, :level).size
    and thin.pixels.all(pixel => wide.top.height_of(@frame.point(pixel)).abs() <= @noise)
}

// The first plane is only good near the given pixel. Each fit reaches farther than the last.
const max_refits = 8

// A fit gains nothing from more points than this, and each takes memory.
const max_samples = 50_000

// A fit has settled once the number of its pixels changes by at most one in this many.
const pixels_per_change = 1000

// Refits the plane to the joined pixels that are within the margin of it, until it settles.
fn Search.grow(self, first: Tabletop, margin: Margin) -> Platter? {
  claim is_in_frame(result, @frame)

  var top = first, pixels = @joined_on(first, margin)
  for _ in 0..max_refits {
    invariant every pixel in pixels { pixel < @frame.depths.size }

    count = pixels.size
    var samples = List<Vec3<F64>>()
    for at in 0..count by 1 + count / max_samples { samples.push(@frame.point(pixels[at])) }
    top = try fit_plane(samples)
    pixels = @joined_on(top, margin)
    if (pixels.size - count).abs() <= count / pixels_per_change { break }
  }

  Platter { top, pixels }
}

// Returns `start`, and the pixels within the margin of the plane that are joined to it.
fn Search.joined_on(self, top: Tabletop, margin: Margin) -> List<Size> {
  claim every pixel in result { pixel < @frame.depths.size }

  limit = margin.share * @noise
  @frame.joined_to(@start, pixel => {
    @frame.depth(pixel) != 0.0 and top.height_of(@frame.point(pixel)).abs() <= limit
  })
}
