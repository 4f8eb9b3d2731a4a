// Learns what's behind a parcel, pixel by pixel, from images of the empty station.

must only panic explicitly

import ./frames { DepthImage, Frame }
import ./patches { patches_in }
import ./platters { Platter }
import ./tabletops { Tabletop, is_above, is_below }
import ./tuning { Settings }

// What a pixel showed in the empty station.
pub type Ground =
  | table
  // Within the noise of the table's plane, but not part of its flat surface.
  | level
  // More than the noise under the plane, as the bench or the floor is.
  | lower
  // More than the noise above the plane, and part of something that's larger than a speck.
  | fixture
  | speck
  // The pixel has no learned depth.
  | unknown

// The depth is in the images' steps, and is 0 if there's none.
pub data Learned { depth: u16, ground: Ground }

// Gives each pixel the median of its readings, or 0 unless over half of the images have one. Of two
// middle readings it takes the deeper, since whatever passed through the view was nearer.
pub fn median_depths(images: [DepthImage], size: Size) -> List<u16> {
  proved require every image in images { image.depths.size == size }
  claim never panics
  claim result.size == size
  claim every pixel in 0..size {
    (result[pixel] != 0) == (2 * images.count(image => image.depths[pixel] != 0) > images.size)
  }

  var medians = List.filled(size, u16(0)), readings = List<u16>()
  for pixel in 0..size {
    readings.clear()
    for at, image in images {
      invariant readings.size == images[..at].count(earlier => earlier.depths[pixel] != 0)
      invariant not readings.has(0)

      if image.depths[pixel] != 0 { readings.push(image.depths[pixel]) }
    }

    if 2 * readings.size <= images.size { continue }
    readings.sort()
    medians[pixel] = readings[readings.size / 2]
  }

  medians
}

// Whether the backdrop has the frame's depths, and each ground is right for its pixel's height.
pub spec fn describes(backdrop: [Learned], frame: Frame, top: Tabletop, noise: F64) -> Bool {
  backdrop.size == frame.depths.size and every pixel in 0..backdrop.size {
    ground = backdrop[pixel].ground
    backdrop[pixel].depth == frame.depths[pixel]
      and (ground is :unknown) == (frame.depth(pixel) == 0.0)
      and (ground is :fixture | :speck) == is_above(pixel, noise, frame, top)
      and (ground is :lower) == is_below(pixel, noise, frame, top)
  }
}

// Says what each pixel showed, given a frame of the learned depths.
pub fn backdrop_of(frame: Frame, platter: Platter, settings: Settings) -> List<Learned> {
  proved require every pixel in platter.pixels { pixel < frame.depths.size }
  proved require settings.noise > 0.0
  claim never panics
  claim describes(result, frame, platter.top, settings.noise)

  var grounds =
    List.filled_by(frame.depths.size, pixel => first_ground(pixel, frame, platter.top, settings))
  for pixel in platter.pixels {
    invariant only_refines(grounds, frame, platter.top, settings)

    if grounds[pixel] is :level { grounds[pixel] = :table }
  }

  mark_fixtures(edit grounds, frame, settings.min_area)
  List.filled_by(grounds.size, pixel => Learned {
    depth: frame.depths[pixel],
    ground: grounds[pixel],
  })
}

// Raised pixels are a fixture if together they show `min_area`. A dark fixture may show only in
// pieces, so pixels with no depth join those.
fn mark_fixtures(edit grounds: [Ground], frame: Frame, min_area: F64) {
  proved require grounds.size == frame.depths.size
  claim never panics
  claim every pixel, before in old grounds {
    grounds[pixel] == before or (before is :speck and grounds[pixel] is :fixture)
  }

  for patch in patches_in(grounds.map(ground => ground is :speck | :unknown), frame.width) {
    raised = patch.filter(pixel => grounds[pixel] is :speck)
    if not frame.total_area(raised) >= min_area { continue }
    for pixel in raised { grounds[pixel] = :fixture }
  }
}

spec fn only_refines(grounds: [Ground], frame: Frame, top: Tabletop, settings: Settings) -> Bool {
  grounds.size == frame.depths.size and every pixel in 0..grounds.size {
    first = first_ground(pixel, frame, top, settings)
    grounds[pixel] == first
      or (first is :level and grounds[pixel] is :table)
      or (first is :speck and grounds[pixel] is :fixture)
  }
}

// Whatever is raised counts as a speck until it's found to be larger.
fn first_ground(pixel: Size, frame: Frame, top: Tabletop, settings: Settings) -> Ground {
  if frame.depth(pixel) == 0.0 { return :unknown }

  height = top.height_of(frame.point(pixel))
  if height > settings.noise { :speck } else if height < -settings.noise { :lower } else { :level }
}
