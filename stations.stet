// Learns a station from images of it empty.

must only panic explicitly

import ./backdrops { Learned, backdrop_of, median_depths }
import ./frames { DepthImage, Format, Frame, Lens }
import ./platters { find_platter }
import ./refusals { Refusal }
import ./tabletops { Tabletop }
import ./tuning { Settings }

// What a station looks like when it's empty. It never changes, so threads may share it.
pub type Station {
  pub readonly format: Format,
  pub readonly lens: Lens,
  pub readonly settings: Settings,
  pub readonly top: Tabletop,
  pub readonly backdrop: List<Learned>,
}

const min_images = 5
const max_images = 64

// Learns from 5 to 64 images of the empty station, which have one size and step. The pixel at
// `column` and `row` has to show the surface that parcels will stand on. The images aren't kept.
export fn learn_station(
  images: [DepthImage],
  lens: Lens,
  settings: Settings,
  column: u32,
  row: u32,
) -> Station fails Refusal {
  if not settings.are_valid() { fail :bad_settings }
  if not min_images <= images.size <= max_images { fail :bad_image }
  format = images[0].format()
  if not images.all(image => image.is_valid() and image.format() == format) { fail :bad_image }
  if column >= format.width or row >= format.height { fail :bad_settings }

  depths = median_depths(images, images[0].depths.size)
  frame = Frame.new(DepthImage { ..images[0], depths }, lens)
  platter = find_platter(frame, Int(row) * format.width + column, settings.noise)
  Station {
    format,
    lens,
    settings,
    top: platter.top,
    backdrop: backdrop_of(frame, platter, settings),
  }
}

// Whether over 2% of the table's pixels now read more than the noise under its plane.
pub fn Station.has_changed(self, frame: Frame) -> Bool {
  proved require frame.depths.size == @backdrop.size

  var table = 0, sunk = 0
  for pixel, learned in @backdrop {
    if learned.ground is not :table { continue }
    table += 1
    if frame.depth(pixel) != 0.0 and @top.height_of(frame.point(pixel)) < -@settings.noise {
      sunk += 1
    }
  }

  50 * sunk > table
}
