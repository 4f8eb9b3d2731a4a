// Learns a station from images of it empty.

must only panic explicitly

import ./backdrops { Learned, backdrop_of, median_depths }
import ./frames { DepthImage, Format, Frame, Lens, is_good_image, is_good_lens }
import ./platters { find_platter }
import ./refusals { Refusal }
import ./tabletops { Tabletop }
import ./tuning { Settings, are_good_settings }

// What a station looks like when it's empty. It never changes, so threads may share it.
pub type Station {
  pub readonly format: Format,
  pub readonly lens: Lens,
  pub readonly settings: Settings,
  pub readonly top: Tabletop,
  pub readonly backdrop: List<Learned>,
}

const min_images = 5
const max_images = 64

// Learns from 5 to 64 images of the empty station, which have one size and step. The pixel at
// `column` and `row` has to show the surface that parcels will stand on. The images aren't kept.
export fn learn_station(
  images: [DepthImage],
  lens: Lens,
  settings: Settings,
  column: u32,
  row: u32,
) -> Station fails Refusal {
  if not settings.are_valid() { fail :bad_settings }
  if not min_images <= images.size <= max_images { fail :bad_image }
  format = images[0].format()
  if not images.all(image => image.is_valid() and image.format() == format) { fail :bad_image }
  if column >= format.width or row >= format.height { fail :bad_settings }

  depths = median_depths(images, images[0].depths.size)
  frame = Frame.new(DepthImage { ..images[0], depths }, lens)
  platter = find_platter(frame, Int(row) * format.width + column, settings.noise)
  Station {
    format,
    lens,
    settings,
    top: platter.top,
    backdrop: backdrop_of(frame, platter, settings),
  }
}
