// Learns a station from images of it empty.

must only panic explicitly

import ./areas { is_good_area }
import ./backdrops { Learned, backdrop_of, describes, median_depths }
import ./frames { DepthImage, Format, Frame, Lens, is_good_axis, is_good_image, is_good_lens }
import ./platters { find_platter }
import ./refusals { Refusal }
import ./tabletops { Tabletop, is_below }
import ./tuning { Settings, are_good_settings }

// What a station looks like when it's empty. It never changes, so threads may share it.
pub type Station {
  pub readonly format: Format,
  pub readonly lens: Lens,
  pub readonly settings: Settings,
  pub readonly top: Tabletop,
  pub readonly backdrop: List<Learned>,
}
  claim are_good_settings(@settings), @backdrop.size == @format.width * @format.height
  claim is_good_axis(@lens.focal_x, @lens.center_x, @format.width)
  claim is_good_axis(@lens.focal_y, @lens.center_y, @format.height)

const min_images = 5
const max_images = 64

spec fn are_good_images(images: [DepthImage]) -> Bool {
  5 <= images.size <= 64 and every image in images {
    is_good_image(image)
      and image.width == images[0].width
      and image.height == images[0].height
      and image.micrometers_per_step == images[0].micrometers_per_step
  }
}

// Learns from 5 to 64 images of the empty station, which have one size and step. The pixel at
// `column` and `row` has to show the surface that parcels will stand on. The images aren't kept.
export fn learn_station(
  images: [DepthImage],
  lens: Lens,
  settings: Settings,
  column: u32,
  row: u32,
) -> Station fails Refusal {
  claim terminates
  claim never panics

  // A figure is blamed just when it's wrong.
  claim if not are_good_settings(settings) {
    fails :bad_settings
  } else if not are_good_images(images) {
    fails :bad_image
  } else if column >= images[0].width or row >= images[0].height {
    fails :bad_settings
  } else if not is_good_area(settings.work_area, images[0]) {
    fails :bad_settings
  } else if not is_good_lens(lens, images[0]) {
    fails :bad_lens
  } else {
    succeeds or fails :no_table
  }

  claim if succeeds {
    result.format == images[0].format()
      and identical(result.lens, lens)
      and identical(result.settings, settings)
  }

  claim if succeeds {
    medians = median_depths(images, images[0].depths.size)
    describes(
      result.backdrop,
      Frame.new(DepthImage { ..images[0], depths: medians }, lens),
      result.top,
      settings.noise,
    )
  }

  if not settings.are_valid() { fail :bad_settings }
  if not min_images <= images.size <= max_images { fail :bad_image }
  format = images[0].format()
  if not images.all(image => image.is_valid() and image.format() == format) { fail :bad_image }
  if column >= format.width or row >= format.height { fail :bad_settings }
  if settings.work_area is some(area) and not area.fits(images[0]) { fail :bad_settings }

  depths = median_depths(images, images[0].depths.size)
  frame = Frame.new(DepthImage { ..images[0], depths }, lens)
  platter = find_platter(frame, Int(row) * format.width + column, settings.noise)
  Station {
    format,
    lens,
    settings,
    top: platter.top,
    backdrop: backdrop_of(frame, platter, settings),
  }
}

// Whether over 2% of the table's pixels now read more than the noise under its plane.
pub fn Station.has_changed(self, frame: Frame) -> Bool {
  proved require frame.depths.size == @backdrop.size
  claim never panics
  spec pixels = range_list(0, @backdrop.size)
  claim result
    == (100 * pixels.count(
      pixel => @backdrop[pixel].ground is :table and is_below(pixel, @settings.noise, frame, @top)
    ) > 2 * pixels.count(pixel => @backdrop[pixel].ground is :table))

  var table = 0, sunk = 0
  for pixel, learned in @backdrop {
    if learned.ground is not :table { continue }
    table += 1
    if frame.depth(pixel) != 0.0 and @top.height_of(frame.point(pixel)) < -@settings.noise {
      sunk += 1
    }
  }

  50 * sunk > table
}
