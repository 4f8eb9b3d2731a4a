// Helpers for the tests that measure a photo through the library's entry points.

import vectors { vec3 }
import ./areas { WorkArea }
import ./lockers { Dimensions }
import ./parcels { Measurement, measure, measure_against }
import ./scenes { Photo, columns, lens }
import ./stations { learn_station }
import ./tuning { Settings }

pub const bank = [
  Dimensions { length: 640, width: 380, height: 410 },
  Dimensions { length: 640, width: 380, height: 80 },
  Dimensions { length: 640, width: 380, height: 190 },
]

// The size of the carton that `with_carton` adds.
pub const carton_size = Dimensions { length: 300, width: 146, height: 100 }

pub fn measured(photo: Photo, settings: Settings = Settings {}) -> Measurement {
  checked(measure(photo.image(), lens, bank, 5, settings), photo)
}

pub fn measured_against(
  empty: Photo,
  photo: Photo,
  settings: Settings = Settings {},
) -> Measurement {
  station = learn_station(List.filled(5, empty.image()), lens, settings, 64, 48)
  checked(measure_against(station, photo.image(), bank, 5), photo)
}

// Checks an answer as a caller could, from the pose and the mask.
fn checked(take answer: Measurement, photo: Photo) -> Measurement {
  Measurement { dimensions, pose, .. } = answer
  for pixel, depth in photo.depths {
    if not answer.mask[pixel] { continue }
    right = (F64(pixel % columns) - lens.center_x) / lens.focal_x
    down = (F64(pixel / columns) - lens.center_y) / lens.focal_y
    offset = vec3(right, down, 1.0).scale(F64(depth)) - pose.corner

    // Points are taken to the nearest micrometer.
    expect -0.001 <= offset.dot(pose.length_axis) <= F64(dimensions.length) + 0.001
    expect -0.001 <= offset.dot(pose.width_axis) <= F64(dimensions.width) + 0.001
    expect 0.0 < offset.dot(pose.height_axis) <= F64(dimensions.height) + 0.001
  }

  answer
}

// A side may come out short by a pixel at each end, or a little long from noise and rounding up.
pub fn expect_size(answer: Measurement, length: F64, width: F64, height: F64, extra: F64 = 0.0) {
  expect length - 18.0 <= F64(answer.dimensions.length) <= length + 6.0 + extra
  expect width - 18.0 <= F64(answer.dimensions.width) <= width + 6.0 + extra
  expect height <= F64(answer.dimensions.height) <= height + 4.0 + extra
}

pub fn expect_carton(answer: Measurement, photo: Photo) {
  expect answer.dimensions.length == 300 and answer.dimensions.width == 146
  expect answer.dimensions.height is 100 | 101
  expect answer.mask == photo.depths.map(depth => depth == 900)
}

pub fn within_area(first_column: Int, last_column: Int, first_row: Int, last_row: Int) -> Settings {
  Settings {
    work_area: WorkArea {
      first_column: u32(first_column),
      last_column: u32(last_column),
      first_row: u32(first_row),
      last_row: u32(last_row),
    },
  }
}

// This is 10 pixels larger than the carton on each side.
pub const around_carton = within_area(30, 90, 20, 60)
