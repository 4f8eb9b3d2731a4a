import random
import ./measuring {
  around_carton, carton_size, expect_carton, expect_size, measured, measured_against,
}
import ./scenes {
  Block, Photo, columns, photograph, photograph_fixtures, photograph_flush_carton, photograph_scale,
  rows, with_carton,
}

// ---- The floor, without a learned station ----

test "a parcel may hang over the table's side, if the floor's depth is given" {
  var photo = photograph([])
  photo.paint(0, 0, 45, rows, 1800)
  photo = with_carton(photo)
  expect measured(photo) fails :cut_off
  answer = measured(photo, Settings { floor_depth: 1400.0 })
  expect answer.dimensions == carton_size
}

// The camera is tipped, so the table's far end is deeper than the nearest of the floor, which is
// 400 mm below it on the left.
fn photograph_beside_floor(block: Block) -> Photo {
  var photo = photograph([block.solid()], 30.0)
  for pixel in 0..photo.depths.size {
    if pixel % columns < 20 { photo.depths[pixel] = photo.depths[pixel] * 7 / 5 }
  }

  photo
}

test "a parcel's far end isn't taken for the floor, however deep it is" {
  settings = Settings { floor_depth: 1300.0 }
  whole = Block { length: 650.0, width: 200.0, height: 60.0, y: 775.0, degrees: 90.0 }
  expect_size(measured(photograph_beside_floor(whole), settings), 650.0, 200.0, 60.0)

  cut_off = Block { ..whole, length: 1500.0, y: 1200.0 }
  expect measured(photograph_beside_floor(cut_off), settings) fails :cut_off
}

// ---- A learned station's background ----

test "the background may read as much as the noise off its learned depth" {
  var photo = photograph_scale()
  photo.paint(0, 0, 36, rows, each(1054, 1066))
  photo = with_carton(photo, 25)
  expect_carton(measured_against(photograph_scale(), photo), photo)

  // Beyond that it's new, and may be more of the carton.
  photo.paint(0, 0, 25, rows, each(1053, 1067))
  expect measured_against(photograph_scale(), photo) fails :cut_off
  expect_carton(
    measured_against(photograph_scale(), photo, Settings { floor_depth: 1053.0 }),
    photo,
  )
}

test "something new that's under the plane and apart from the parcel is ignored" {
  var photo = with_carton(photograph_scale())
  photo.paint(each(0, 10, 16), 20, 20, 30, each(1001, 1030, 1100))
  expect_carton(measured_against(photograph_scale(), photo), photo)
}

// ---- Fixtures ----

test "fixtures aren't objects, and may be taken away, but not moved" {
  empty = photograph_fixtures()
  expect measured_against(empty, empty) fails :no_parcel
  var photo = with_carton(empty)
  expect_carton(measured_against(empty, photo), photo)
  photo.paint(95, 35, 10, 10, 1000)
  expect_carton(measured_against(empty, photo), photo)
  photo.paint(15, 35, 10, 10, 950)
  expect measured_against(empty, photo) fails :several_parcels
}

test "a fixture may read as much as the noise off its learned depth" {
  var photo = with_carton(photograph_fixtures())
  photo.paint(95, 35, 10, 10, each(944, 956))
  expect_carton(measured_against(photograph_fixtures(), photo), photo)
  photo.paint(95, 35, 10, 10, each(943, 957))
  expect measured_against(photograph_fixtures(), photo) fails :several_parcels
}

test "a parcel is measured until it touches a fixture, or a gap that leads to one" {
  empty = photograph_fixtures()
  var photo = with_carton(empty, 53)
  expect_carton(measured_against(empty, photo), photo)
  expect measured_against(empty, with_carton(empty, 54)) fails :obstructed
  photo.paint(62, 20, 1, 10, 0)
  expect measured_against(empty, photo) fails :obstructed
}

test "a parcel may stand where a fixture was, even across its foot" {
  var empty = photograph([])
  empty.paint(75, 25, 20, 20, 993)
  empty.paint(76, 26, 18, 18, 950)

  // The table reads 2 mm high there, which is within the noise of the foot.
  var photo = photograph([])
  photo.paint(75, 25, 20, 20, 998)
  photo = with_carton(photo)
  expect_carton(measured_against(empty, photo), photo)
}

test "wherever a fixture is, a carton is measured just if it's apart from it" (seed: u32) {
  var rng = random.new(seed), empty = photograph([])
  (left, top) = (rng.below(100), rng.below(20))
  (width, height) = (rng.between(6, 28), rng.between(6, 26))
  empty.paint(left, top, width, height, u16(rng.choice([600, 895, 900, 950, 992]) else 0))

  // Whichever is nearer hides the other.
  carton_left = rng.between(10, 70)
  var photo = with_carton(photograph([]), carton_left)
  for pixel, depth in empty.depths { photo.depths[pixel] = min(photo.depths[pixel], depth) }

  if top + height >= 30 and left + width >= carton_left and left <= carton_left + 41 {
    expect measured_against(empty, photo) fails :obstructed
  } else {
    answer = measured_against(empty, photo)
    expect answer.mask == with_carton(photograph([]), carton_left).depths.map(depth => depth == 900)
  }
}

// ---- Reflections ----

test "a reflection from under the learned table itself is glare, as it is without a station" {
  var photo = with_carton(photograph_scale())
  photo.paint(50, 35, 5, 5, 1400)
  expect_carton(measured_against(photograph_scale(), photo), photo)
}

test "beside the learned table, a reflection that's as deep as the floor is the floor" {
  var photo = photograph_flush_carton()
  photo.paint(86, 35, columns - 86, 6, 1400)
  expect_carton(
    measured_against(photograph_scale(), photo, Settings { floor_depth: 1400.0 }),
    photo,
  )
}

test "a reflection from under the learned table, however deep, is as good as no reading" (
  seed: u32,
) {
  var rng = random.new(seed), photo = photograph([])
  settings = Settings { ..around_carton, floor_depth: F64(rng.between(1007, 1500)) }

  // The parcel may end in the area, or run out of it or the image. A band crosses it.
  photo.paint(40, 30, rng.between(30, columns - 40), 21, 900)
  (left, width) = (rng.between(43, 60), rng.between(1, 6))
  var shiny = copy photo
  shiny.paint(left, 30, width, 21, u16(rng.between(1007, 2500)))
  photo.paint(left, 30, width, 21, 0)
  expected = measured_against(photograph([]), photo, settings) catch :cut_off {
    expect measured_against(photograph([]), shiny, settings) fails :cut_off
    return
  }

  expect measured_against(photograph([]), shiny, settings) == expected
}
