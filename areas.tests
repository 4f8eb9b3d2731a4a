import random
import ./frames { Lens }
import ./measuring { around_carton, bank, expect_carton, measured, measured_against, within_area }
import ./parcels { Measurement, measure, measure_against }
import ./scenes {
  Photo, columns, lens, photograph, photograph_carton, photograph_fixtures, photograph_flush_carton,
  photograph_scale, rows, with_carton,
}
import ./stations { learn_station }
import ./tuning { Settings }

test "a work area may be the whole image, or any one pixel" {
  settings = each(
    within_area(0, columns - 1, 0, rows - 1),
    within_area(0, 0, 0, 0),
    within_area(columns - 1, columns - 1, rows - 1, rows - 1),
  )

  empty = photograph([])
  expect measured(empty, settings) fails :no_parcel
  expect measured_against(empty, empty, settings) fails :no_parcel
}

test "an area that leaves the image or runs backward is blamed after the image, before the lens" {
  settings = each(
    within_area(0, columns, 0, rows - 1),
    within_area(0, columns - 1, 0, rows),
    within_area(50, 49, 10, 20),
    within_area(10, 20, 50, 49),
    within_area(0, 4_294_967_295, 0, 4_294_967_295),
  )

  photo = photograph([])
  tried_lens = each(lens, Lens { ..lens, focal_x: 0.0 })
  expect measure(photo.image(), tried_lens, bank, 5, settings) fails :bad_settings
  expect learn_station(
    List.filled(5, photo.image()),
    tried_lens,
    settings,
    0,
    0,
  ) fails :bad_settings

  short = DepthImage { ..photo.image(), depths: photo.depths[1..] }
  expect measure(short, tried_lens, bank, 5, settings) fails :bad_image
  expect learn_station(List.filled(5, short), tried_lens, settings, 0, 0) fails :bad_image
}

// Measures on a bare table, both with a learned station and without one.
fn measured_each_way(photo: Photo, settings: Settings) -> Measurement {
  if each(false, true) {
    measured_against(photograph([]), photo, settings)
  } else {
    measured(photo, settings)
  }
}

test "a thing just outside the area is ignored on any side, even if it runs out of the image" {
  (left, top, width, height) = each(
    (20, 30, 10, 10),
    (91, 30, 10, 10),
    (50, 10, 10, 10),
    (50, 61, 10, 10),
    (0, 30, 30, 10),
    (50, 61, 10, rows - 61),
  )

  var photo = photograph([])
  photo.paint(left, top, width, height, 850)
  expect measured_each_way(photo, around_carton) fails :no_parcel
  photo = with_carton(photo)
  expect_carton(measured_each_way(photo, around_carton), photo)
}

test "a thing outside the area is ignored, though its shadow, fringe or thin flap is inside" {
  var photo = photograph_carton()
  photo.paint(91, 30, 20, 20, 850)
  (width, depth) = each((6, 0), (1, 930), (6, 995))
  photo.paint(91 - width, 30, width, 20, u16(depth))
  expect_carton(measured_each_way(photo, around_carton), photo)
}

test "two things in the area are several" {
  var photo = photograph_carton()
  photo.paint(84, 54, 7, 7, 850)
  expect measured_each_way(photo, around_carton) fails :several_parcels
}

test "a thing outside the area may touch a fixture, and the pixel to learn from may be out there" {
  empty = photograph_fixtures()
  var photo = with_carton(empty)
  photo.paint(95, 45, 10, 10, 850)
  expect measured_against(empty, photo) fails :obstructed
  station = learn_station(List.filled(5, empty.image()), lens, around_carton, 5, 90)
  expect_carton(measure_against(station, photo.image(), bank, 5), photo)
}

test "with a work area, the table is still judged by the whole image" {
  // A thin board lies along the rim, and then most of the view gives no readings.
  var photo = photograph_carton()
  photo.paint(0, 0, columns, 5, 993)
  expect measured(photo, around_carton) fails :cut_off
  photo = Photo { depths: List.filled(columns * rows, 0) }
  photo.paint(25, 15, 70, 50, 1000)
  expect measured(with_carton(photo), around_carton) fails :no_table

  // The table has sunk, but only outside the area.
  photo = photograph_carton()
  photo.paint(0, 80, columns, 5, 1010)
  expect measured_against(photograph([]), photo, around_carton) fails :station_changed
}

test "a parcel may fill the area, but is cut off if it's a pixel over on any side" {
  photo = photograph_carton()
  expect_carton(measured_each_way(photo, within_area(40, 80, 30, 50)), photo)
  settings = each(
    within_area(41, 80, 30, 50),
    within_area(40, 79, 30, 50),
    within_area(40, 80, 31, 50),
    within_area(40, 80, 30, 49),
  )

  expect measured_each_way(photo, settings) fails :cut_off
}

test "a parcel's shadow and its fringe may lie outside the area" {
  var photo = photograph_carton()
  photo.paint(81, 30, 3, 21, 0)
  photo.paint(39, 30, 1, 21, 950)
  expect_carton(measured_each_way(photo, within_area(40, 80, 30, 50)), photo)
}

test "a black, rough or thin end isn't left out because it's outside the area" {
  (height, depth) = each((10, 0), (1, 900), (10, 995))
  var photo = photograph_carton()
  photo.paint(81, 35, 20, height, u16(depth))
  expect measured_each_way(photo, within_area(40, 80, 30, 50)) fails :unreadable
}

test "a drooping end isn't left out because it's outside the area" {
  var photo = photograph_flush_carton()
  photo.paint(86, 35, 3, 9, 1020)
  expect measured_against(photograph_scale(), photo, within_area(45, 85, 30, 50)) fails :unreadable
}

test "a waiting parcel isn't measured with one that it touches, even through a gap" {
  var photo = photograph_carton()
  photo.paint(91, 30, 20, 20, 850)
  photo.paint(81, 35, 10, 5, each(0, 900))
  expect measured_each_way(photo, around_carton) fails :cut_off
}

test "the image's edge and a fixture still count when they're outside the area" {
  var photo = photograph_carton()
  photo.paint(0, 35, 40, 1, 0)
  expect measured_each_way(photo, around_carton) fails :cut_off

  // The carton ends at column 94, and the dispenser begins at 95.
  empty = photograph_fixtures()
  photo = with_carton(empty, 54)
  expect measured_against(empty, photo, within_area(30, 94, 25, 60)) fails :obstructed
  expect measured_against(empty, photo, within_area(30, 93, 25, 60)) fails :cut_off
}

test "a thing that reaches into the area is ignored until it shows min_area there" {
  // At 900 mm a pixel covers 54.4 square millimeters, so the 6 that are inside show 326.6.
  var photo = photograph_carton()
  photo.paint(89, 58, each(20, columns - 89), 10, 900)
  answer = measured_each_way(photo, Settings { ..around_carton, min_area: 327.0 })
  expect_carton(answer, photograph_carton())
  expect measured_each_way(photo, Settings { ..around_carton, min_area: 326.0 }) fails :cut_off
}

test "wherever the area is, a block is measured whole or not at all" (seed: u32) {
  var rng = random.new(seed), photo = photograph([]), alone = List<Photo>()
  (first, top) = (rng.below(90), rng.below(20))
  (last, bottom) = (rng.between(first, columns - 1), rng.between(20, rows - 1))

  // Three blocks that are apart. Each of their pixels shows more than min_area.
  var cut = 0
  for left in [5, 45, 85] {
    (row, width, height) = (rng.between(10, 30), rng.between(3, 30), rng.between(3, 20))
    photo.paint(left, row, width, height, 900)
    across = min(left + width - 1, last) - max(left, first) + 1
    down = min(row + height - 1, bottom) - max(row, top) + 1
    if across == width and down == height {
      var block = photograph([])
      block.paint(left, row, width, height, 900)
      alone.push(block)
    } else if across > 0 and down > 0 {
      cut += 1
    }
  }

  settings = Settings { ..within_area(first, last, top, bottom), min_area: 50.0 }
  if cut > 0 {
    expect measured(photo, settings) fails :cut_off
  } else if alone.size == 0 {
    expect measured(photo, settings) fails :no_parcel
  } else if alone.size > 1 {
    expect measured(photo, settings) fails :several_parcels
  } else {
    expect measured(photo, settings) == measured(alone[0])
  }
}

test "an area that's the whole image changes no answer" (seed: u32) {
  var rng = random.new(seed), photo = photograph([])
  for _ in 0..rng.below(4) {
    depth = u16(rng.choice([700, 900, 900, 900, 985, 992, 995, 0, 1100]) else 0)
    photo.paint(rng.below(columns - 29), rng.below(rows - 19), 30, 20, depth)
  }

  photo.roughen(seed)
  whole = within_area(0, columns - 1, 0, rows - 1)
  expected = measured(photo) catch why {
    expect measured(photo, whole) fails other and other == why
    return
  }

  expect measured(photo, whole) == expected
}
