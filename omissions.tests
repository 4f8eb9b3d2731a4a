import random
import ./frames { Lens }
import ./measuring { bank, carton_size, expect_carton, measured, measured_against }
import ./parcels { measure }
import ./scenes {
  Photo, columns, lens, photograph, photograph_carton, photograph_flush_carton, photograph_scale,
  with_carton,
}

// ---- Blind spots ----

test "a shadow beside a parcel is allowed, but a black end isn't measured short" {
  var photo = photograph_carton()
  photo.paint(81, 30, 4, 21, 0)    // This reaches 30 mm past the parcel's top.
  photo.paint(100, 70, 15, 15, 0)  // Glare elsewhere on the table doesn't matter.
  expect measured(photo, Settings { max_shadow: 30.1 }).dimensions.length == 300
  expect measured(photo, Settings { max_shadow: 29.9 }) fails :unreadable
}

test "a black end is seen on any side" {
  (left, top, width, height) = each((32, 35, 8, 2), (81, 35, 8, 2), (50, 22, 2, 8), (50, 51, 2, 8))
  var photo = photograph_carton()
  photo.paint(left, top, width, height, 0)
  expect measured(photo) fails :unreadable
  expect measured(photo, Settings { max_shadow: 65.0 }).dimensions.length == 300
}

test "a label on a black parcel isn't measured as the parcel" {
  var photo = photograph([])
  photo.paint(40, 30, 41, 21, 0)
  expect measured(photo) fails :no_parcel

  // Whichever side of the label the black part is on.
  (left, top, width, height) =
    each((40, 30, 20, 21), (61, 30, 20, 21), (40, 30, 41, 9), (40, 42, 41, 9))
  photo.paint(left, top, width, height, 900)
  expect measured(photo) fails :unreadable
}

test "glare in the middle of a parcel doesn't matter" {
  var photo = photograph_carton()
  photo.paint(43, 33, 35, 15, 0)
  answer = measured(photo, Settings { max_shadow: 0.0 })
  expect answer.dimensions == carton_size
}

// ---- Rough parts ----

test "a ribbed part, which shows no surface, isn't left out of the box" {
  // At an end, and then on top. The grooves are deep, or give no readings.
  (left, depth) = each((81, 900), (50, 700))
  var photo = photograph_carton()
  photo.paint(left, 33, 20, 15, u16(each(0, depth + 40)))
  for top in 33..48 by 2 { photo.paint(left, top, 20, 1, u16(depth)) }
  expect measured(photo) fails :unreadable
}

test "stray points are a part once they show min_area, above the box or beyond max_shadow" {
  // A wire. Its last 8 pixels are over 30 mm out, and show 435.5 square millimeters.
  var photo = photograph_carton()
  photo.paint(81, 40, 12, 1, 900)
  expect measured(photo, Settings { max_shadow: 30.1, min_area: 435.0 }) fails :unreadable
  expect measured(photo, Settings { max_shadow: 30.1, min_area: 436.0 }).dimensions.length == 300
  expect measured(photo, Settings { max_shadow: 90.1, min_area: 0.0 }).dimensions.length == 300

  // Readings in a patch of glare may be as much as the noise above the top.
  photo.paint(81, 40, 12, 1, 1000)
  photo.paint(43, 33, 35, 15, 0)
  photo.paint(50, 40, 20, 1, 895)
  expect measured(photo).dimensions.height == 100
  photo.paint(50, 40, 20, 1, 893)
  expect measured(photo) fails :unreadable
}

test "many spikes on a parcel, and a wide fringe far below its edge, aren't a rough part" {
  var photo = photograph([])
  photo.paint(70, 30, 41, 21, 600)
  for left in 72..110 by 3 { photo.paint(left, 40, 1, 1, 500) }
  for step, depth in [680, 720, 960] { photo.paint(111 + step, 30, 1, 21, u16(depth)) }
  answer = measured(photo, Settings { min_area: 100.0 })
  expect answer.mask == photo.depths.map(depth => depth == 600)
}

// Tiles a rectangle with a pattern of up to three by three pixels. Its first has a reading from
// `nearest` to 80 mm deeper, and each of the others has such a reading or none.
fn paint_texture(
  edit photo: Photo,
  area: (Int, Int, Int, Int),
  nearest: Int,
  edit rng: random.Rng,
) {
  (across, down) = (1 + rng.below(3), 1 + rng.below(3))
  var tile = List<u16>()
  for at in 0..across * down {
    tile.push(if at > 0 and rng.below(3) == 0 { 0 } else { u16(nearest + rng.below(81)) })
  }

  (left, top, width, height) = area
  for row in top..top + height {
    for column in left..left + width {
      photo.paint(column, row, 1, 1, tile[row % down * across + column % across])
    }
  }
}

test "whatever an end's texture is, the box reaches it or there's a refusal" (seed: u32) {
  var rng = random.new(seed), photo = photograph_carton()
  end = rng.between(4, 30)
  paint_texture(edit photo, (81, 30, end, 21), 900, edit rng)
  answer = measured(photo) catch :unreadable { return }

  // A column is 7.5 mm or more. Four may pass for a shadow, and three more for a speck.
  expect F64(answer.dimensions.length) >= 7.5 * F64(40 + end - 7)
}

test "whatever the texture of a part on top, the box reaches it or there's a refusal" (seed: u32) {
  var rng = random.new(seed), photo = photograph([])
  photo.paint(40, 30, 41, 31, 950)
  paint_texture(edit photo, (45, 35, 30, 20), 700, edit rng)
  answer = measured(photo) catch :unreadable { return }
  expect answer.dimensions.height >= 220
}

// ---- Flaps ----

test "a parcel with a flap that's too thin to measure is refused, whichever side it's on" {
  (left, top, width, height) = each((35, 35, 5, 3), (81, 35, 5, 3), (50, 25, 3, 5), (50, 51, 3, 5))
  var photo = photograph_carton()
  photo.paint(left, top, width, height, each(995, 993, 992))
  expect measured(photo) fails :unreadable
}

test "a flap is taken for the table up to two thirds of the noise, and measured above 1.5 times" {
  var photo = photograph_carton()
  photo.paint(81, 35, 5, 3, 995)
  expect measured(photo, Settings { noise: 7.6 }).dimensions.length == 300
  expect measured(photo, Settings { noise: 7.4 }) fails :unreadable

  // The top begins 172.5 mm left of the lens's center, and the flap ends 182.4 mm right of it.
  expect measured(photo, Settings { noise: 3.3 }).dimensions.length == 355
}

test "a flap's height is the mean of nine readings" {
  // These have a mean of 3.67 mm, and then of 4.33.
  var photo = photograph_carton()
  photo.paint(81, 35, 5, 3, 997)
  photo.paint(81, 36, 5, 1, 995)
  expect measured(photo).dimensions.length == 300
  photo.paint(81, 36, 5, 1, 993)
  expect measured(photo) fails :unreadable
}

test "a thin patch doesn't matter within the box, or apart from the parcel" {
  var photo = photograph_carton()
  photo.paint(55, 30, 10, 10, 995)
  photo.paint(90, 30, 10, 10, 995)
  expect measured(photo).dimensions == carton_size
}

test "a thin rim is no flap unless it reaches more than the noise past the box" {
  // A pixel is about 1 mm wide with this lens, and a patch's middle is a pixel in from the rim's
  // end.
  close = Lens { ..lens, focal_x: 1000.0, focal_y: 1000.0 }
  (near, far) = each(((34, 35, 6, 3), (32, 35, 8, 3)), ((50, 51, 3, 6), (50, 51, 3, 8)))
  var photo = photograph([])
  photo.paint(40, 30, 41, 21, 985)
  photo.paint(near.0, near.1, near.2, near.3, 995)
  expect measure(photo.image(), close, bank, 5, Settings {}).dimensions.length == 40
  photo.paint(far.0, far.1, far.2, far.3, 995)
  expect measure(photo.image(), close, bank, 5, Settings {}) fails :unreadable
}

// ---- Drooping parts ----

test "a part that hangs under the plane is unreadable once it shows min_area" {
  // At 1020 mm a pixel covers 69.9 square millimeters, so these show 419.5.
  scale = photograph_scale()
  var photo = photograph_flush_carton()
  photo.paint(86, 35, 2, 3, 1020)
  expect measured_against(scale, photo, Settings { min_area: 419.0 }) fails :unreadable
  expect_carton(measured_against(scale, photo, Settings { min_area: 420.0 }), photo)
}

test "a part beside the table is unreadable if it's level with it, or slopes through its plane" {
  var photo = photograph_flush_carton()
  for step, depth in each([1000, 1000, 1003], [998, 1002, 1020], [990, 1000, 1030]) {
    photo.paint(86 + step, 35, 1, 6, u16(depth))
  }

  expect measured_against(photograph_scale(), photo) fails :unreadable
}

test "a drooping part is unreadable though it's a cord, is ribbed, or is joined by a gap" {
  (left, width, height, groove) =
    each((86, 8, 1, 0), (86, 3, 9, 0), (86, 3, 9, 1045), (87, 3, 9, 1020))
  var photo = photograph_flush_carton()
  photo.paint(86, 35, 1, 1, 0)
  photo.paint(left, 35, width, height, u16(groove))
  for top in 35..35 + height by 2 { photo.paint(left, top, width, 1, 1020) }
  expect measured_against(photograph_scale(), photo) fails :unreadable
}

test "a drooping part is unreadable where a fixture stood, or where no depth was learned" {
  var empty = photograph_scale()
  empty.paint(86, 35, 3, 6, each(0, 800))
  var photo = photograph_flush_carton()
  photo.paint(86, 35, 3, 6, 1020)
  expect measured_against(empty, photo) fails :unreadable
}

test "a drooping part that runs out of the image is cut off" {
  var photo = photograph_flush_carton()
  photo.paint(86, 35, columns - 86, 6, each(1000, 1020))
  expect measured_against(photograph_scale(), photo) fails :cut_off
}

test "a fringe at an overhanging edge, or along the platter's, isn't a drooping part" {
  var photo = photograph_scale()
  photo.paint(86, 25, 1, 40, 1030)
  photo = with_carton(photo, 55)
  photo.paint(96, 30, 1, 21, 1020)
  photo.paint(97, 30, 1, 21, each(0, 1060))
  expect_carton(measured_against(photograph_scale(), photo), photo)
}

test "an overhanging foot, level with the table and between the box's walls, doesn't droop" {
  // The parcel is an L, and its low part lies over a notch in the platter.
  var empty = photograph_scale()
  empty.paint(70, 33, 5, 15, 1060)
  var photo = copy empty
  photo.paint(75, 30, 8, 21, 900)
  photo.paint(58, 30, 25, 3, 900)
  photo.paint(70, 33, 5, 15, 1003)
  expect measured_against(empty, photo).mask == photo.depths.map(depth => depth == 900)
  photo.paint(70, 33, 5, 15, 1007)
  expect measured_against(empty, photo) fails :unreadable
}
