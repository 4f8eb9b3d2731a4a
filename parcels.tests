import random
import ./measuring {
  around_carton, bank, carton_size, expect_carton, expect_size, measured, measured_against,
  within_area,
}
import ./scenes {
  Block, Photo, columns, lens, photograph, photograph_carton, photograph_fixtures,
  photograph_flush_carton, photograph_scale, rows, shoebox, tub, with_carton,
}
import ./stations { learn_station }

test "a parcel's dimensions, mask and compartment, worked out by hand" {
  photo = photograph_carton()
  answer = measured(photo)

  // Its top spans 40 columns and 20 rows. At 900 mm, those are exactly 300 mm and 145.2 mm.
  expect answer.dimensions == Dimensions { length: 300, width: 146, height: 100 }
  expect answer.mask == photo.depths.map(depth => depth == 900)
  expect answer.compartment == 2
}

test "a rough photo of any block, at any angle, gives its size" (seed: u32) {
  var rng = random.new(seed)
  block = Block {
    length: 250.0 + 100.0 * rng.float(),
    width: 120.0 + 100.0 * rng.float(),
    height: 15.0 + 200.0 * rng.float(),
    x: 160.0 * rng.float() - 80.0,
    degrees: 180.0 * rng.float(),
  }

  clean = photograph([block.solid()], 6.0 * rng.float() - 3.0)
  var photo = copy clean
  photo.roughen(seed)
  answer = measured(photo)

  // A wild reading that lands within the noise and two pixels of the parcel looks like part of it.
  is_fooled = (columns * rows).any_below(
    pixel => answer.mask[pixel] and (Int(photo.depths[pixel]) - clean.depths[pixel]).abs() > 2
  )
  expect_size(answer, block.length, block.width, block.height, if is_fooled { 23.0 } else { 0.0 })
}

test "the box stands on the table, however the camera is tilted" {
  photo = photograph([Block { ..shoebox, y: 450.0 }.solid()], 25.0)
  expect_size(measured(photo), 340.0, 210.0, 120.0)
}

test "a stack is measured by its widest and its highest parts" {
  upper = Block { length: 60.0, width: 60.0, height: 250.0, x: 90.0 }
  answer = measured(photograph([shoebox.solid(), upper.solid()]))
  expect_size(answer, 340.0, 210.0, 250.0)
  expect answer.compartment == 0
}

test "a tub is measured by its foot, and not by its top" {
  photo = photograph([tub(200.0, 100.0, 300.0)])
  answer = measured(photo)

  // The side is so steep that each reading of 9 mm or less is beside the table, and so is in doubt.
  expect answer.mask == photo.depths.map(depth => depth < 991)

  // The side is seen at such a slant that each pixel covers 21 mm of the radius.
  expect 358 <= answer.dimensions.width <= answer.dimensions.length <= 401
  expect answer.dimensions.height == 300
}

test "a camera's smoothing puts no point in the mask that's far from the parcel" (seed: u32) {
  try_smoothed_block(seed)
}

test "a camera's smoothing doesn't hide that a corner is cut off" {
  try_smoothed_block(829_488_293)
}

fn try_smoothed_block(seed: u32) {
  var rng = random.new(seed)

  // It's below the camera, so no wall is seen edge on, and it's tall enough for the blur to be
  // steep.
  block = Block {
    length: 300.0 + 100.0 * rng.float(),
    width: 150.0 + 100.0 * rng.float(),
    height: 120.0 + 180.0 * rng.float(),
    x: 100.0 * rng.float() - 50.0,
    degrees: 180.0 * rng.float(),
  }

  sharp = photograph([block.solid()], 6.0 * rng.float() - 3.0)
  photo = sharp.smoothed(rng.between(1, 2))

  // A corner of the largest can reach the first or the last row.
  if [0, rows - 1].any(row => sharp.depths[row * columns..][..columns].any(depth => depth < 920)) {
    expect measured(photo) fails :cut_off
    return
  }

  answer = measured(photo)

  // A reading within the noise and two pixels of the top looks like part of it.
  expect (columns * rows).all_below(
    pixel => not answer.mask[pixel] or (Int(photo.depths[pixel]) - sharp.depths[pixel]).abs() <= 23
  )

  // Each end may lose a pixel to the blur, and another as it would in a sharp image.
  expect block.length - 36.0 <= F64(answer.dimensions.length) <= block.length + 6.0
  expect block.width - 36.0 <= F64(answer.dimensions.width) <= block.width + 6.0
}

test "a steep side is no blur from four pixels wide, so the box reaches within two of its foot" (
  seed: u32,
) {
  var rng = random.new(seed)
  (foot, height) = (200.0 + 50.0 * rng.float(), 150.0 + 150.0 * rng.float())
  pixels = 4.0 + 6.0 * rng.float()
  top = (foot / 1000.0 - pixels / lens.focal_x) * (1000.0 - height)
  photo = photograph([tub(foot, top, height)])
  answer = measured(photo)
  expect F64(answer.dimensions.width) >= 2.0 * (foot - 2.0 * (foot - top) / pixels)
}

test "stray points, crumbs and a strip of shiny tape change nothing" {
  var photo = photograph_carton()
  photo.paint(81, 30, 1, 21, 950)  // A fringe.
  photo.paint(50, 40, 1, 1, 400)   // A spike.
  photo.paint(10, 10, 2, 2, 980)   // A crumb.
  photo.paint(58, 30, 6, 21, 0)    // The tape.
  answer = measured(photo)
  expect answer.dimensions == carton_size
  expect answer.mask == photo.depths.map(depth => depth == 900)
}

test "min_area says what is a speck, to the square millimeter" {
  // At 900 mm a pixel covers 54.4 square millimeters, so these show 217.7 and 46,869.0.
  var photo = photograph_carton()
  photo.paint(10, 10, 2, 2, 900)
  expect measured(photo, Settings { min_area: 217.0 }) fails :several_parcels
  expect measured(photo, Settings { min_area: each(218.0, 46_868.0) }).dimensions.length == 300
  expect measured(photo, Settings { min_area: 46_870.0 }) fails :no_parcel
}

test "a parcel that no compartment holds is still measured" {
  answer = measured(photograph([Block { length: 800.0, width: 500.0, height: 100.0 }.solid()]))
  expect_size(answer, 800.0, 500.0, 100.0)
  expect answer.compartment is none
}

test "a parcel that's over the edge is never measured, whatever its size" (seed: u32) {
  var rng = random.new(seed), photo = photograph([])
  (width, height) = (rng.between(4, columns), rng.between(4, rows))
  var left = rng.below(columns - width + 1), top = rng.below(rows - height + 1)
  match rng.below(4) {
    0 => left = 0
    1 => left = columns - width
    2 => top = 0
    else => top = rows - height
  }

  photo.paint(left, top, width, height, u16(1000 - (rng.choice([7, 9, 12, 20, 300]) else 0)))
  photo.roughen(seed)
  expect measured(photo) fails :cut_off | :no_table | :no_parcel
}

// Each of these was once measured in part, because it tipped the plane or showed only in patches.
test "a sheet over the edge isn't measured, though it's barely thicker than the noise" {
  (seed, left, top, width, height, depth) = each(
    (26_226, 11, 49, 115, 47, 993),
    (8725, 1, 32, 126, 64, 993),
    (15_386, 6, 1, 122, 93, 993),
    (169_126, 1, 0, 124, 94, 993),
    (157_156, 62, 69, 66, 4, 994),
  )

  var photo = photograph([])
  photo.paint(left, top, width, height, u16(depth))
  photo.roughen(u32(seed))
  expect measured(photo) fails :cut_off | :no_parcel
}

test "a block on a thin board that covers most of the view is cut off" {
  var photo = photograph([])
  photo.paint(0, 0, columns, 72, 990)
  photo.paint(20, 6, 20, 10, 900)
  expect measured(photo) fails :cut_off
}

test "a block on any board that's over the edge is cut off, from 8 mm thick" (seed: u32) {
  var rng = random.new(seed), photo = photograph([])

  // The board is in a corner, and may span the image one way. Some of the table is in view.
  var width = rng.between(30, columns - 4), height = rng.between(30, rows - 4)
  match rng.below(3) {
    0 => width = columns
    1 => height = rows
    else => {}
  }

  (left, top) = (rng.below(2) * (columns - width), rng.below(2) * (rows - height))
  photo.paint(left, top, width, height, u16(1000 - (rng.choice([8, 8, 9, 10, 12, 40]) else 0)))
  photo.paint(left + rng.between(4, width - 14), top + rng.between(4, height - 14), 10, 10, 900)
  if rng.below(2) == 0 { photo.roughen(seed) }
  expect measured(photo) fails :cut_off
}

test "an envelope is measured whole if it's well above the noise" {
  var photo = photograph([])
  photo.paint(40, 30, 41, 21, 992)
  expect measured(photo) fails :no_parcel
  photo.paint(40, 30, 41, 21, 990)
  expect measured(photo).dimensions == Dimensions { length: 330, width: 160, height: 10 }
}

test "high readings on a thin sheet make it a parcel only if they stand together" {
  var photo = photograph([])
  photo.paint(40, 30, 41, 21, 992)
  (width, height) = each((1, 1), (3, 1), (1, 3))
  for left in 42..78 by 4 { photo.paint(left, 40, width, height, 990) }
  expect measured(photo) fails :no_parcel

  // Now it's a parcel, and the rest of the sheet is its flap.
  for left in 42..78 by 4 { photo.paint(left, 40, 2, 2, 990) }
  expect measured(photo) fails :unreadable
}

test "how thick a parcel has to be goes by the noise setting" {
  var photo = photograph([])
  photo.paint(40, 30, 41, 21, 996)
  expect measured(photo, Settings { noise: 2.6 }).mask == photo.depths.map(depth => depth == 996)
  expect measured(photo, Settings { noise: 2.7 }) fails :no_parcel
  photo.paint(40, 30, 41, 21, 970)
  expect measured(photo, Settings { noise: 19.9 }).mask == photo.depths.map(depth => depth == 970)
  expect measured(photo, Settings { noise: 20.1 }) fails :no_parcel
}

test "a parcel is measured until it reaches the outermost pixel" {
  var photo = photograph([])
  photo.paint(1, 1, 41, 21, 900)
  expect measured(photo).dimensions == carton_size
  photo.paint(0, 10, 1, 1, 900)
  expect measured(photo) fails :cut_off
}

test "an empty table has no parcel, and two parcels are several" {
  var photo = photograph([])
  photo.roughen(1)
  expect measured(photo) fails :no_parcel

  other = Block { length: 80.0, width: 50.0, height: 30.0, x: -350.0 }
  expect measured(photograph([shoebox.solid(), other.solid()])) fails :several_parcels
}

test "impossible settings are refused" {
  photo = photograph([shoebox.solid()])
  for bad in [-1.0, F64.nan()] {
    expect measured(photo, Settings { noise: bad }) fails :bad_settings
    expect measured(photo, Settings { min_area: bad }) fails :bad_settings
    expect measured(photo, Settings { max_shadow: bad }) fails :bad_settings
    expect measured(photo, Settings { floor_depth: bad }) fails :bad_settings
  }

  expect measured(photo, Settings { noise: each(0.0, F64.infinity()) }) fails :bad_settings
}

test "the widest lens and the farthest readings stay within reach" {
  var photo = Photo { depths: List.filled(columns * rows, 65_535) }
  photo.paint(2, 2, columns - 4, rows - 4, 61_439)
  wide = Lens { focal_x: 16.0, focal_y: 12.0, center_x: 64.0, center_y: 48.0 }

  // 123 columns and 91 rows, at 61,439 mm.
  expect measure(photo.image(), wide, bank, 5, Settings {}).dimensions
    == Dimensions { length: 472_313, width: 465_913, height: 4096 }
}

// Either a refusal or a measurement will do, so long as it isn't a panic.
fn expect_an_answer(image: DepthImage, any_lens: Lens, settings: Settings) {
  answer = measure(image, any_lens, bank, 5, settings) catch _ { return }
  expect answer.mask.size == image.depths.size and answer.mask.has(true)
}

test "no lens or setting causes a panic" (any_lens: Lens, settings: Settings, unit: u16) {
  var photo = photograph([shoebox.solid()])
  photo.roughen(unit)
  image = DepthImage { ..photo.image(), micrometers_per_step: 1 + unit % 1000 }
  expect_an_answer(image, any_lens, Settings {})
  expect_an_answer(image, Lens { ..lens, focal_x: any_lens.focal_x }, Settings {})
  expect_an_answer(image, lens, settings)
  expect_an_answer(image, lens, Settings { noise: settings.noise, min_area: 0.0 })
}

test "no tiny image causes a panic, whatever is in it" (
  seed: u32,
  table_depth: u16,
  other_depth: u16,
) {
  var rng = random.new(seed)
  tiny = Lens { focal_x: 3.0, focal_y: 3.0, center_x: 4.0, center_y: 4.0 }
  for width in 1..10 {
    for height in 1..10 {
      // One patch, and one reading anywhere.
      var depths = List.filled(width * height, table_depth)
      (left, top) = (rng.below(width), rng.below(height))
      for row in top..min(top + 2, height) {
        for column in left..min(left + 2, width) { depths[row * width + column] = other_depth }
      }

      depths[rng.below(depths.size)] = u16(rng.below(65_536))
      image = DepthImage {
        width: u32(width),
        height: u32(height),
        depths,
        micrometers_per_step: 1000,
      }

      expect_an_answer(image, tiny, Settings { min_area: 0.0 })
    }
  }
}

// ---- Against a learned station ----

test "no lens or setting makes a learned station panic" (
  any_lens: Lens,
  settings: Settings,
  unit: u16,
) {
  var empty = photograph_fixtures(), photo = with_carton(photograph_fixtures())
  empty.roughen(unit)
  photo.roughen(u32(unit) + 1)
  micrometers_per_step: u32 = 1 + unit % 1000
  images = List.filled(5, DepthImage { ..empty.image(), micrometers_per_step })
  for (tried_lens, tried_settings) in [
    (any_lens, Settings {}),
    (Lens { ..lens, focal_x: any_lens.focal_x }, Settings {}),
    (lens, settings),
    (lens, Settings { noise: settings.noise, min_area: 0.0 }),
  ] {
    station = learn_station(
      images,
      tried_lens,
      tried_settings,
      unit % columns,
      unit % rows,
    ) catch _ {
      continue
    }

    image = DepthImage { ..photo.image(), micrometers_per_step }
    answer = measure_against(station, image, bank, 5) catch _ { continue }
    expect answer.mask.size == image.depths.size and answer.mask.has(true)
  }
}

test "on a bare table, a learned station gives the answer that `measure` does" (seed: u32) {
  var rng = random.new(seed), photo = photograph([])

  // Parts, flaps, gaps, reflections and wires, which are all well clear of the rim.
  for _ in 0..rng.below(6) {
    depth = u16(rng.choice([700, 900, 900, 900, 985, 992, 995, 0, 1100]) else 0)
    (width, height) = if depth == 1100 { (6, 6) } else { (rng.between(1, 30), rng.between(1, 20)) }
    photo.paint(rng.between(40, 60), rng.between(30, 45), width, height, depth)
  }

  expect_same_answer(photo)
}

test "a learned station and `measure` agree on either side of max_shadow" {
  // The reflection reaches just 30 mm past the parcel's top.
  var photo = photograph([])
  photo.paint(57, 33, 27, 17, 900)
  photo.paint(53, 43, 6, 6, 1100)
  expect_same_answer(photo, each(29.999, 30.001))
}

// The two planes differ in their last bits, so the limits are kept off whole millimeters, where
// either answer would be right.
fn expect_same_answer(photo: Photo, max_shadow: F64 = 30.001) {
  settings = Settings { noise: 6.001, max_shadow }
  expected = measured(photo, settings) catch why {
    expect measured_against(photograph([]), photo, settings) fails other and other == why
    return
  }

  answer = measured_against(photograph([]), photo, settings)
  expect answer.mask == expected.mask and answer.dimensions == expected.dimensions
}

// ---- With a work area ----

test "a work area may be the whole image, or any one pixel" {
  settings = each(
    within_area(0, columns - 1, 0, rows - 1),
    within_area(0, 0, 0, 0),
    within_area(columns - 1, columns - 1, rows - 1, rows - 1),
  )

  empty = photograph([])
  expect measured(empty, settings) fails :no_parcel
  expect measured_against(empty, empty, settings) fails :no_parcel
}

test "an area that leaves the image or runs backward is blamed after the image, before the lens" {
  settings = each(
    within_area(0, columns, 0, rows - 1),
    within_area(0, columns - 1, 0, rows),
    within_area(50, 49, 10, 20),
    within_area(10, 20, 50, 49),
    within_area(0, 4_294_967_295, 0, 4_294_967_295),
  )

  photo = photograph([])
  tried_lens = each(lens, Lens { ..lens, focal_x: 0.0 })
  expect measure(photo.image(), tried_lens, bank, 5, settings) fails :bad_settings
  expect learn_station(
    List.filled(5, photo.image()),
    tried_lens,
    settings,
    0,
    0,
  ) fails :bad_settings

  short = DepthImage { ..photo.image(), depths: photo.depths[1..] }
  expect measure(short, tried_lens, bank, 5, settings) fails :bad_image
  expect learn_station(List.filled(5, short), tried_lens, settings, 0, 0) fails :bad_image
}

// Measures on a bare table, both with a learned station and without one.
fn measured_each_way(photo: Photo, settings: Settings) -> Measurement {
  if each(false, true) {
    measured_against(photograph([]), photo, settings)
  } else {
    measured(photo, settings)
  }
}

test "a thing just outside the area is ignored on any side, even if it runs out of the image" {
  (left, top, width, height) = each(
    (20, 30, 10, 10),
    (91, 30, 10, 10),
    (50, 10, 10, 10),
    (50, 61, 10, 10),
    (0, 30, 30, 10),
    (50, 61, 10, rows - 61),
  )

  var photo = photograph([])
  photo.paint(left, top, width, height, 850)
  expect measured_each_way(photo, around_carton) fails :no_parcel
  photo = with_carton(photo)
  expect_carton(measured_each_way(photo, around_carton), photo)
}

test "a thing outside the area is ignored, though its shadow, fringe or thin flap is inside" {
  var photo = photograph_carton()
  photo.paint(91, 30, 20, 20, 850)
  (width, depth) = each((6, 0), (1, 930), (6, 995))
  photo.paint(91 - width, 30, width, 20, u16(depth))
  expect_carton(measured_each_way(photo, around_carton), photo)
}

test "two things in the area are several" {
  var photo = photograph_carton()
  photo.paint(84, 54, 7, 7, 850)
  expect measured_each_way(photo, around_carton) fails :several_parcels
}

test "a thing outside the area may touch a fixture, and the pixel to learn from may be out there" {
  empty = photograph_fixtures()
  var photo = with_carton(empty)
  photo.paint(95, 45, 10, 10, 850)
  expect measured_against(empty, photo) fails :obstructed
  station = learn_station(List.filled(5, empty.image()), lens, around_carton, 5, 90)
  expect_carton(measure_against(station, photo.image(), bank, 5), photo)
}

test "with a work area, the table is still judged by the whole image" {
  // A thin board lies along the rim, and then most of the view gives no readings.
  var photo = photograph_carton()
  photo.paint(0, 0, columns, 5, 993)
  expect measured(photo, around_carton) fails :cut_off
  photo = Photo { depths: List.filled(columns * rows, 0) }
  photo.paint(25, 15, 70, 50, 1000)
  expect measured(with_carton(photo), around_carton) fails :no_table

  // The table has sunk, but only outside the area.
  photo = photograph_carton()
  photo.paint(0, 80, columns, 5, 1010)
  expect measured_against(photograph([]), photo, around_carton) fails :station_changed
}

test "a parcel may fill the area, but is cut off if it's a pixel over on any side" {
  photo = photograph_carton()
  expect_carton(measured_each_way(photo, within_area(40, 80, 30, 50)), photo)
  settings = each(
    within_area(41, 80, 30, 50),
    within_area(40, 79, 30, 50),
    within_area(40, 80, 31, 50),
    within_area(40, 80, 30, 49),
  )

  expect measured_each_way(photo, settings) fails :cut_off
}

test "a parcel's shadow and its fringe may lie outside the area" {
  var photo = photograph_carton()
  photo.paint(81, 30, 3, 21, 0)
  photo.paint(39, 30, 1, 21, 950)
  expect_carton(measured_each_way(photo, within_area(40, 80, 30, 50)), photo)
}

test "a black, rough or thin end isn't left out because it's outside the area" {
  (height, depth) = each((10, 0), (1, 900), (10, 995))
  var photo = photograph_carton()
  photo.paint(81, 35, 20, height, u16(depth))
  expect measured_each_way(photo, within_area(40, 80, 30, 50)) fails :unreadable
}

test "a drooping end isn't left out because it's outside the area" {
  var photo = photograph_flush_carton()
  photo.paint(86, 35, 3, 9, 1020)
  expect measured_against(photograph_scale(), photo, within_area(45, 85, 30, 50)) fails :unreadable
}

test "a waiting parcel isn't measured with one that it touches, even through a gap" {
  var photo = photograph_carton()
  photo.paint(91, 30, 20, 20, 850)
  photo.paint(81, 35, 10, 5, each(0, 900))
  expect measured_each_way(photo, around_carton) fails :cut_off
}

test "the image's edge and a fixture still count when they're outside the area" {
  var photo = photograph_carton()
  photo.paint(0, 35, 40, 1, 0)
  expect measured_each_way(photo, around_carton) fails :cut_off

  // The carton ends at column 94, and the dispenser begins at 95.
  empty = photograph_fixtures()
  photo = with_carton(empty, 54)
  expect measured_against(empty, photo, within_area(30, 94, 25, 60)) fails :obstructed
  expect measured_against(empty, photo, within_area(30, 93, 25, 60)) fails :cut_off
}

test "a thing that reaches into the area is ignored until it shows min_area there" {
  // At 900 mm a pixel covers 54.4 square millimeters, so the 6 that are inside show 326.6.
  var photo = photograph_carton()
  photo.paint(89, 58, each(20, columns - 89), 10, 900)
  answer = measured_each_way(photo, Settings { ..around_carton, min_area: 327.0 })
  expect_carton(answer, photograph_carton())
  expect measured_each_way(photo, Settings { ..around_carton, min_area: 326.0 }) fails :cut_off
}

test "wherever the area is, a block is measured whole or not at all" (seed: u32) {
  var rng = random.new(seed), photo = photograph([]), alone = List<Photo>()
  (first, top) = (rng.below(90), rng.below(20))
  (last, bottom) = (rng.between(first, columns - 1), rng.between(20, rows - 1))

  // Three blocks that are apart. Each of their pixels shows more than min_area.
  var cut = 0
  for left in [5, 45, 85] {
    (row, width, height) = (rng.between(10, 30), rng.between(3, 30), rng.between(3, 20))
    photo.paint(left, row, width, height, 900)
    across = min(left + width - 1, last) - max(left, first) + 1
    down = min(row + height - 1, bottom) - max(row, top) + 1
    if across == width and down == height {
      var block = photograph([])
      block.paint(left, row, width, height, 900)
      alone.push(block)
    } else if across > 0 and down > 0 {
      cut += 1
    }
  }

  settings = Settings { ..within_area(first, last, top, bottom), min_area: 50.0 }
  if cut > 0 {
    expect measured(photo, settings) fails :cut_off
  } else if alone.size == 0 {
    expect measured(photo, settings) fails :no_parcel
  } else if alone.size > 1 {
    expect measured(photo, settings) fails :several_parcels
  } else {
    expect measured(photo, settings) == measured(alone[0])
  }
}

test "an area that's the whole image changes no answer" (seed: u32) {
  var rng = random.new(seed), photo = photograph([])
  for _ in 0..rng.below(4) {
    depth = u16(rng.choice([700, 900, 900, 900, 985, 992, 995, 0, 1100]) else 0)
    photo.paint(rng.below(columns - 29), rng.below(rows - 19), 30, 20, depth)
  }

  photo.roughen(seed)
  whole = within_area(0, columns - 1, 0, rows - 1)
  expected = measured(photo) catch why {
    expect measured(photo, whole) fails other and other == why
    return
  }

  expect measured(photo, whole) == expected
}
