import random
import ./measuring { bank, carton_size, expect_size, measured, measured_against }
import ./scenes {
  Block, Photo, columns, lens, photograph, photograph_carton, photograph_fixtures, rows, shoebox,
  tub, with_carton,
}
import ./stations { learn_station }

test "a parcel's dimensions, mask and compartment, worked out by hand" {
  photo = photograph_carton()
  answer = measured(photo)

  // Its top spans 40 columns and 20 rows. At 900 mm, those are exactly 300 mm and 145.2 mm.
  expect answer.dimensions == Dimensions { length: 300, width: 146, height: 100 }
  expect answer.mask == photo.depths.map(depth => depth == 900)
  expect answer.compartment == 2
}

test "a rough photo of any block, at any angle, gives its size" (seed: u32) {
  var rng = random.new(seed)
  block = Block {
    length: 250.0 + 100.0 * rng.float(),
    width: 120.0 + 100.0 * rng.float(),
    height: 15.0 + 200.0 * rng.float(),
    x: 160.0 * rng.float() - 80.0,
    degrees: 180.0 * rng.float(),
  }

  clean = photograph([block.solid()], 6.0 * rng.float() - 3.0)
  var photo = copy clean
  photo.roughen(seed)
  answer = measured(photo)

  // A wild reading that lands within the noise and two pixels of the parcel looks like part of it.
  is_fooled = (columns * rows).any_below(
    pixel => answer.mask[pixel] and (Int(photo.depths[pixel]) - clean.depths[pixel]).abs() > 2
  )
  expect_size(answer, block.length, block.width, block.height, if is_fooled { 23.0 } else { 0.0 })
}

test "the box stands on the table, however the camera is tilted" {
  photo = photograph([Block { ..shoebox, y: 450.0 }.solid()], 25.0)
  expect_size(measured(photo), 340.0, 210.0, 120.0)
}

test "a stack is measured by its widest and its highest parts" {
  upper = Block { length: 60.0, width: 60.0, height: 250.0, x: 90.0 }
  answer = measured(photograph([shoebox.solid(), upper.solid()]))
  expect_size(answer, 340.0, 210.0, 250.0)
  expect answer.compartment == 0
}

test "a tub is measured by its foot, and not by its top" {
  photo = photograph([tub(200.0, 100.0, 300.0)])
  answer = measured(photo)

  // The side is so steep that each reading of 9 mm or less is beside the table, and so is in doubt.
  expect answer.mask == photo.depths.map(depth => depth < 991)

  // The side is seen at such a slant that each pixel covers 21 mm of the radius.
  expect 358 <= answer.dimensions.width <= answer.dimensions.length <= 401
  expect answer.dimensions.height == 300
}

test "stray points, crumbs and a strip of shiny tape change nothing" {
  var photo = photograph_carton()
  photo.paint(81, 30, 1, 21, 950)  // A fringe.
  photo.paint(50, 40, 1, 1, 400)   // A spike.
  photo.paint(10, 10, 2, 2, 980)   // A crumb.
  photo.paint(58, 30, 6, 21, 0)    // The tape.
  answer = measured(photo)
  expect answer.dimensions == carton_size
  expect answer.mask == photo.depths.map(depth => depth == 900)
}

test "a parcel that no compartment holds is still measured" {
  answer = measured(photograph([Block { length: 800.0, width: 500.0, height: 100.0 }.solid()]))
  expect_size(answer, 800.0, 500.0, 100.0)
  expect answer.compartment is none
}

test "impossible settings are refused" {
  photo = photograph([shoebox.solid()])
  for bad in [-1.0, F64.nan()] {
    expect measured(photo, Settings { noise: bad }) fails :bad_settings
    expect measured(photo, Settings { min_area: bad }) fails :bad_settings
    expect measured(photo, Settings { max_shadow: bad }) fails :bad_settings
    expect measured(photo, Settings { floor_depth: bad }) fails :bad_settings
  }

  expect measured(photo, Settings { noise: each(0.0, F64.infinity()) }) fails :bad_settings
}

test "the widest lens and the farthest readings stay within reach" {
  var photo = Photo { depths: List.filled(columns * rows, 65_535) }
  photo.paint(2, 2, columns - 4, rows - 4, 61_439)
  wide = Lens { focal_x: 16.0, focal_y: 12.0, center_x: 64.0, center_y: 48.0 }

  // 123 columns and 91 rows, at 61,439 mm.
  expect measure(photo.image(), wide, bank, 5, Settings {}).dimensions
    == Dimensions { length: 472_313, width: 465_913, height: 4096 }
}

// Either a refusal or a measurement will do, so long as it isn't a panic.
fn expect_an_answer(image: DepthImage, any_lens: Lens, settings: Settings) {
  answer = measure(image, any_lens, bank, 5, settings) catch _ { return }
  expect answer.mask.size == image.depths.size and answer.mask.has(true)
}

test "no lens or setting causes a panic" (any_lens: Lens, settings: Settings, unit: u16) {
  var photo = photograph([shoebox.solid()])
  photo.roughen(unit)
  image = DepthImage { ..photo.image(), micrometers_per_step: 1 + unit % 1000 }
  expect_an_answer(image, any_lens, Settings {})
  expect_an_answer(image, Lens { ..lens, focal_x: any_lens.focal_x }, Settings {})
  expect_an_answer(image, lens, settings)
  expect_an_answer(image, lens, Settings { noise: settings.noise, min_area: 0.0 })
}

test "no tiny image causes a panic, whatever is in it" (
  seed: u32,
  table_depth: u16,
  other_depth: u16,
) {
  var rng = random.new(seed)
  tiny = Lens { focal_x: 3.0, focal_y: 3.0, center_x: 4.0, center_y: 4.0 }
  for width in 1..10 {
    for height in 1..10 {
      // One patch, and one reading anywhere.
      var depths = List.filled(width * height, table_depth)
      (left, top) = (rng.below(width), rng.below(height))
      for row in top..min(top + 2, height) {
        for column in left..min(left + 2, width) { depths[row * width + column] = other_depth }
      }

      depths[rng.below(depths.size)] = u16(rng.below(65_536))
      image = DepthImage {
        width: u32(width),
        height: u32(height),
        depths,
        micrometers_per_step: 1000,
      }

      expect_an_answer(image, tiny, Settings { min_area: 0.0 })
    }
  }
}

// ---- Against a learned station ----

test "no lens or setting makes a learned station panic" (
  any_lens: Lens,
  settings: Settings,
  unit: u16,
) {
  var empty = photograph_fixtures(), photo = with_carton(photograph_fixtures())
  empty.roughen(unit)
  photo.roughen(u32(unit) + 1)
  micrometers_per_step: u32 = 1 + unit % 1000
  images = List.filled(5, DepthImage { ..empty.image(), micrometers_per_step })
  for (tried_lens, tried_settings) in [
    (any_lens, Settings {}),
    (Lens { ..lens, focal_x: any_lens.focal_x }, Settings {}),
    (lens, settings),
    (lens, Settings { noise: settings.noise, min_area: 0.0 }),
  ] {
    station = learn_station(
      images,
      tried_lens,
      tried_settings,
      unit % columns,
      unit % rows,
    ) catch _ {
      continue
    }

    image = DepthImage { ..photo.image(), micrometers_per_step }
    answer = measure_against(station, image, bank, 5) catch _ { continue }
    expect answer.mask.size == image.depths.size and answer.mask.has(true)
  }
}

test "on a bare table, a learned station gives the answer that `measure` does" (seed: u32) {
  var rng = random.new(seed), photo = photograph([])

  // Parts, flaps, gaps, reflections and wires, which are all well clear of the rim.
  for _ in 0..rng.below(6) {
    depth = u16(rng.choice([700, 900, 900, 900, 985, 992, 995, 0, 1100]) else 0)
    (width, height) = if depth == 1100 { (6, 6) } else { (rng.between(1, 30), rng.between(1, 20)) }
    photo.paint(rng.between(40, 60), rng.between(30, 45), width, height, depth)
  }

  expect_same_answer(photo)
}

test "a learned station and `measure` agree on either side of max_shadow" {
  // The reflection reaches just 30 mm past the parcel's top.
  var photo = photograph([])
  photo.paint(57, 33, 27, 17, 900)
  photo.paint(53, 43, 6, 6, 1100)
  expect_same_answer(photo, each(29.999, 30.001))
}

// The two planes differ in their last bits, so the limits are kept off whole millimeters, where
// either answer would be right.
fn expect_same_answer(photo: Photo, max_shadow: F64 = 30.001) {
  settings = Settings { noise: 6.001, max_shadow }
  expected = measured(photo, settings) catch why {
    expect measured_against(photograph([]), photo, settings) fails other and other == why
    return
  }

  answer = measured_against(photograph([]), photo, settings)
  expect answer.mask == expected.mask and answer.dimensions == expected.dimensions
}
