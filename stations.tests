import random
import ./backdrops { Ground }
import ./measuring { bank, expect_carton, measured_against }
import ./parcels { measure_against }
import ./scenes {
  Photo, columns, lens, photograph, photograph_scale, photograph_table, photograph_terraces, rows,
  shoebox, slight_slope, with_carton,
}

fn learned_from(photo: Photo, settings: Settings = Settings {}) -> Station {
  learn_station(List.filled(5, photo.image()), lens, settings, 64, 48)
}

fn Station.ground_at(self, column: Int, row: Int) -> Ground {
  @backdrop[row * columns + column].ground
}

test "each pixel is learned as what it showed" {
  var photo = photograph([])
  photo.paint(40, 30, 50, 40, 940)  // A scale's platter.
  photo.paint(60, 0, 5, 10, 700)    // A post.
  photo.paint(10, 10, 5, 5, 945)    // Things beside the scale.
  photo.paint(20, 10, 5, 5, 947)
  photo.paint(30, 10, 5, 5, 933)
  photo.paint(50, 50, 2, 2, 900)  // A crumb.
  photo.paint(70, 50, 2, 2, 0)
  station = learned_from(photo)
  expect station.backdrop.map(learned => learned.depth) == photo.depths
  expect station.backdrop.map(learned => learned.ground) == photo.depths.map(depth => match depth {
    940 => Ground.table
    945 => :level
    947 | 1000 => :lower
    700 | 933 => :fixture
    900 => :speck
    else => :unknown
  })
}

test "a fixture shows min_area, counting pieces that are joined by pixels with no depth" {
  // At 900 mm a pixel covers 54.4 square millimeters, so each piece shows 217.7.
  var photo = photograph([])
  photo.paint(10, 10, 2, 2, 900)
  photo.paint(15, 10, 2, 2, 900)
  expect learned_from(photo, Settings { min_area: 217.0 }).ground_at(10, 10) == :fixture
  expect learned_from(photo, Settings { min_area: 218.0 }).ground_at(10, 10) == :speck
  photo.paint(12, 10, 3, 1, 0)
  expect learned_from(photo, Settings { min_area: 435.0 }).ground_at(10, 10) == :fixture
  expect learned_from(photo, Settings { min_area: 436.0 }).ground_at(10, 10) == :speck
}

test "a hand that's in under half of the images isn't learned" {
  empty = photograph([])
  var hand = copy empty
  hand.paint(50, 40, 25, 12, 970)
  images = [hand.image(), empty.image(), empty.image(), hand.image(), empty.image()]
  station = learn_station(images, lens, Settings {}, 64, 48)
  expect station.backdrop.all(learned => learned == Learned { depth: 1000, ground: :table })
}

test "learning takes 5 to 64 images" {
  photo = photograph([])
  expect learn_station(List.filled(each(5, 64), photo.image()), lens, Settings {}, 0, 0) succeeds
  expect learn_station(
    List.filled(each(0, 4, 65), photo.image()),
    lens,
    Settings {},
    0,
    0,
  ) fails :bad_image
}

test "each image to learn from has to be sound, and of the same size and step" {
  photo = photograph([])
  var images = List.filled(5, photo.image())
  images[each(0, 4)] = each(
    DepthImage { ..photo.image(), width: rows, height: columns },
    DepthImage { ..photo.image(), height: 2, depths: photo.depths[..2 * columns] },
    DepthImage { ..photo.image(), depths: photo.depths[1..] },
    DepthImage { ..photo.image(), micrometers_per_step: 999 },
  )

  expect learn_station(images, lens, Settings {}, 0, 0) fails :bad_image
}

test "the pixel to learn from has to be in the image, and the other figures sound" {
  photo = photograph([])
  images = List.filled(5, photo.image())
  expect learn_station(images, lens, Settings {}, columns - 1, rows - 1) succeeds
  expect learn_station(images, lens, Settings {}, columns, 0) fails :bad_settings
  expect learn_station(images, lens, Settings {}, 0, rows) fails :bad_settings
  expect learn_station([], lens, Settings { noise: 0.0 }, 0, 0) fails :bad_settings
  expect learn_station(images, Lens { ..lens, focal_x: 0.0 }, Settings {}, 0, 0) fails :bad_lens
}

test "the table has to show, however little else does" {
  var photo = Photo { depths: List.filled(columns * rows, 0) }
  expect learned_from(photo) fails :no_table
  photo.paint(55, 40, 20, 20, 940)
  expect learned_from(photo).top.distance.is_near(940.0, 0.001)
}

fn learned_anywhere(photo: Photo, edit rng: random.Rng) -> Station {
  (column, row) = (u32(rng.below(columns)), u32(rng.below(rows)))
  learn_station(List.filled(5, photo.image()), lens, Settings {}, column, row)
}

test "all of a flat table is learned as the table, though its depths come in steps" (seed: u32) {
  var rng = random.new(seed)
  photo = photograph_terraces(edit rng)
  expect learned_anywhere(photo, edit rng).backdrop.all(learned => learned.ground is :table)
}

test "none of a flat table is a fixture or lower ground, if it errs within a third of the noise" (
  seed: u32,
) {
  var rng = random.new(seed)
  (across, down) = (slight_slope(edit rng), slight_slope(edit rng))

  // The errors run in waves, stripes or ramps, of any width and in any direction.
  (shape, phase) = (rng.below(3), rng.float())
  (per_column, per_row) = (0.1 * rng.float().powi(2), 0.1 * rng.float().powi(2))
  photo = photograph_table(1000.0, across, down, (column, row, depth) => {
    turns = phase + per_column * F64(column) + per_row * F64(row)
    part = turns - turns.floor()
    error = match shape {
      0 => 2.0 * (360.0 * part).to_radians().sin()
      1 => if part < 0.5 { 2.0 } else { -2.0 }
      else => 4.0 * part - 2.0
    }

    (depth + error).round().clamp((depth - 2.0).ceil(), (depth + 2.0).floor())
  })

  expect learned_anywhere(photo, edit rng).backdrop
    .all(learned => learned.ground is :table | :level)
}

// ---- Measuring against a station ----

test "a carton on a scale is measured from the platter, and may overhang it" {
  scale = photograph_scale()
  expect measured_against(scale, scale) fails :no_parcel
  photo = with_carton(scale, each(40, 25, 55))
  expect_carton(measured_against(scale, photo), photo)
}

test "a board that's cut off isn't taken for a learned table, however much of that it hides" {
  var photo = photograph([])
  photo.paint(0, 0, each(60, 100, columns), rows, each(995, 993, 990, 900))
  photo.paint(20, 30, 20, 10, 800)
  expect measured_against(photograph([]), photo) fails :cut_off
}

test "neither the rim nor half of the image has to show the learned table" {
  var empty = Photo { depths: List.filled(columns * rows, 0) }
  empty.paint(36, 25, 50, 40, 1000)
  photo = with_carton(empty)
  expect_carton(measured_against(empty, photo), photo)
}

test "the station has changed once over 2% of its table reads under the plane" {
  scale = photograph_scale()
  settings = Settings { floor_depth: each(1005.0, F64.infinity()) }
  var photo = with_carton(scale)
  photo.paint(36, 55, 50, 3, 0)
  photo.paint(36, 60, 50, 3, 1005)
  photo.paint(36, 64, 40, 1, 1007)
  expect_carton(measured_against(scale, photo, settings), photo)
  photo.paint(76, 64, 1, 1, 1007)
  expect measured_against(scale, photo, settings) fails :station_changed

  // That comes before any other refusal.
  photo.paint(0, 0, 10, 10, 900)
  expect measured_against(scale, photo, settings) fails :station_changed
}

test "an image has to be sound, and of the learned size and step" {
  photo = photograph([shoebox.solid()])
  station = learn_station(List.filled(5, photograph([]).image()), lens, Settings {}, 64, 48)
  image = each(
    DepthImage { ..photo.image(), width: rows, height: columns },
    DepthImage { ..photo.image(), height: 2, depths: photo.depths[..2 * columns] },
    DepthImage { ..photo.image(), depths: photo.depths[1..] },
    DepthImage { ..photo.image(), micrometers_per_step: 999 },
  )

  expect measure_against(station, image, bank, 5) fails :bad_image
}
