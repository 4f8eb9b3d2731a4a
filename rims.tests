import random
import vectors { vec3 }
import ./measuring { measured }
import ./scenes { Block, Photo, columns, photograph, photograph_terraces, rows }

fn tabletop_in(photo: Photo, settings: Settings = Settings {}) -> Tabletop {
  find_tabletop(Frame.new(photo.image(), scenes.lens), settings)
}

fn expect_table(top: Tabletop, tilt: F64) {
  up = vec3(0.0, -tilt.to_radians().sin(), -tilt.to_radians().cos())
  expect top.distance.is_near(1000.0, 0.3) and (top.up - up).length() < 0.001
}

test "a tilted table is found through noise, gaps and wild readings" {
  tilt = each(0.0, 7.0, -20.0, 35.0)
  var photo = photograph([Block { length: 300.0, width: 200.0, height: 100.0 }.solid()], tilt)
  photo.roughen(1)
  expect_table(tabletop_in(photo), tilt)
}

test "a table whose depths come in steps is found, however it's tipped" (seed: u32) {
  var rng = random.new(seed)
  for _ in 0..5 {
    photo = photograph_terraces(edit rng)
    (frame, top) = (Frame.new(photo.image(), scenes.lens), tabletop_in(photo))
    expect photo.depths.size.all_below(pixel => top.height_of(frame.point(pixel)).abs() < 4.001)
  }
}

test "a step along one side is a terrace up to two thirds of the noise, and a board beyond that" {
  var photo = photograph([])
  photo.paint(0, 0, 6, rows, 996)
  photo.paint(100, 0, 10, 10, each(1000, 900))
  expect tabletop_in(photo) succeeds
  expect tabletop_in(photo, Settings { noise: 5.5 }) fails :cut_off
}

test "a parcel that covers most of the view isn't taken for the table" {
  photo = photograph([Block { length: 900.0, width: 650.0, height: 100.0 }.solid()])
  expect photo.depths.count(depth => depth == 900) > columns * rows * 8 / 10
  expect_table(tabletop_in(photo), 0.0)
}

test "a parcel that covers most of the rim isn't taken for the table" {
  photo = photograph([Block { length: 1000.0, width: 2000.0, height: 100.0, x: 150.0 }.solid()])
  expect tabletop_in(photo) fails :cut_off
}

test "a third of the rim is enough, among clutter" {
  var rng = random.new(each(1, 2, 3, 4, 5)), photo = photograph([])
  for left in 0..columns by 16 {
    for top in 0..rows by 16 { photo.paint(left, top, 16, 16, u16(400 + rng.below(500))) }
  }

  // These are 30% of the rim, and then 37%.
  photo.paint(0, 0, 16, rows, 1000)
  expect tabletop_in(photo) fails :no_table
  photo.paint(0, 0, 32, rows, 1000)
  expect_table(tabletop_in(photo), 0.0)
}

test "2% of the rim may lie under the table" {
  // The rim has 444 squares, and these hold 8 of them and then 9.
  var photo = photograph([])
  photo.paint(0, 10, 4, 9, 1100)
  expect_table(tabletop_in(photo), 0.0)
  photo.paint(0, 10, 4, 10, 1100)
  expect tabletop_in(photo) fails :cut_off
}

test "2% of the rim may lie above the table by over half of the noise, yet too low for an object" {
  var photo = photograph([])
  photo.paint(0, 10, 4, 9, 996)
  expect_table(tabletop_in(photo), 0.0)
  photo.paint(0, 10, 4, 10, each(996, 992))
  expect tabletop_in(photo) fails :cut_off

  photo.paint(0, 10, 4, 10, each(998, 990))
  expect_table(tabletop_in(photo), 0.0)
}

test "the floor is passed over once its depth is given" {
  var photo = photograph([])
  photo.paint(0, 0, 20, rows, 1800)
  expect tabletop_in(photo) fails :cut_off

  photo.paint(0, 0, columns, 10, 1800)
  photo.paint(0, rows - 10, columns, 10, 1800)
  photo.paint(columns - 20, 0, 20, rows, 1800)
  expect_table(tabletop_in(photo, Settings { floor_depth: 1400.0 }), 0.0)
}

test "a margin with no readings is passed over" {
  var photo = photograph([])
  photo.paint(0, 0, 12, rows, 0)
  photo.paint(0, 0, columns, 3, 0)
  expect_table(tabletop_in(photo), 0.0)
}

test "there's no table in darkness, in static or on a wall" {
  var dark = Photo { depths: List.filled(columns * rows, 0) }
  expect tabletop_in(dark) fails :no_table
  dark.paint(40, 30, 40, 30, 900)
  expect tabletop_in(dark) fails :no_table

  var rng = random.new(1)
  static = Photo { depths: List.filled_by(columns * rows, _ => u16(900 + rng.below(100))) }
  expect tabletop_in(static) fails :no_table
  expect tabletop_in(photograph([], 50.0)) fails :no_table
}

// ---- Parcels over the image's edge ----

test "a parcel that's over the edge is never measured, whatever its size" (seed: u32) {
  var rng = random.new(seed), photo = photograph([])
  (width, height) = (rng.between(4, columns), rng.between(4, rows))
  var left = rng.below(columns - width + 1), top = rng.below(rows - height + 1)
  match rng.below(4) {
    0 => left = 0
    1 => left = columns - width
    2 => top = 0
    else => top = rows - height
  }

  photo.paint(left, top, width, height, u16(1000 - (rng.choice([7, 9, 12, 20, 300]) else 0)))
  photo.roughen(seed)
  expect measured(photo) fails :cut_off | :no_table | :no_parcel
}

// Each of these was once measured in part, because it tipped the plane or showed only in patches.
test "a sheet over the edge isn't measured, though it's barely thicker than the noise" {
  (seed, left, top, width, height, depth) = each(
    (26_226, 11, 49, 115, 47, 993),
    (8725, 1, 32, 126, 64, 993),
    (15_386, 6, 1, 122, 93, 993),
    (169_126, 1, 0, 124, 94, 993),
    (157_156, 62, 69, 66, 4, 994),
  )

  var photo = photograph([])
  photo.paint(left, top, width, height, u16(depth))
  photo.roughen(u32(seed))
  expect measured(photo) fails :cut_off | :no_parcel
}

test "a block on a thin board that covers most of the view is cut off" {
  var photo = photograph([])
  photo.paint(0, 0, columns, 72, 990)
  photo.paint(20, 6, 20, 10, 900)
  expect measured(photo) fails :cut_off
}

test "a block on any board that's over the edge is cut off, from 8 mm thick" (seed: u32) {
  var rng = random.new(seed), photo = photograph([])

  // The board is in a corner, and may span the image one way. Some of the table is in view.
  var width = rng.between(30, columns - 4), height = rng.between(30, rows - 4)
  match rng.below(3) {
    0 => width = columns
    1 => height = rows
    else => {}
  }

  (left, top) = (rng.below(2) * (columns - width), rng.below(2) * (rows - height))
  photo.paint(left, top, width, height, u16(1000 - (rng.choice([8, 8, 9, 10, 12, 40]) else 0)))
  photo.paint(left + rng.between(4, width - 14), top + rng.between(4, height - 14), 10, 10, 900)
  if rng.below(2) == 0 { photo.roughen(seed) }
  expect measured(photo) fails :cut_off
}
