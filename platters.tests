import random
import vectors { vec3 }
import ./scenes { Block, Photo, columns, photograph, rows }

fn platter_in(photo: Photo, column: Int, row: Int) -> Platter {
  find_platter(Frame.new(photo.image(), scenes.lens), row * columns + column, 6.0)
}

fn expect_surface(platter: Platter, photo: Photo, depth: u16) {
  expect platter.top.distance.is_near(F64(depth), 0.001)
  expect platter.pixels.size == photo.depths.count(reading => reading == depth)
  expect platter.pixels.all(pixel => photo.depths[pixel] == depth)
}

test "the table is the surface at the given pixel, even at its corner or just beside it" {
  depth = u16(each(990, 940, 300))
  var photo = photograph([])
  photo.paint(40, 30, 50, 45, depth)
  for (column, row) in [(60, 50), (40, 30), (89, 50), (89, 74)] {
    expect_surface(platter_in(photo, column, row), photo, depth)
  }

  for (column, row) in [(39, 50), (0, 0), (columns - 1, rows - 1)] {
    expect_surface(platter_in(photo, column, row), photo, 1000)
  }
}

test "a thin platter isn't taken for a terrace of the bench, even through noise" {
  var photo = photograph([])
  photo.paint(40, 30, 50, 45, 995)
  expect_surface(platter_in(photo, 60, 50), photo, 995)
  expect_surface(platter_in(photo, 10, 10), photo, 1000)

  photo.paint(40, 30, 50, 45, 993)
  photo.roughen(each(1, 2, 3))
  photo.paint(60, 50, 1, 1, 993)
  expect platter_in(photo, 60, 50).top.distance.is_near(993.0, 0.3)
}

test "a fit that leans across one step goes on past the next" {
  var photo = photograph([])
  for left in 0..columns by 32 { photo.paint(left, 0, 16, rows, 996) }
  expect platter_in(photo, each(16, 48, 64), 48).pixels.size == columns * rows
}

test "a surface at the table's height isn't part of it, unless it's joined" {
  var photo = photograph([])
  photo.paint(60, 0, 4, rows, each(0, 700))
  expect platter_in(photo, 10, 10).pixels.size == 60 * rows
  photo.paint(60, 50, 4, 1, 1000)
  expect platter_in(photo, 10, 10).pixels.size == (columns - 4) * rows + 4
}

test "a tilted platter is found through noise, gaps and wild readings" (seed: u32) {
  var rng = random.new(seed)
  tilt = 60.0 * rng.float() - 30.0
  y = 940.0 * tilt.to_radians().tan()
  clean = photograph([Block { length: 450.0, width: 400.0, height: 60.0, y }.solid()], tilt)
  var photo = copy clean
  photo.roughen(seed)

  // The given pixel keeps its reading.
  (column, row) = (rng.between(45, 80), rng.between(35, 60))
  photo.paint(column, row, 1, 1, clean.depths[row * columns + column])
  top = platter_in(photo, column, row).top

  // Depths are in whole millimeters, and a row of the platter's side can be within the margin. So
  // the plane is judged at the platter's corners, and not below the camera, which may be far off.
  (sine, cosine) = (tilt.to_radians().sin(), tilt.to_radians().cos())
  for (x, along) in [
    (-225.0, y - 200.0),
    (225.0, y - 200.0),
    (-225.0, y + 200.0),
    (225.0, y + 200.0),
  ] {
    corner = vec3(x, 940.0 * sine - along * cosine, 940.0 * cosine + along * sine)
    expect top.height_of(corner).abs() < 0.7
  }
}

test "a learned table has to show 10,000 square millimeters" {
  // At 900 mm a pixel covers 54.4 square millimeters, so it takes 184.
  var photo = photograph([])
  photo.paint(40, 30, 14, 13, 900)
  photo.paint(40, 43, 1, 1, 900)
  expect platter_in(photo, 45, 35) fails :no_table
  photo.paint(41, 43, 1, 1, 900)
  expect_surface(platter_in(photo, 45, 35), photo, 900)
}

test "a learned table has to face the camera within 45 degrees" {
  expect platter_in(photograph([], each(44.0, -44.0)), 64, 48).top.distance.is_near(1000.0, 0.3)
  expect platter_in(photograph([], each(46.0, -46.0, 60.0)), 64, 48) fails :no_table
}

test "there's no table at a pixel with no reading, on a spike or in static" {
  var photo = photograph([])
  photo.paint(64, 48, 1, 1, each(0, 993, 700))
  expect platter_in(photo, 64, 48) fails :no_table

  var rng = random.new(1)
  static = Photo { depths: List.filled_by(columns * rows, _ => u16(900 + rng.below(100))) }
  expect platter_in(static, 64, 48) fails :no_table
}

test "the given pixel may be off the plane by the noise" {
  var photo = photograph([])
  photo.paint(64, 48, 1, 1, each(995, 1005))
  expect platter_in(photo, 64, 48).pixels.size == columns * rows
}
