import random
import ./measuring { expect_carton, measured_against }
import ./scenes { columns, photograph, photograph_scale, rows, with_carton }

test "a parcel is off the table once the middle of its base is over something lower" {
  // The top is nearer than the base, so the base's middle is at a tenth less from the lens's
  // center.
  (on, off) =
    each(((67, 30), (69, 30)), ((13, 30), (12, 30)), ((40, 13), (40, 11)), ((40, 56), (40, 57)))
  var photo = with_carton(photograph_scale(), on.0, on.1)
  expect_carton(measured_against(photograph_scale(), photo), photo)

  photo = with_carton(photograph_scale(), off.0, off.1)
  expect measured_against(photograph_scale(), photo) fails :off_table
}

test "off_table is reported after several_parcels, and before unreadable" {
  var photo = with_carton(photograph_scale(), 75)
  photo.paint(90, 51, 10, 20, 0)
  expect measured_against(photograph_scale(), photo) fails :off_table
  photo.paint(40, 30, 10, 10, 900)
  expect measured_against(photograph_scale(), photo) fails :several_parcels
}

test "a parcel may stand on what was level with the table, or gave no reading" {
  var empty = photograph_scale()
  empty.paint(50, 35, 20, 10, each(0, 1005))
  photo = with_carton(empty)
  expect_carton(measured_against(empty, photo), photo)
}

test "a parcel on an unseen patch is off the table if that touches lower ground, even by a corner" {
  // The platter begins at column 36 and row 25, and the carton hides the whole patch.
  depth = u16(each(0, 800, 1005))
  var empty = photograph_scale()
  empty.paint(37, 35, 20, 10, depth)
  photo = with_carton(photograph_scale(), 25)
  expect_carton(measured_against(empty, photo), photo)
  empty.paint(36, each(34, 40), 1, 1, 1060)
  expect measured_against(empty, photo) fails :off_table
}

test "a parcel may stand on a shelf that's level with the table, while that's seen around it" {
  var empty = photograph_scale()
  empty.paint(90, 25, 35, 35, 1000)
  var photo = copy empty
  photo.paint(98, 30, 21, 21, 900)
  expect measured_against(empty, photo).dimensions.height is 100 | 101
}

test "a patch at one side of the image doesn't touch lower ground at the other" {
  var bare = photograph([])
  bare.paint(0, 0, 10, rows, 1060)
  var empty = copy bare
  empty.paint(55, 35, columns - 55, 10, 800)
  photo = with_carton(bare)
  expect_carton(measured_against(empty, photo), photo)
}

test "a parcel on the bench is off the table, whatever hid its spot in learning" (seed: u32) {
  var rng = random.new(seed), empty = photograph_scale(), photo = photograph_scale()

  // Glare, and things above, level with and under the platter, lie one inside another.
  (column, row) = (rng.between(100, 110), rng.between(30, 60))
  for radius in reverse 0..rng.between(1, 8) {
    depth = u16(rng.choice([0, 800, 960, 995, 1000, 1005, 1030]) else 0)
    empty.paint(column - radius, row - radius, 2 * radius + 1, 2 * radius + 1, depth)
  }

  // The middle of its base is within a pixel or two of theirs.
  photo.paint(column - rng.between(6, 8), row - rng.between(9, 11), 21, 21, 935)
  expect measured_against(empty, photo) fails :off_table
}

test "a parcel on the platter is measured, whatever hid the platter's middle in learning" (
  seed: u32,
) {
  var rng = random.new(seed), empty = photograph_scale()
  for radius in reverse 0..rng.between(1, 7) {
    depth = u16(rng.choice([0, 800, 960, 995, 1000, 1005]) else 0)
    empty.paint(60 - radius, 41 - radius, 2 * radius + 1, 2 * radius + 1, depth)
  }

  photo = with_carton(photograph_scale())
  expect_carton(measured_against(empty, photo), photo)
}

test "an L that lies around a corner of the scale is off the table, wherever its middle is" (
  seed: u32,
) {
  var rng = random.new(seed), photo = photograph_scale()
  (length, width, thickness) = (rng.between(15, 55), rng.between(15, 45), rng.between(3, 8))
  (right, bottom) = (rng.between(98, 102), rng.between(76, 80))
  photo.paint(right - length, bottom - thickness, length, thickness, 935)
  photo.paint(right - thickness, bottom - width, thickness, width, 935)
  expect measured_against(photograph_scale(), photo) fails :off_table
}
