import random
import ./measuring { measured }
import ./rims { find_tabletop }
import ./scenes { Block, columns, lens, photograph, rows, tub }
import ./tuning { Settings }

// Lays the depths out on a table at 1000, in each direction, and judges the block that begins with
// the one at `first`. Every direction has to give the same answer.
fn is_blur_in(profile: [u16], first: Size) -> Bool {
  var answers = List<Bool>()
  for (is_row, is_reversed) in [(true, false), (true, true), (false, false), (false, true)] {
    var photo = photograph([])
    for at, depth in profile {
      place = 30 + if is_reversed { first + 2 - at } else { at - first }
      if is_row { photo.paint(place, 30, 1, 3, depth) } else { photo.paint(30, place, 3, 1, depth) }
    }

    frame = Frame.new(photo.image(), scenes.lens)
    answers.push(
      is_blur(frame.block_around(31 * columns + 31), frame, find_tabletop(frame, Settings {}))
    )
  }

  expect answers.all(answer => answer == answers[0])
  answers[0]
}

test "two readings between a top and what's below it are blur, and three even ones are a slope" {
  expect is_blur_in([700, 700, 700, 800, 900, 1000, 1000], 2)
  expect is_blur_in([700, 700, 700, 750, 800, 850, 850, 850], each(2, 3))
  expect not is_blur_in([700, 700, 700, 775, 850, 925, 1000, 1000], each(2, 3))
}

test "a step at either end doesn't count until it's half as steep as the steepest" {
  expect is_blur_in([700, 700, 700, 729, 789, 849, 909, 909, 909], 3)
  expect not is_blur_in([698, 698, 698, 729, 789, 849, 909, 909, 909], 3)
}

test "a side that ends at a sharp drop or a shadow is real" {
  expect is_blur_in([700, 700, 700, 730, 760, 798, 798, 798], 2)
  expect not is_blur_in([700, 700, 700, 730, 760, 800, 800, 800], 2)
  expect not is_blur_in([700, 700, 700, 730, 760, 0, 0, 0, 0, 0], 2)
}

test "a side that only grows gentler by degrees is real" {
  expect not is_blur_in([858, 871, 885, 901, 923, 960, 1000, 1000], 3)
}

test "readings that drop out don't change what's blur" {
  expect is_blur_in([700, 0, 700, 800, 900, 0, 1000, 1000], 2)
  expect not is_blur_in([700, 700, 700, 750, 800, 0, 0, 950, 1000], 2)
}

test "a parcel's blur is still blur where it runs on into that of a scale's edge" {
  expect is_blur_in([910, 910, 910, 940, 970, 1000, 1020, 1040, 1060, 1060], 2)
}

// ---- Whole parcels ----

test "a camera's smoothing puts no point in the mask that's far from the parcel" (seed: u32) {
  try_smoothed_block(seed)
}

test "a camera's smoothing doesn't hide that a corner is cut off" {
  try_smoothed_block(829_488_293)
}

fn try_smoothed_block(seed: u32) {
  var rng = random.new(seed)

  // It's below the camera, so no wall is seen edge on, and it's tall enough for the blur to be
  // steep.
  block = Block {
    length: 300.0 + 100.0 * rng.float(),
    width: 150.0 + 100.0 * rng.float(),
    height: 120.0 + 180.0 * rng.float(),
    x: 100.0 * rng.float() - 50.0,
    degrees: 180.0 * rng.float(),
  }

  sharp = photograph([block.solid()], 6.0 * rng.float() - 3.0)
  photo = sharp.smoothed(rng.between(1, 2))

  // A corner of the largest can reach the first or the last row.
  if [0, rows - 1].any(row => sharp.depths[row * columns..][..columns].any(depth => depth < 920)) {
    expect measured(photo) fails :cut_off
    return
  }

  answer = measured(photo)

  // A reading within the noise and two pixels of the top looks like part of it.
  expect (columns * rows).all_below(
    pixel => not answer.mask[pixel] or (Int(photo.depths[pixel]) - sharp.depths[pixel]).abs() <= 23
  )

  // Each end may lose a pixel to the blur, and another as it would in a sharp image.
  expect block.length - 36.0 <= F64(answer.dimensions.length) <= block.length + 6.0
  expect block.width - 36.0 <= F64(answer.dimensions.width) <= block.width + 6.0
}

test "a steep side is no blur from four pixels wide, so the box reaches within two of its foot" (
  seed: u32,
) {
  var rng = random.new(seed)
  (foot, height) = (200.0 + 50.0 * rng.float(), 150.0 + 150.0 * rng.float())
  pixels = 4.0 + 6.0 * rng.float()
  top = (foot / 1000.0 - pixels / lens.focal_x) * (1000.0 - height)
  photo = photograph([tub(foot, top, height)])
  answer = measured(photo)
  expect F64(answer.dimensions.width) >= 2.0 * (foot - 2.0 * (foot - top) / pixels)
}
