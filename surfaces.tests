import random
import ./frames { Lens }
import ./rims { find_tabletop }
import ./scenes { Block, Photo, columns, photograph, tub }

fn sights_in(photo: Photo, settings: Settings = Settings {}) -> List<Sight> {
  frame = Frame.new(photo.image(), scenes.lens)
  classify(frame, find_tabletop(frame, settings), settings)
}

fn at(column: Int, row: Int) -> Int { row * columns + column }

test "a parcel's top is solid to its corners, and the table is clear" {
  var photo = photograph([])
  photo.paint(40, 30, 20, 10, 900)
  expect sights_in(photo)
    == photo.depths.map(depth => if depth == 900 { Sight.solid } else { :clear })
}

test "a surface is raised only if it's more than the noise above the table" {
  var photo = photograph([])
  photo.paint(20, 30, 5, 5, 997)
  photo.paint(40, 30, 5, 5, 995)
  photo.paint(60, 30, 5, 5, 993)
  sights = sights_in(photo)
  expect sights[at(22, 32)] == :clear
    and sights[at(42, 32)] == :faint
    and sights[at(62, 32)] == :solid
}

test "a table reading that noise lifts beside a parcel isn't solid, unless it's well above it" {
  // The reading completes a level square, in a notch at one of an envelope's corners.
  (column, row) = each((40, 30), (59, 30), (40, 39), (59, 39))
  var photo = photograph([])
  photo.paint(40, 30, 20, 10, 985)
  photo.paint(column, row, 1, 1, 992)
  expect sights_in(photo)[at(column, row)] == :faint
  photo.paint(column, row, 1, 1, 990)
  expect sights_in(photo)[at(column, row)] == :solid
}

test "just the outline of a low surface is in doubt" {
  var photo = photograph([])
  photo.paint(40, 30, 5, 5, 992)
  sights = sights_in(photo)
  expect sights[at(44, 32)] == :faint and sights[at(42, 34)] == :faint
  expect sights[at(43, 32)] == :solid and sights[at(42, 33)] == :solid
}

test "spikes and a fringe are stray, even on the parcel" {
  var photo = photograph([])
  photo.paint(40, 30, 20, 10, 900)
  photo.paint(10, 10, 1, 1, 700)
  photo.paint(45, 35, 2, 1, 700)
  photo.paint(60, 30, 1, 10, 950)
  expect sights_in(photo).map(sight => sight is :stray)
    == photo.depths.map(depth => depth is 700 | 950)
}

test "a low spike on a flat top doesn't pass for a slope" {
  var photo = photograph([])
  photo.paint(40, 30, 20, 10, 900)
  photo.paint(45, 35, 1, 1, 892)

  // With this lens a pixel is under a millimeter wide, so no level square has room for the spike.
  frame = Frame.new(photo.image(), Lens { ..scenes.lens, focal_x: 1200.0, focal_y: 1200.0 })
  expect classify(frame, find_tabletop(frame, Settings {}), Settings {})[at(45, 35)] == :stray
}

test "a steep side is solid" {
  photo = photograph([tub(200.0, 100.0, 300.0)])
  sights = sights_in(photo)
  expect sights.count(sight => sight is :solid) > 1700
  expect not sights.has(:stray)
}

test "every even part of a steep side is solid, from five pixels wide" (seed: u32) {
  var rng = random.new(seed)
  (foot, height) = (200.0 + 50.0 * rng.float(), 150.0 + 150.0 * rng.float())
  top = (foot / 1000.0 - (5.0 + 5.0 * rng.float()) / scenes.lens.focal_x) * (1000.0 - height)
  photo = photograph([tub(foot, top, height)])
  (frame, sights) = (Frame.new(photo.image(), scenes.lens), sights_in(photo))
  for corner in 0..sights.size - 3 * columns {
    block = frame.block_around(corner + columns + 1)
    if block.all(pixel => photo.depths[pixel] < 991) and is_even_slope(frame, block, 6.0) {
      expect block.all(pixel => sights[pixel] is :solid)
    }
  }
}

test "gaps and reflections are unread, but the floor is clear" {
  var photo = photograph([])
  photo.paint(10, 10, 1, 1, 0)
  photo.paint(20, 10, 1, 1, 1100)
  photo.paint(30, 10, 1, 1, 1500)
  sights = sights_in(photo, Settings { floor_depth: 1500.0 })
  expect sights[at(10, 10)] == :unread and sights[at(20, 10)] == :unread
  expect sights[at(30, 10)] == :clear
}
