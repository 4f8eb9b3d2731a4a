import random

fn spots_at(places: [(Int, Int)]) -> List<Spot> { places.map(((x, y)) => Spot { x, y }) }

// The area of the rectangle around the spots that has a side in the direction (x, y).
fn plain_area(spots: [Spot], x: Int, y: Int) -> i128 {
  spread(spots.map(spot => spot.x * x + spot.y * y))
    * spread(spots.map(spot => spot.y * x - spot.x * y)) / (x * x + y * y)
}

fn spread(values: [Int]) -> i128 { i128(values.max() else 0) - (values.min() else 0) }

// Tries the direction of every pair of spots, with no hull and no calipers.
fn expect_tightest(spots: [Spot]) {
  var least = plain_area(spots, 1, 0)
  for a in spots {
    for b in spots {
      if a != b { least = min(least, plain_area(spots, b.x - a.x, b.y - a.y)) }
    }
  }

  heading = tightest_heading(spots)
  expect plain_area(spots, heading.x, heading.y) == least
}

test "a hull leaves out what's inside, repeated or on an edge" {
  spots = spots_at([(2, 2), (4, 4), (0, 0), (2, 0), (4, 0), (0, 4), (4, 4), (0, 1)])
  expect convex_hull(spots) == spots_at([(0, 0), (4, 0), (4, 4), (0, 4)])
}

test "a turned rectangle is found" {
  spots = spots_at([(0, 0), (400, 300), (370, 340), (-30, 40), (200, 170)])
  heading = tightest_heading(spots)
  expect plain_area(spots, heading.x, heading.y) == 500 * 50
}

test "a right triangle's two smallest rectangles tie, and the shorter is taken" {
  turn = each(1, -1)
  heading = tightest_heading(spots_at([(0, 0), (400 * turn, 0), (0, 300 * turn)]))
  expect heading.x == 0 or heading.y == 0
}

test "no spots, one spot and a line each have a tightest rectangle" {
  expect_tightest([])
  expect_tightest(spots_at([(5, 5), (5, 5), (5, 5)]))
  expect_tightest(spots_at([(0, 0), (30, 10), (60, 20), (-30, -10)]))
}

test "the tightest rectangle is found around the farthest spots there can be" {
  expect_tightest(spots_at([(-reach, -reach), (reach, reach), (reach, -reach), (1 - reach, reach)]))
}

type FewSpots = List<Spot> where it.size <= 16

test "no direction gives a smaller rectangle" (spots: FewSpots) { expect_tightest(spots) }

test "no direction gives a smaller rectangle on a small grid, with many spots in line" (seed: u32) {
  var rng = random.new(seed)
  count = rng.between(1, 14)
  var spots = List<Spot>()
  for _ in 0..count {
    spots.push(Spot { x: 1000 * rng.below(6), y: 1000 * rng.below(6) })
  }

  expect_tightest(spots)
}

test "no direction gives a smaller rectangle around an oval, whose spots are all corners" (
  seed: u32,
) {
  var rng = random.new(seed), spots = List<Spot>()
  for _ in 0..20 {
    angle = rng.float() * 7.0
    x = (300_000.0 * angle.cos()).to_int_clamped()
    spots.push(Spot { x, y: (200_000.0 * (angle + 0.4).sin()).to_int_clamped() })
  }

  expect_tightest(spots)
}
