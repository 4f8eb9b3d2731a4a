fn point_at(x: Int, y: Int, height: Int) -> Point { Point { spot: Spot { x, y }, height } }

test millimeters_for {
  0, 1          => 0
  1, 1          => 1
  300_000, 1    => 300
  300_001, 1    => 301
  1_500_000, 25 => 300
  1_500_001, 25 => 301
  1414, 2       => 1
  1415, 2       => 2
}

test "a turned box is measured along its own sides, with the longer as its length" {
  mirror = each(1, -1)
  corners = [(0, 0), (400, 300), (370, 340), (-30, 40)]
  points = corners.map(((x, y)) => point_at(1000 * x * mirror, 1000 * y, 80_000))
  expect fit_box(points).dimensions == Dimensions { length: 500, width: 50, height: 80 }
}

test "a micrometer more is rounded up to a millimeter more" {
  points = [
    point_at(0, 0, 7000),
    point_at(200_001, 0, 50_001),
    point_at(200_001, 300_001, 7000),
    point_at(0, 300_001, 7000),
  ]

  expect fit_box(points).dimensions == Dimensions { length: 301, width: 201, height: 51 }
}

test "one point has only a height" {
  expect fit_box([point_at(5, 5, 9500)]).dimensions
    == Dimensions { length: 0, width: 0, height: 10 }
}

test "the length is never less than the width" (first: Spot, others: List<Spot>) {
  box = fit_box(([first] + others).map(spot => Point { spot, height: 1 }))
  expect box.dimensions.length >= box.dimensions.width
}
