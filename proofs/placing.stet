// Why a box that's placed by its pose holds the same points. The box is fitted in whole micrometers
// on the table, and the pose is in floats, as the camera sees it.

part of poses

// A point that the box encloses on the table is inside it as the camera sees it.
pub proof fn pose_holds(
  box: UprightBox,
  points: [Point],
  top: Tabletop,
  point: Vec3<F64>,
  located: Point,
) {
  require is_snug(box, points), encloses(box, located)
  require is_in_range(point), is_located(located, point, top)
  claim is_inside(point, pose_of(box, top), box.dimensions)

  heading = box.heading
  Spot { x, y } = located.spot
  (c, s) = (per_length(heading.x, heading), per_length(heading.y, heading))
  (l, w) = (top.x_axis.scale(c) + top.y_axis.scale(s), top.x_axis.scale(-s) + top.y_axis.scale(c))
  (a, b) = (per_length(box.lengthwise.low, heading), per_length(box.crosswise.low, heading))
  gives_turn(heading)
  turns_axes(top.x_axis, top.y_axis, top.up, c, s)
  corner_is_near(box, points)
  measures_from_corner(point, l, w, top.up, a / 1000.0, b / 1000.0, top.distance)

  (along, across) = (heading.x * x + heading.y * y, heading.x * y + heading.y * -x)
  splits_along(heading, x, y)
  side_holds(heading, box.lengthwise.low, along, box.dimensions.length)
  turns_spot(point, top.x_axis, top.y_axis, c, s, F64(x), F64(y))

  splits_across(heading, x, y)
  side_holds(heading, box.crosswise.low, across, box.dimensions.width)
  turns_spot(point, top.x_axis, top.y_axis, -s, c, F64(x), F64(y))

  offset = point - pose_of(box, top).corner
  (length, width) = (F64(box.dimensions.length), F64(box.dimensions.width))
  (turned_x, turned_y) = (c * F64(x) + s * F64(y), -s * F64(x) + c * F64(y))
  adds_errors(offset.dot(l), l.dot(point), a, per_length(along, heading), turned_x, length)
  adds_errors(offset.dot(w), w.dot(point), b, per_length(across, heading), turned_y, width)
  lid_holds(offset.dot(top.up), top.height_of(point), located.height, box.dimensions.height)
}

// The pose's axes are square, and it stands on the table.
pub proof fn pose_stands(box: UprightBox, points: [Point], top: Tabletop) {
  require is_snug(box, points)
  claim stands_on(pose_of(box, top), top)

  heading = box.heading
  (c, s) = (per_length(heading.x, heading), per_length(heading.y, heading))
  (l, w) = (top.x_axis.scale(c) + top.y_axis.scale(s), top.x_axis.scale(-s) + top.y_axis.scale(c))
  (a, b) = (per_length(box.lengthwise.low, heading), per_length(box.crosswise.low, heading))
  gives_turn(heading)
  turns_axes(top.x_axis, top.y_axis, top.up, c, s)
  corner_is_near(box, points)
  corner_is_level(l, w, top.up, a / 1000.0, b / 1000.0, top.distance)
}

// A point touches the low end of each span, so the corner is within reach too.
proof fn corner_is_near(box: UprightBox, points: [Point]) {
  require is_snug(box, points)
  claim -(1 << 60) <= box.lengthwise.low <= 1 << 60, -(1 << 60) <= box.crosswise.low <= 1 << 60
  claim per_length(box.lengthwise.low, box.heading).abs() <= 1e9
  claim per_length(box.crosswise.low, box.heading).abs() <= 1e9

  Heading { x, y } = box.heading
  if points.first_where(it => x * it.spot.x + y * it.spot.y == box.lengthwise.low) is some(point) {
    splits_along(box.heading, point.spot.x, point.spot.y)
  }

  if points.first_where(it => -y * it.spot.x + x * it.spot.y == box.crosswise.low) is some(point) {
    splits_along(box.heading, point.spot.y, -point.spot.x)
  }
}

// Whether `c` and `s` are an angle's cosine and sine.
spec fn is_turn(c: F64, s: F64) -> Bool {
  c.abs() <= 1.001 and s.abs() <= 1.001 and (c * c + s * s - 1.0).abs() <= 1e-14
}

proof fn gives_turn(heading: Heading) {
  claim is_turn(per_length(heading.x, heading), per_length(heading.y, heading))
}

// Axes that are turned about `up` are still axes.
proof fn turns_axes(x: Vec3<F64>, y: Vec3<F64>, up: Vec3<F64>, c: F64, s: F64) {
  require are_axes(x, y, up, 1e-12), is_turn(c, s)
  claim are_axes(x.scale(c) + y.scale(s), x.scale(-s) + y.scale(c), up, 1e-11)

  (l, w) = (x.scale(c) + y.scale(s), x.scale(-s) + y.scale(c))
  prove (l.dot(l) - 1.0).abs() <= 1e-11
  prove (w.dot(w) - 1.0).abs() <= 1e-11
  prove l.dot(w).abs() <= 1e-11
  prove l.dot(up).abs() <= 1e-11
  prove w.dot(up).abs() <= 1e-11
  is_short(l)
  is_short(w)
}

proof fn is_short(v: Vec3<F64>) {
  require v.x.abs() <= 3.0, v.y.abs() <= 3.0, v.z.abs() <= 3.0, (v.dot(v) - 1.0).abs() <= 1e-11
  claim is_unit(v, 1e-11)
}

proof fn corner_is_level(l: Vec3<F64>, w: Vec3<F64>, up: Vec3<F64>, a: F64, b: F64, distance: F64) {
  require are_axes(l, w, up, 1e-11), a.abs() <= 2e6, b.abs() <= 2e6, 0.0 <= distance <= 1e6
  claim (distance + up.dot(l.scale(a) + w.scale(b) - up.scale(distance))).abs() <= 0.01
}

// Measuring from the corner takes off where the corner is, along each axis.
proof fn measures_from_corner(
  point: Vec3<F64>,
  l: Vec3<F64>,
  w: Vec3<F64>,
  up: Vec3<F64>,
  a: F64,
  b: F64,
  distance: F64,
) {
  require are_axes(l, w, up, 1e-11), is_in_range(point)
  require a.abs() <= 2e6, b.abs() <= 2e6, 0.0 <= distance <= 1e6

  corner = l.scale(a) + w.scale(b) - up.scale(distance)
  claim ((point - corner).dot(l) - (l.dot(point) - a)).abs() <= 1e-4
  claim ((point - corner).dot(w) - (w.dot(point) - b)).abs() <= 1e-4
  claim ((point - corner).dot(up) - (distance + up.dot(point))).abs() <= 1e-4
}

// Along a turned axis, a point's rounded spot is within about a micrometer of the point.
proof fn turns_spot(
  point: Vec3<F64>,
  x: Vec3<F64>,
  y: Vec3<F64>,
  c: F64,
  s: F64,
  at_x: F64,
  at_y: F64,
) {
  require is_unit(x, 1e-12),
    is_unit(y, 1e-12),
    c.abs() <= 1.001,
    s.abs() <= 1.001,
    is_in_range(point)
  require at_x.abs() <= 6e8, at_y.abs() <= 6e8
  require (at_x - x.dot(point) * 1000.0).abs() <= 0.5001,
    (at_y - y.dot(point) * 1000.0).abs() <= 0.5001
  claim (1000.0 * (x.scale(c) + y.scale(s)).dot(point) - (c * at_x + s * at_y)).abs() <= 1.1
}

// A point that's within a side in whole numbers is within it in floats.
proof fn side_holds(heading: Heading, low: Int, along: Int, millimeters: Int) {
  require -(1 << 60) <= low <= 1 << 60, low <= along <= 1 << 60, 0 <= millimeters < 1 << 32
  require per_length(low, heading).abs() <= 1e9, per_length(along, heading).abs() <= 1e9
  require (along - low) * (along - low)
    <= millimeters * millimeters * 1_000_000 * heading.length_squared()

  gap = per_length(along, heading) - per_length(low, heading)
  claim -0.01 <= gap <= 1000.0 * F64(millimeters) + 6.0

  negates(low, heading)
  per_length_adds(along, -low, heading)
  keeps_sign(along - low, heading)
  if millimeters <= 2_000_000 {
    root_is_within(along - low, 1000 * millimeters, heading.length_squared())
  }
}

// The errors of the steps above come to less than a hundredth of a millimeter.
proof fn adds_errors(offset: F64, seen: F64, low: F64, along: F64, turned: F64, side: F64) {
  require low.abs() <= 1e9, along.abs() <= 1e9, 0.0 <= side <= 5e9
  require (offset - (seen - low / 1000.0)).abs() <= 1e-4, (1000.0 * seen - turned).abs() <= 1.1
  require (along - turned).abs() <= 0.03, -0.01 <= along - low <= 1000.0 * side + 6.0
  claim -0.01 <= offset <= side + 0.01
}

proof fn lid_holds(offset: F64, seen: F64, height: Int, lid: u32) {
  require (offset - seen).abs() <= 1e-4, is_rounded(height, seen), 0 <= height <= 1000 * lid
  claim -0.01 <= offset <= F64(lid) + 0.01
}

// How far a spot is along a heading is the same, whether it's scaled first or last.
proof fn splits_along(heading: Heading, x: Int, y: Int) {
  require -(1 << 29) <= x <= 1 << 29, -(1 << 29) <= y <= 1 << 29

  (c, s) = (per_length(heading.x, heading), per_length(heading.y, heading))
  along = per_length(heading.x * x + heading.y * y, heading)
  claim (along - (c * F64(x) + s * F64(y))).abs() <= 0.01, along.abs() <= 1e9

  gives_turn(heading)
  length = F64(heading.length_squared()).sqrt()
  divides_product(heading.x, x, heading.x * x, length)
  divides_product(heading.y, y, heading.y * y, length)
  per_length_adds(heading.x * x, heading.y * y, heading)
  adds_terms(
    c,
    s,
    F64(x),
    F64(y),
    per_length(heading.x * x, heading),
    per_length(heading.y * y, heading),
    along,
  )
}

proof fn splits_across(heading: Heading, x: Int, y: Int) {
  require -(1 << 29) <= x <= 1 << 29, -(1 << 29) <= y <= 1 << 29

  (c, s) = (per_length(heading.x, heading), per_length(heading.y, heading))
  across = per_length(heading.x * y + heading.y * -x, heading)
  claim (across - (-s * F64(x) + c * F64(y))).abs() <= 0.03, across.abs() <= 1e9

  splits_along(heading, y, -x)
}

proof fn adds_terms(c: F64, s: F64, x: F64, y: F64, a: F64, b: F64, sum: F64) {
  require is_turn(c, s), x.abs() <= 5.4e8, y.abs() <= 5.4e8
  require (a - c * x).abs() <= 1e-3, (b - s * y).abs() <= 1e-3, (sum - (a + b)).abs() <= 1e-3
  claim (sum - (c * x + s * y)).abs() <= 0.01, sum.abs() <= 1e9

  prove c.abs() <= 0.75 or s.abs() <= 0.75
}

proof fn per_length_adds(a: Int, b: Int, heading: Heading) {
  require -(1 << 61) <= a <= 1 << 61, -(1 << 61) <= b <= 1 << 61
  require per_length(a, heading).abs() <= 2.5e9, per_length(b, heading).abs() <= 2.5e9
  claim (per_length(a + b, heading) - (per_length(a, heading) + per_length(b, heading))).abs()
    <= 1e-3
}

proof fn keeps_sign(a: Int, heading: Heading) {
  require 0 <= a <= 1 << 61
  claim per_length(a, heading) >= 0.0
}

proof fn negates(a: Int, heading: Heading) {
  require -(1 << 60) <= a <= 1 << 60, per_length(a, heading).abs() <= 1e9
  claim (per_length(-a, heading) + per_length(a, heading)).abs() <= 1e-3
}

proof fn divides_product(x: Int, at: Int, product: Int, length: F64) {
  require -(1 << 30) <= x <= 1 << 30,
    -(1 << 29) <= at <= 1 << 29,
    product == x * at,
    1.0 <= length <= 2e9
  require (F64(x) / length).abs() <= 1.001
  claim (F64(product) / length - F64(x) / length * F64(at)).abs() <= 1e-3
}

// Takes the root of both sides. The squares have up to 124 bits, and only numbers of 64 can be
// compared as floats, so this goes by way of a fraction that's near the root of `n`.
proof fn root_is_within(e: Int, m: Int, n: Int) {
  require 0 <= e <= 1 << 62, 0 <= m <= 2_000_000_000, 1 <= n <= 1 << 61, e * e <= m * m * n
  claim F64(e) / F64(n).sqrt() <= F64(m) + 5.0

  (k, r) = root_fraction(n)
  proof mul_monotonic(e * e, m * m * n, k * k)
  proof mul_monotonic(n * k * k, r * r, m * m)
  prove e * k <= m * r  // Their squares are in that order.
  keeps_order(e * k, m * r)
  root_in_floats(F64(e), F64(m), F64(n), F64(k), F64(r - 1), F64(r))
}

// Returns `(k, r)`, where `r` / `k` is just over the root of `n`, and `r` has about 30 bits.
spec fn root_fraction(n: Int) -> (Int, Int) {
  opaque

  require 1 <= n <= 1 << 61
  claim 1 <= result.0 <= 1 << 31, 1 << 29 <= result.1 <= (1 << 31) + 1
  claim (result.1 - 1) * (result.1 - 1) <= n * result.0 * result.0 <= result.1 * result.1
  claim n * result.0 * result.0 <= 1 << 62

  s = n.isqrt() + 1
  k = (1 << 31) / s
  prove k >= 1
  prove 1 << 30 <= k * s <= 1 << 31
  prove n <= s * s <= 4 * n
  proof mul_monotonic(n, s * s, k * k)
  proof mul_monotonic(s * s, 4 * n, k * k)
  prove 1 << 60 <= (k * s) * (k * s) <= 1 << 62
  prove 1 << 58 <= n * k * k <= 1 << 62
  (k, (n * k * k).isqrt() + 1)
}

proof fn root_in_floats(e: F64, m: F64, n: F64, k: F64, under: F64, r: F64) {
  require 0.0 <= e <= 5e18, 0.0 <= m <= 2.1e9, 1.0 <= n <= 3e18, 1.0 <= k <= 2.2e9
  require 5.3e8 <= under <= 2.2e9, 0.0 <= r <= under + 1.001
  require e * k <= m * r * (1.0 + 1e-14) + 1e-6, under * under <= k * k * n * (1.0 + 1e-13)
  claim e / n.sqrt() <= m + 5.0

  s = n.sqrt()
  prove under <= k * s + 0.005
  prove e * k <= m * (k * s) * (1.0 + 2.1e-9) + 1e-5
  prove e <= m * s * (1.0 + 2.2e-9) + 1e-4
}

// Rounding whole numbers to floats keeps their order.
proof fn keeps_order(a: Int, b: Int) {
  require -(1 << 62) <= a <= b <= 1 << 62
  claim F64(a) <= F64(b)
}
