// Turns a depth image's pixels into points in front of the camera. Those are in millimeters, with x
// to the image's right, y down it, and z along the camera's axis.

must only panic explicitly

import vectors { Vec3, vec3 }
import ./refusals { Refusal }

pub data DepthImage {
  width: u32,
  height: u32,
  // Distances along the camera's axis, row by row from the top left. 0 means no reading.
  depths: [u16],
  // The unit of `depths`, from 1 to 1000. It's 1000 if they're in millimeters.
  micrometers_per_step: u32,
}

// A pinhole lens, in pixels. The middle of the top left pixel is at (0, 0).
pub data Lens { focal_x: F64, focal_y: F64, center_x: F64, center_y: F64 }

// This allows a view 151 degrees wide, and keeps every point within 377 m of the camera.
const max_slope = 4.0

// An image and its lens, which have been checked. A pixel is named by its position in `depths`.
pub type Frame {
  pub readonly width: Int,
  pub readonly depths: [u16],
  lens: Lens,
  millimeters_per_step: F64,
} where 1 <= width <= depths.size
  claim @depths.size % @width == 0, 0.0 <= @millimeters_per_step <= 1.0
  claim is_good_axis(@lens.focal_x, @lens.center_x, @width)
  claim is_good_axis(@lens.focal_y, @lens.center_y, @depths.size / @width)

pub spec fn is_good_image(image: DepthImage) -> Bool {
  image.depths.size > 0
    and image.depths.size == image.width * image.height
    and 1 <= image.micrometers_per_step <= 1000
}

pub fn DepthImage.is_valid(self) -> Bool {
  claim result == is_good_image(self)

  @width > 0
    and @height > 0
    and i128(@width) * @height == @depths.size
    and 1 <= @micrometers_per_step <= 1000
}

// What all of a station's images have in common.
pub data Format { width: u32, height: u32, micrometers_per_step: u32 }

pub fn DepthImage.format(self) -> Format {
  Format { width: @width, height: @height, micrometers_per_step: @micrometers_per_step }
}

// Whether the focal length is positive and finite, and the first and the last pixel are within 4 of
// it from the center.
pub spec fn is_good_axis(focal: F64, center: F64, pixels: Int) -> Bool {
  opaque
  0 < pixels < 1 << 32
    and 0.0 < focal
    and focal.is_finite()
    and -4.0 <= center / focal <= 4.0
    and -4.0 <= (F64(pixels) - 1.0 - center) / focal <= 4.0
}

pub spec fn is_good_lens(lens: Lens, image: DepthImage) -> Bool {
  is_good_axis(lens.focal_x, lens.center_x, image.width)
    and is_good_axis(lens.focal_y, lens.center_y, image.height)
}

pub fn Frame.new(image: DepthImage, lens: Lens) -> Frame fails Refusal {
  claim if not is_good_image(image) {
    fails :bad_image
  } else if not is_good_lens(lens, image) {
    fails :bad_lens
  } else {
    succeeds and result.width == image.width and result.depths == image.depths
  }

  if not image.is_valid() { fail :bad_image }
  if not is_sound(lens.focal_x, lens.center_x, image.width) { fail :bad_lens }
  if not is_sound(lens.focal_y, lens.center_y, image.height) { fail :bad_lens }

  Frame {
    width: image.width,
    depths: image.depths,
    lens,
    millimeters_per_step: F64(image.micrometers_per_step) / 1000.0,
  }
}

fn is_sound(focal: F64, center: F64, pixels: u32) -> Bool {
  focal > 0.0
    and focal.is_finite()
    and (center / focal).abs() <= max_slope
    and ((F64(pixels) - 1.0 - center) / focal).abs() <= max_slope
}

pub fn Frame.height(self) -> Size { @depths.size / @width }

// It's none outside the image.
pub fn Frame.pixel_at(self, column: Int, row: Int) -> Size? {
  claim if result is some(pixel) { pixel < @depths.size }

  if 0 <= column < @width and 0 <= row < @height() { row * @width + column } else { none }
}

// Returns `start`, and the pixels that belong and are joined to it by sides or corners. Unlike a
// region, these may reach the image's edge, so the end of a row mustn't touch the start of the
// next.
pub fn Frame.joined_to(self, start: Size, belongs: pure fn(Size) -> Bool) -> List<Size> {
  proved require start < @depths.size
  claim every pixel in result { pixel < @depths.size }

  var tried = List.filled(@depths.size, false), joined: List<Size> = [start]
  tried[start] = true
  for done in 0..@depths.size {
    pixel = joined.get(done) else break
    (column, row) = (pixel % @width, pixel / @width)
    for down in -1..=1 {
      for across in -1..=1 {
        other = @pixel_at(column + across, row + down) else continue
        if not replace(edit tried[other], true) and belongs(other) { joined.push(other) }
      }
    }
  }

  joined
}

// The pixel that a point falls on, or none if it's out of view.
pub fn Frame.pixel_of(self, point: Vec3<F64>) -> Size? {
  claim if result is some(pixel) { pixel < @depths.size }

  if not point.z > 0.0 { return none }

  column = try (@lens.center_x + @lens.focal_x * point.x / point.z).round().to_int()
  row = try (@lens.center_y + @lens.focal_y * point.y / point.z).round().to_int()
  @pixel_at(column, row)
}

// In millimeters. It's 0 if the pixel has no reading.
pub fn Frame.depth(self, pixel: Int) -> F64 {
  F64(@depths.get(pixel) else panic("the pixel is in the image")) * @millimeters_per_step
}

// Whether the pixel has a reading within `noise` millimeters of a depth that's given in steps.
// Nothing is near 0, which stands for no depth.
pub fn Frame.reads_near(self, pixel: Size, steps: u16, noise: F64) -> Bool {
  require pixel < @depths.size

  reading = @depths[pixel]
  reading != 0 and steps != 0 and F64((Int(reading) - steps).abs()) * @millimeters_per_step <= noise
}

// The pixel's line of sight, as its point at a depth of 1.
pub fn Frame.ray(self, pixel: Size) -> Vec3<F64> {
  claim if pixel < @depths.size {
    result.x.abs() <= 4.001 and result.y.abs() <= 4.001 and result.z == 1.0
  }

  proof if pixel < @depths.size {
    slope_is_limited(@lens.focal_x, @lens.center_x, @width, pixel % @width)
    slope_is_limited(@lens.focal_y, @lens.center_y, @depths.size / @width, pixel / @width)
  }

  x = (F64(pixel % @width) - @lens.center_x) / @lens.focal_x
  y = (F64(pixel / @width) - @lens.center_y) / @lens.focal_y
  vec3(x, y, 1.0)
}

proof fn slope_is_limited(focal: F64, center: F64, pixels: Int, at: Int) {
  require is_good_axis(focal, center, pixels), 0 <= at < pixels
  claim ((F64(at) - center) / focal).abs() <= 4.001
}

// Whether a point is no farther off than the widest lens and the farthest reading can put one.
pub spec fn is_in_range(point: Vec3<F64>) -> Bool {
  opaque
  point.x.abs() <= 263_000.0 and point.y.abs() <= 263_000.0 and point.z.abs() <= 66_000.0
}

pub fn Frame.point(self, pixel: Size) -> Vec3<F64> {
  claim is_in_range(result)

  @ray(pixel).scale(@depth(pixel))
}

// How many square millimeters the pixel covers, at its own depth.
pub fn Frame.area(self, pixel: Size) -> F64 {
  (@depth(pixel) / @lens.focal_x) * (@depth(pixel) / @lens.focal_y)
}

pub fn Frame.total_area(self, pixels: [Size]) -> F64 {
  proved require every pixel in pixels { pixel < @depths.size }

  var total = 0.0
  for pixel in pixels { total += @area(pixel) }
  total
}

// The two-by-two square of pixels that has this one at its top left.
pub fn Frame.square(self, pixel: Size) -> [Size; 4] {
  require pixel + @width + 1 < @depths.size

  [pixel, pixel + 1, pixel + @width, pixel + @width + 1]
}

pub fn Frame.has_block_around(self, pixel: Int) -> Bool {
  @width < pixel < @depths.size - @width - 1
}

// The three-by-three block of pixels that has this one in its middle, row by row.
pub fn Frame.block_around(self, pixel: Size) -> [Size; 9] {
  require @has_block_around(pixel)

  (above, below) = (pixel - @width, pixel + @width)
  [above - 1, above, above + 1, pixel - 1, pixel, pixel + 1, below - 1, below, below + 1]
}

// Whether the square at this pixel has four readings that agree, as those of one surface do. They
// may differ by the noise, and by two pixels' width for a slope.
pub fn Frame.is_level_square(self, pixel: Size, noise: F64) -> Bool {
  require pixel + @width + 1 < @depths.size

  [a, b, c, d] = @square(pixel)
  nearest = min(min(@depth(a), @depth(b)), min(@depth(c), @depth(d)))
  farthest = max(max(@depth(a), @depth(b)), max(@depth(c), @depth(d)))
  nearest > 0.0 and farthest - nearest <= noise + 2.0 * nearest / min(@lens.focal_x, @lens.focal_y)
}
