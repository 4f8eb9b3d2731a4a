import ./scenes { Block, columns, photograph }

const small_lens = Lens { focal_x: 100.0, focal_y: 50.0, center_x: 1.0, center_y: 0.0 }

fn image_of(
  depths: [u16],
  width: u32,
  height: u32,
  micrometers_per_step: u32 = 1000,
) -> DepthImage {
  DepthImage { width, height, depths, micrometers_per_step }
}

test "a pixel becomes a point by the lens and the unit" {
  depths: [u16; 6] = [4000, 0, 0, 0, 0, 2000]
  frame = Frame.new(image_of(depths, 3, 2, 250), small_lens)
  expect frame.point(0) == vec3(-10.0, 0.0, 1000.0)
  expect frame.point(5) == vec3(5.0, 10.0, 500.0)
}

test "a point falls on the nearest pixel, if it's in view" {
  depths = [u16(900); 6]
  frame = Frame.new(image_of(depths, 3, 2), small_lens)
  expect frame.pixel_of(vec3(-14.0, -9.0, 1000.0)) == 0
  expect frame.pixel_of(vec3(3.0, 6.0, 500.0)) == 5
  for (x, y) in [(-16.0, 0.0), (16.0, 0.0), (0.0, -11.0), (0.0, 31.0), (F64.nan(), 0.0)] {
    expect frame.pixel_of(vec3(x, y, 1000.0)) is none
  }

  expect frame.pixel_of(vec3(0.0, 0.0, each(0.0, -1000.0))) is none
}

test "an image whose figures don't add up is refused" {
  depths = [u16(900); 6]
  expect Frame.new(image_of(depths, 3, each(0, 1, 3)), small_lens) fails :bad_image
  expect Frame.new(image_of(depths, 3, 2, each(0, 1001)), small_lens) fails :bad_image
  expect Frame.new(image_of([], 0, 0), small_lens) fails :bad_image
  expect Frame.new(image_of([], 1 << 16, 1 << 16), small_lens) fails :bad_image
}

test "an impossible lens is refused" {
  depths = [u16(900); 6]
  image = image_of(depths, 3, 2)
  for bad in [0.0, -100.0, 0.2, F64.nan(), F64.infinity()] {
    expect Frame.new(image, Lens { ..small_lens, focal_x: bad }) fails :bad_lens
    expect Frame.new(image, Lens { ..small_lens, focal_y: bad }) fails :bad_lens
  }

  for bad in [401.0, -399.0, F64.nan(), F64.infinity()] {
    expect Frame.new(image, Lens { ..small_lens, center_x: bad }) fails :bad_lens
    expect Frame.new(image, Lens { ..small_lens, center_y: bad }) fails :bad_lens
  }
}

test "a square is level unless it has a gap, a spike or a step" {
  var photo = photograph([Block { length: 200.0, width: 200.0, height: 100.0 }.solid()])
  photo.paint(10, 10, 1, 1, 0)
  photo.paint(20, 10, 1, 1, 900)
  frame = Frame.new(photo.image(), scenes.lens)
  expect frame.is_level_square(0, 6.0) and frame.is_level_square(48 * columns + 60, 6.0)
  expect not frame.is_level_square(9 * columns + 9, 6.0)
  expect not frame.is_level_square(10 * columns + 20, 6.0)
  expect not frame.is_level_square(48 * columns + 49, 6.0)
}

test "a square is level to within the noise and two pixels' width" {
  // At 1000 mm, a pixel is 10 mm wide and 5 mm high.
  lens = Lens { focal_x: 100.0, focal_y: 200.0, center_x: 0.0, center_y: 0.0 }
  (depth, is_level) = each((1026, true), (1027, false), (0, false))
  var depths = List<u16>.filled(4, 1000)
  depths[each(0, 1, 2, 3)] = u16(depth)
  image = DepthImage { width: 2, height: 2, depths, micrometers_per_step: 1000 }
  expect Frame.new(image, lens).is_level_square(0, 6.0) == is_level
}
