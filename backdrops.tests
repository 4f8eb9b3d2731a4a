// The median of images that each have one pixel.
fn median_of(readings: [u16]) -> u16 {
  var images = List<DepthImage>()
  for at in 0..readings.size {
    depths = readings[at..at + 1]
    images.push(DepthImage { width: 1, height: 1, depths, micrometers_per_step: 1000 })
  }

  median_depths(images, 1)[0]
}

test median_of {
  [905, 300, 901, 2000, 903] => 903
  [870, 900, 0, 870, 901]    => 900
  [0, 902, 0, 900, 901]      => 901
  [0, 902, 0, 900, 0]        => 0
  [0, 902, 0, 900, 0, 901]   => 0
  [903, 902, 0, 900, 0, 901] => 902
}

test "at most half of the readings are nearer than the median, and under half deeper" (all: [u16]) {
  median = median_of(all)
  readings = all.filter(depth => depth != 0)
  expect (median != 0) == (2 * readings.size > all.size)
  if median == 0 { return }
  expect 2 * readings.count(depth => depth < median) <= readings.size
  expect 2 * readings.count(depth => depth > median) < readings.size
}
