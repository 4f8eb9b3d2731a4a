// Learns what's behind a parcel, pixel by pixel, from images of the empty station.

must only panic explicitly

import ./frames { DepthImage }

// Gives each pixel the median of its readings, or 0 unless over half of the images have one. Of two
// middle readings it takes the deeper, since whatever passed through the view was nearer.
pub fn median_depths(images: [DepthImage], size: Size) -> List<u16> {
  proved require every image in images { image.depths.size == size }
  claim result.size == size

  var medians = List.filled(size, u16(0)), readings = List<u16>()
  for pixel in 0..size {
    readings.clear()
    for image in images {
      if image.depths[pixel] != 0 { readings.push(image.depths[pixel]) }
    }

    if 2 * readings.size <= images.size { continue }
    readings.sort()
    medians[pixel] = readings[readings.size / 2]
  }

  medians
}
