// Divides an image into regions. A region is a patch of pixels that are neither clear nor a
// fixture, so a strip of tape that gives no readings doesn't split a parcel, and a margin that
// gives none doesn't hide that it's cut off.

must only panic explicitly

import ./areas { WorkArea, is_in_area }
import ./patches { are_apart, is_in_any, is_joined, patches_in, touches }
import ./sights { Sight }

pub spec fn is_off_edge(pixel: Int, width: Int, size: Int) -> Bool {
  width > 0 and width <= pixel < size - width and 0 < pixel % width < width - 1
}

pub spec fn reaches_edge(region: [Size], width: Int, size: Int) -> Bool {
  any pixel in region { not is_off_edge(pixel, width, size) }
}

pub spec fn shows_in_area(region: [Size], sights: [Sight], area: WorkArea?, width: Int) -> Bool {
  any pixel in region {
    sights.get(pixel) is some(:solid) and is_in_area(pixel, area, width)
  }
}

// Whether a surface of the region lies outside the area. Its shadow and its fringe may.
pub spec fn leaves_area(region: [Size], sights: [Sight], area: WorkArea?, width: Int) -> Bool {
  any pixel in region {
    sights.get(pixel) is some(:solid) and not is_in_area(pixel, area, width)
  }
}

pub spec fn touches_fixture(region: [Size], sights: [Sight], width: Int) -> Bool {
  any pixel in region {
    any other in 0..sights.size { touches(pixel, other, width) and sights[other] is :fixture }
  }
}

// Whether none of the pixels is backdrop, and every other one that they touch is.
pub spec fn is_whole(region: [Size], sights: [Sight], width: Int) -> Bool {
  every pixel in region {
    pixel < sights.size and not sights[pixel].is_backdrop() and every other in 0..sights.size {
      if touches(pixel, other, width) { sights[other].is_backdrop() or region.has(other) }
    }
  }
}

pub spec fn is_region(region: [Size], sights: [Sight], width: Int) -> Bool {
  opaque
  is_whole(region, sights, width) and is_joined(region, width)
}

// Whether clear pixels are seen all the way around the region, inside the image.
pub spec fn is_island(region: [Size], sights: [Sight], width: Int) -> Bool {
  is_region(region, sights, width)
    and not reaches_edge(region, width, sights.size)
    and not touches_fixture(region, sights, width)
}

// Returns all of the image's regions, each once.
pub fn regions_in(sights: [Sight], width: Size) -> List<List<Size>> {
  require width > 0
  claim every region in result { is_region(region, sights, width) }
  claim are_apart(result)
  claim every pixel in 0..sights.size { sights[pixel].is_backdrop() or is_in_any(pixel, result) }

  patches_in(sights.map(sight => not sight.is_backdrop()), width)
}
