// Isolates the parcel. A region is a connected set of pixels that are neither clear nor a fixture,
// so a strip of tape that gives no readings doesn't split a parcel, and a margin that gives none
// doesn't hide that it's cut off.

must only panic explicitly

import ./areas { WorkArea, is_in_area }
import ./patches { are_apart, is_in_any, is_joined, patches_in, touches }
import ./refusals { Refusal }
import ./sights { Sight }

pub spec fn is_off_edge(pixel: Int, width: Int, size: Int) -> Bool {
  width > 0 and width <= pixel < size - width and 0 < pixel % width < width - 1
}

pub spec fn reaches_edge(region: [Size], width: Int, size: Int) -> Bool {
  any pixel in region { not is_off_edge(pixel, width, size) }
}

pub spec fn shows_in_area(region: [Size], sights: [Sight], area: WorkArea?, width: Int) -> Bool {
  any pixel in region {
    sights.get(pixel) is some(:solid) and is_in_area(pixel, area, width)
  }
}

// Whether a surface of the region lies outside the area. Its shadow and its fringe may.
pub spec fn leaves_area(region: [Size], sights: [Sight], area: WorkArea?, width: Int) -> Bool {
  any pixel in region {
    sights.get(pixel) is some(:solid) and not is_in_area(pixel, area, width)
  }
}

pub spec fn touches_fixture(region: [Size], sights: [Sight], width: Int) -> Bool {
  any pixel in region {
    any other in 0..sights.size { touches(pixel, other, width) and sights[other] is :fixture }
  }
}

// Whether none of the pixels is backdrop, and every other one that they touch is.
pub spec fn is_whole(region: [Size], sights: [Sight], width: Int) -> Bool {
  every pixel in region {
    pixel < sights.size and not sights[pixel].is_backdrop() and every other in 0..sights.size {
      if touches(pixel, other, width) { sights[other].is_backdrop() or region.has(other) }
    }
  }
}

pub spec fn is_region(region: [Size], sights: [Sight], width: Int) -> Bool {
  opaque
  is_whole(region, sights, width) and is_joined(region, width)
}

// Whether clear pixels are seen all the way around the region, inside the image.
pub spec fn is_island(region: [Size], sights: [Sight], width: Int) -> Bool {
  is_region(region, sights, width)
    and not reaches_edge(region, width, sights.size)
    and not touches_fixture(region, sights, width)
}

// Returns all of the image's regions, each once.
pub fn regions_in(sights: [Sight], width: Size) -> List<List<Size>> {
  require width > 0
  claim every region in result { is_region(region, sights, width) }
  claim are_apart(result)
  claim every pixel in 0..sights.size { sights[pixel].is_backdrop() or is_in_any(pixel, result) }

  patches_in(sights.map(sight => not sight.is_backdrop()), width)
}

// Returns the one object that's in view. The objects are the regions that show more than a speck in
// the work area.
pub fn isolate(
  take objects: List<List<Size>>,
  sights: [Sight],
  width: Size,
  work_area: WorkArea?,
) -> List<Size> fails Refusal {
  require width > 0
  proved require every region in objects { is_region(region, sights, width) }
  spec found = old objects
  claim if found.any(region => reaches_edge(region, width, sights.size)) {
    fails :cut_off
  } else if found.any(region => leaves_area(region, sights, work_area, width)) {
    fails :cut_off
  } else if found.any(region => touches_fixture(region, sights, width)) {
    fails :obstructed
  } else if found.size == 0 {
    fails :no_parcel
  } else if found.size > 1 {
    fails :several_parcels
  } else {
    succeeds and result == found[0]
  }

  if objects.any(region => region.any(pixel => is_on_edge(pixel, width, sights.size))) {
    fail :cut_off
  }

  // Just the part that's inside would be measured short, and the whole may take in another parcel.
  if work_area is some(area) and objects.any(region => sticks_out(region, sights, area, width)) {
    fail :cut_off
  }

  // Most images have no fixture, and that's much quicker to find out.
  if sights.has(:fixture)
      and objects.any(region => region.any(pixel => borders_fixture(pixel, sights, width))) {
    fail :obstructed
  }

  if objects.size > 1 { fail :several_parcels }
  objects.pop() else fail :no_parcel
}

fn is_on_edge(pixel: Size, width: Size, size: Size) -> Bool {
  require width > 0

  pixel < width or pixel + width >= size or pixel % width == 0 or pixel % width == width - 1
}

fn sticks_out(region: [Size], sights: [Sight], area: WorkArea, width: Size) -> Bool {
  require width > 0
  claim result == leaves_area(region, sights, area, width)

  region.any(pixel => sights.get(pixel) is some(:solid) and not area.has(pixel, width))
}

fn borders_fixture(pixel: Size, sights: [Sight], width: Size) -> Bool {
  require width > 0
  claim if sights.get(pixel) is not some(:fixture) {
    result
      == any other in 0..sights.size { touches(pixel, other, width) and sights[other] is :fixture }
  }

  [pixel - width, Int(pixel), pixel + width].any(row => {
    [row - 1, row, row + 1].any(other => sights.get(other) is some(:fixture))
  })
}
