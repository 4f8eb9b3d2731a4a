// Isolates the parcel. A region is a connected set of pixels that are neither clear nor a fixture,
// so a strip of tape that gives no readings doesn't split a parcel, and a margin that gives none
// doesn't hide that it's cut off.

must only panic explicitly

import ./areas { WorkArea, is_in_area }
import ./refusals { Refusal }
import ./surfaces { Sight }

// Whether two pixels share a side or a corner. The end of a row also touches the start of the rows
// near it, which only joins regions that are both on the edge already.
pub spec fn touches(a: Int, b: Int, width: Int) -> Bool {
  (a - b).abs() == 1 or width - 1 <= (a - b).abs() <= width + 1
}

pub spec fn is_off_edge(pixel: Int, width: Int, size: Int) -> Bool {
  width > 0 and width <= pixel < size - width and 0 < pixel % width < width - 1
}

pub spec fn reaches_edge(region: [Size], width: Int, size: Int) -> Bool {
  any pixel in region { not is_off_edge(pixel, width, size) }
}

pub spec fn shows_in_area(region: [Size], sights: [Sight], area: WorkArea?, width: Int) -> Bool {
  any pixel in region {
    sights.get(pixel) is some(:solid) and is_in_area(pixel, area, width)
  }
}

// Whether a surface of the region lies outside the area. Its shadow and its fringe may.
pub spec fn leaves_area(region: [Size], sights: [Sight], area: WorkArea?, width: Int) -> Bool {
  any pixel in region {
    sights.get(pixel) is some(:solid) and not is_in_area(pixel, area, width)
  }
}

pub spec fn touches_fixture(region: [Size], sights: [Sight], width: Int) -> Bool {
  any pixel in region {
    any other in 0..sights.size { touches(pixel, other, width) and sights[other] is :fixture }
  }
}

// Whether none of the pixels is backdrop, and every other one that they touch is.
pub spec fn is_whole(region: [Size], sights: [Sight], width: Int) -> Bool {
  every pixel in region {
    pixel < sights.size and not sights[pixel].is_backdrop() and every other in 0..sights.size {
      if touches(pixel, other, width) { sights[other].is_backdrop() or region.has(other) }
    }
  }
}

// Whether each pixel but the first touches an earlier one, and none is listed twice.
pub spec fn is_joined(region: [Size], width: Int) -> Bool {
  region.size > 0
    and (every at in 1..region.size {
      any earlier in 0..at { touches(region[earlier], region[at], width) }
    })
    and (every at in 1..region.size {
      every earlier in 0..at { region[earlier] != region[at] }
    })
}

pub spec fn is_region(region: [Size], sights: [Sight], width: Int) -> Bool {
  opaque
  is_whole(region, sights, width) and is_joined(region, width)
}

// Whether clear pixels are seen all the way around the region, inside the image.
pub spec fn is_island(region: [Size], sights: [Sight], width: Int) -> Bool {
  is_region(region, sights, width)
    and not reaches_edge(region, width, sights.size)
    and not touches_fixture(region, sights, width)
}

pub spec fn are_apart(regions: [List<Size>]) -> Bool {
  every at in 0..regions.size {
    every earlier in 0..at {
      every pixel in regions[at] { not regions[earlier].has(pixel) }
    }
  }
}

spec fn is_in_any(pixel: Int, regions: [List<Size>]) -> Bool {
  any region in regions { region.has(pixel) }
}

// Returns all of the image's regions, each once.
pub fn regions_in(sights: [Sight], width: Size) -> List<List<Size>> {
  require width > 0
  claim every region in result { is_region(region, sights, width) }
  claim are_apart(result)
  claim every pixel in 0..sights.size { sights[pixel].is_backdrop() or is_in_any(pixel, result) }

  var seen = List.filled(sights.size, false), regions = List<List<Size>>()
  for start, sight in sights {
    // No region is left half seen, so a new one can't stop short at pixels of an earlier one.
    invariant has_whole_regions(seen, sights, width)
    invariant every region in regions {
      every pixel in region { pixel < seen.size and seen[pixel] }
    }

    invariant every pixel in 0..seen.size {
      if seen[pixel] { is_in_any(pixel, regions) }
    }

    if sight.is_backdrop() or seen[start] { continue }
    regions.push(flood(sights, width, start, edit seen))
  }

  regions
}

// Returns the one object that's in view. The objects are the regions that show more than a speck in
// the work area.
pub fn isolate(
  take objects: List<List<Size>>,
  sights: [Sight],
  width: Size,
  work_area: WorkArea?,
) -> List<Size> fails Refusal {
  require width > 0
  proved require every region in objects { is_region(region, sights, width) }
  spec found = old objects
  claim if found.any(region => reaches_edge(region, width, sights.size)) {
    fails :cut_off
  } else if found.any(region => leaves_area(region, sights, work_area, width)) {
    fails :cut_off
  } else if found.any(region => touches_fixture(region, sights, width)) {
    fails :obstructed
  } else if found.size == 0 {
    fails :no_parcel
  } else if found.size > 1 {
    fails :several_parcels
  } else {
    succeeds and result == found[0]
  }

  if objects.any(region => region.any(pixel => is_on_edge(pixel, width, sights.size))) {
    fail :cut_off
  }

  // Just the part that's inside would be measured short, and the whole may take in another parcel.
  if work_area is some(area) and objects.any(region => sticks_out(region, sights, area, width)) {
    fail :cut_off
  }

  // Most images have no fixture, and that's much quicker to find out.
  if sights.has(:fixture)
      and objects.any(region => region.any(pixel => borders_fixture(pixel, sights, width))) {
    fail :obstructed
  }

  if objects.size > 1 { fail :several_parcels }
  objects.pop() else fail :no_parcel
}

fn is_on_edge(pixel: Size, width: Size, size: Size) -> Bool {
  require width > 0

  pixel < width or pixel + width >= size or pixel % width == 0 or pixel % width == width - 1
}

fn sticks_out(region: [Size], sights: [Sight], area: WorkArea, width: Size) -> Bool {
  require width > 0
  claim result == leaves_area(region, sights, area, width)

  region.any(pixel => sights.get(pixel) is some(:solid) and not area.has(pixel, width))
}

fn borders_fixture(pixel: Size, sights: [Sight], width: Size) -> Bool {
  require width > 0
  claim if sights.get(pixel) is not some(:fixture) {
    result
      == any other in 0..sights.size { touches(pixel, other, width) and sights[other] is :fixture }
  }

  [pixel - width, Int(pixel), pixel + width].any(row => {
    [row - 1, row, row + 1].any(other => sights.get(other) is some(:fixture))
  })
}

spec fn is_surrounded(pixel: Int, seen: [Bool], sights: [Sight], width: Int) -> Bool {
  seen.size == sights.size and every other in 0..sights.size {
    if touches(pixel, other, width) { sights[other].is_backdrop() or seen[other] }
  }
}

spec fn has_whole_regions(seen: [Bool], sights: [Sight], width: Int) -> Bool {
  seen.size == sights.size and every pixel in 0..seen.size {
    if seen[pixel] { is_surrounded(pixel, seen, sights, width) }
  }
}

// Returns the region that `start` is in, and marks it as seen.
fn flood(sights: [Sight], width: Size, start: Size, edit seen: [Bool]) -> List<Size> {
  require seen.size == sights.size, start < sights.size
  proved require has_whole_regions(seen, sights, width),
    not seen[start],
    not sights[start].is_backdrop()
  claim has_whole_regions(seen, sights, width)
  claim is_region(result, sights, width), result.has(start)
  claim every pixel in result { pixel < seen.size and not (old seen)[pixel] }
  claim every pixel in 0..seen.size { seen[pixel] == ((old seen)[pixel] or result.has(pixel)) }

  var region: List<Size> = [start], done = 0
  seen[start] = true
  while done < region.size {
    decreases sights.size - done
    invariant every pixel in 0..seen.size {
      seen[pixel] == ((old seen)[pixel] or region.has(pixel))
    }

    invariant every pixel in region {
      pixel < sights.size and not sights[pixel].is_backdrop() and not (old seen)[pixel]
    }

    invariant is_joined(region, width), region[0] == start
    invariant every at in 0..done { is_surrounded(region[at], seen, sights, width) }

    proof fits_in(region, width, sights.size)
    pixel = region[done]
    for row in [pixel - width, Int(pixel), pixel + width] {
      for other in row - 1..row + 2 {
        if not 0 <= other < sights.size or sights[other].is_backdrop() or seen[other] { continue }
        seen[other] = true
        region.push(other)
      }
    }

    done += 1
  }

  region
}

// No pixel is listed twice, so a region is no larger than the image.
proof fn fits_in(region: [Size], width: Int, size: Int) {
  require is_joined(region, width), every pixel in region { pixel < size }
  claim region.size <= size

  pigeonhole_in_range(region, pixel => pixel, 0, size)
}
