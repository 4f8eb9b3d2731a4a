// Isolates the parcel. A region is a connected set of pixels that aren't clear, so a strip of tape
// that gives no readings doesn't split a parcel, and a margin that gives none doesn't hide that
// it's cut off.

must only panic explicitly

import ./refusals { Refusal }
import ./surfaces { Sight }

// Whether two pixels share a side or a corner. The end of a row also touches the start of the rows
// near it, which only joins regions that are both on the edge already.
pub spec fn touches(a: Int, b: Int, width: Int) -> Bool {
  (a - b).abs() == 1 or width - 1 <= (a - b).abs() <= width + 1
}

pub spec fn is_off_edge(pixel: Int, width: Int, size: Int) -> Bool {
  width > 0 and width <= pixel < size - width and 0 < pixel % width < width - 1
}

// Whether clear pixels are seen all the way around the region, inside the image.
pub spec fn is_island(region: [Size], sights: [Sight], width: Int) -> Bool {
  every pixel in region {
    is_off_edge(pixel, width, sights.size) and every other in 0..sights.size {
      if touches(pixel, other, width) { sights[other] is :clear or region.has(other) }
    }
  }
}

// Returns the pixels of the one region that `is_object` accepts. The others are specks.
pub fn isolate(sights: [Sight], width: Size, is_object: pure fn([Size]) -> Bool) -> List<Size>
    fails Refusal {
  require width > 0
  claim if succeeds { is_island(result, sights, width) }

  var seen = List.filled(sights.size, false), parcel: List<Size>? = none, has_others = false
  for start, sight in sights {
    // No region is left half seen, so a new one can't stop short at pixels of an earlier one.
    invariant has_whole_regions(seen, sights, width)

    if sight is :clear or seen[start] { continue }
    region = flood(sights, width, start, edit seen)
    if not is_object(region) { continue }
    if region.any(pixel => is_on_edge(pixel, width, sights.size)) { fail :cut_off }
    if parcel is none { parcel = region } else { has_others = true }
  }

  if has_others { fail :several_parcels }
  parcel else fail :no_parcel
}

fn is_on_edge(pixel: Size, width: Size, size: Size) -> Bool {
  require width > 0

  pixel < width or pixel + width >= size or pixel % width == 0 or pixel % width == width - 1
}

spec fn is_surrounded(pixel: Int, seen: [Bool], sights: [Sight], width: Int) -> Bool {
  seen.size == sights.size and every other in 0..sights.size {
    if touches(pixel, other, width) { sights[other] is :clear or seen[other] }
  }
}

spec fn has_whole_regions(seen: [Bool], sights: [Sight], width: Int) -> Bool {
  seen.size == sights.size and every pixel in 0..seen.size {
    if seen[pixel] { is_surrounded(pixel, seen, sights, width) }
  }
}

// Returns the region that `start` is in, and marks it as seen.
fn flood(sights: [Sight], width: Size, start: Size, edit seen: [Bool]) -> List<Size> {
  require seen.size == sights.size, start < sights.size
  proved require has_whole_regions(seen, sights, width),
    not seen[start],
    sights[start] is not :clear
  claim has_whole_regions(seen, sights, width)
  claim every pixel in result {
    pixel < sights.size and every other in 0..sights.size {
      if touches(pixel, other, width) { sights[other] is :clear or result.has(other) }
    }
  }

  var region: List<Size> = [start], done = 0
  seen[start] = true
  while done < region.size {
    invariant every pixel in 0..seen.size {
      seen[pixel] == ((old seen)[pixel] or region.has(pixel))
    }

    invariant every pixel in region {
      pixel < sights.size and sights[pixel] is not :clear and not (old seen)[pixel]
    }

    invariant every at in 0..done { is_surrounded(region[at], seen, sights, width) }

    pixel = region[done]
    for row in [pixel - width, Int(pixel), pixel + width] {
      for other in row - 1..row + 2 {
        if sights.get(other) is none | some(:clear) or seen[other] { continue }
        seen[other] = true
        region.push(other)
      }
    }

    done += 1
  }

  region
}
