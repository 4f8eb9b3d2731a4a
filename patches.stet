// Groups chosen pixels into patches of those that touch.

must only panic explicitly

// Whether two pixels share a side or a corner. The end of a row also touches the start of the rows
// near it, which only joins patches that are both on the edge already.
pub spec fn touches(a: Int, b: Int, width: Int) -> Bool {
  (a - b).abs() == 1 or width - 1 <= (a - b).abs() <= width + 1
}

// Whether each pixel but the first touches an earlier one, and none is listed twice.
pub spec fn is_joined(patch: [Size], width: Int) -> Bool {
  patch.size > 0
    and (every at in 1..patch.size {
      any earlier in 0..at { touches(patch[earlier], patch[at], width) }
    })
    and (every at in 1..patch.size {
      every earlier in 0..at { patch[earlier] != patch[at] }
    })
}

// Whether the pixels are joined members, and no other member touches them.
pub spec fn is_patch(patch: [Size], members: [Bool], width: Int) -> Bool {
  opaque
  is_joined(patch, width) and every pixel in patch {
    pixel < members.size and members[pixel] and every other in 0..members.size {
      if touches(pixel, other, width) and members[other] { patch.has(other) }
    }
  }
}

pub spec fn are_apart(patches: [List<Size>]) -> Bool {
  every at in 0..patches.size {
    every earlier in 0..at {
      every pixel in patches[at] { not patches[earlier].has(pixel) }
    }
  }
}

pub spec fn is_in_any(pixel: Int, patches: [List<Size>]) -> Bool {
  any patch in patches { patch.has(pixel) }
}

// Returns all of the patches, each once. `members` says of each pixel whether it's to be in one.
pub fn patches_in(take members: List<Bool>, width: Size) -> List<List<Size>> {
  require width > 0
  spec all = old members
  claim every patch in result { is_patch(patch, all, width) }
  claim are_apart(result)
  claim every pixel in 0..all.size {
    if all[pixel] { is_in_any(pixel, result) }
  }

  var left = members, patches = List<List<Size>>()
  for start in 0..left.size {
    invariant left.size == all.size and every pixel in 0..left.size {
      left[pixel] == (all[pixel] and not is_in_any(pixel, patches))
    }

    invariant every patch in patches { is_patch(patch, all, width) }
    invariant are_apart(patches)
    invariant every pixel in 0..start { not left[pixel] }

    if left[start] { patches.push(take_patch(edit left, start, width)) }
  }

  patches
}

// Takes the patch that `start` is in out of the pixels that are left.
fn take_patch(edit left: [Bool], start: Size, width: Size) -> List<Size> {
  require start < left.size
  proved require left[start]
  claim is_patch(result, old left, width), result.has(start)
  claim every pixel in 0..left.size { left[pixel] == ((old left)[pixel] and not result.has(pixel)) }

  var patch: List<Size> = [start], done = 0
  left[start] = false
  while done < patch.size {
    decreases left.size - done
    invariant every pixel in 0..left.size {
      left[pixel] == ((old left)[pixel] and not patch.has(pixel))
    }

    invariant every pixel in patch { pixel < left.size and (old left)[pixel] }
    invariant is_joined(patch, width), patch[0] == start
    invariant every at in 0..done { touches_none(patch[at], left, width) }

    proof fits_in(patch, width, left.size)
    pixel = patch[done]
    for row in [pixel - width, Int(pixel), pixel + width] {
      for other in row - 1..row + 2 {
        if not 0 <= other < left.size or not left[other] { continue }
        left[other] = false
        patch.push(other)
      }
    }

    done += 1
  }

  patch
}

spec fn touches_none(pixel: Int, left: [Bool], width: Int) -> Bool {
  every other in 0..left.size { not (touches(pixel, other, width) and left[other]) }
}

// No pixel is listed twice, so a patch is no larger than the image.
proof fn fits_in(patch: [Size], width: Int, size: Int) {
  require is_joined(patch, width), every pixel in patch { pixel < size }
  claim patch.size <= size

  pigeonhole_in_range(patch, pixel => pixel, 0, size)
}
