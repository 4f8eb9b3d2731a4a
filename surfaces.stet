// Sorts the pixels by what they show, and tells real surfaces from stray points.

must only panic explicitly

import ./backdrops { Learned }
import ./frames { Frame }
import ./fringes { is_blur }
import ./patches { touches }
import ./sights { Sight, shows_fixture, shows_reflection, sights_of }
import ./tabletops { Tabletop, is_above, is_below }
import ./tuning { Settings }

// Whether the pixel is above the noise, and so are a neighbor in its row and one in its column.
pub spec fn is_on_surface(pixel: Int, frame: Frame, top: Tabletop, settings: Settings) -> Bool {
  is_above(pixel, settings.noise, frame, top)
    and (is_above(pixel - 1, settings.noise, frame, top)
      or is_above(pixel + 1, settings.noise, frame, top))
    and (is_above(pixel - frame.width, settings.noise, frame, top)
      or is_above(pixel + frame.width, settings.noise, frame, top))
}

// Whether the pixel is at the top left of a level square that's well above the noise.
spec fn starts_flat_top(pixel: Int, frame: Frame, top: Tabletop, settings: Settings) -> Bool {
  width = frame.width
  0 <= pixel < frame.depths.size - width - 1
    and frame.depths.size % width == 0
    and pixel % width < width - 1
    and frame.is_level_square(pixel, settings.noise)
    and every member in frame.square(pixel) {
      is_above(member, settings.noise, frame, top)
        and is_above(member, 1.5 * settings.noise, frame, top)
    }
}

spec fn is_beside_clear(pixel: Int, sights: [Sight], width: Int) -> Bool {
  width < pixel < sights.size - width - 1
    and any other in 0..sights.size { touches(pixel, other, width) and sights[other] is :clear }
}

// Whether each flat top that starts before the pixel `end` is solid, unless a fixture is part of
// it.
spec fn has_tops(
  end: Int,
  sights: [Sight],
  frame: Frame,
  top: Tabletop,
  settings: Settings,
) -> Bool {
  sights.size == frame.depths.size and every pixel in 0..end {
    if starts_flat_top(pixel, frame, top, settings) {
      (every member in frame.square(pixel) { sights[member] is :solid })
        or any member in frame.square(pixel) { sights[member] is :fixture }
    }
  }
}

// Whether just the pixels that are above the noise, and aren't fixtures, are stray or solid, and
// each that's solid is on a surface.
spec fn are_sound(sights: [Sight], frame: Frame, top: Tabletop, settings: Settings) -> Bool {
  sights.size == frame.depths.size and every pixel in 0..sights.size {
    (sights[pixel] is :stray | :solid)
        == (is_above(pixel, settings.noise, frame, top) and sights[pixel] is not :fixture)
      and (sights[pixel] is not :solid or is_on_surface(pixel, frame, top, settings))
  }
}

// A raised pixel is solid if it's in a level square or an even slope of raised pixels, unless
// that's an edge's blur. That leaves out lone spikes, and the fringe of false points that a camera
// hangs between an edge and the table. Without a learned station, there's no backdrop.
pub fn classify(
  frame: Frame,
  top: Tabletop,
  settings: Settings,
  backdrop: [Learned]? = none,
) -> List<Sight> {
  proved require settings.noise > 0.0
  proved require if backdrop is some(learned) { learned.size == frame.depths.size }
  claim never panics
  claim result.size == frame.depths.size

  claim every pixel in 0..result.size {
    (result[pixel] is :fixture) == shows_fixture(pixel, frame, top, settings, backdrop)
  }

  // No flat top is left out.
  claim has_tops(result.size, result, frame, top, settings)

  // The harm: the table, or a lone spike, passes for part of a parcel.
  claim every pixel in 0..result.size {
    if result[pixel] is :solid { is_on_surface(pixel, frame, top, settings) }
  }

  claim every pixel in 0..result.size {
    if result[pixel] is :solid and is_beside_clear(pixel, result, frame.width) {
      is_above(pixel, 1.5 * settings.noise, frame, top)
    }
  }

  // The harm: part of a parcel passes for the table, and so hides that it's cut off.
  claim every pixel in 0..result.size {
    if result[pixel] is :clear {
      frame.depth(pixel) != 0.0
        and not is_above(pixel, settings.noise, frame, top)
        and not is_above(pixel, settings.noise * 2.0 / 3.0, frame, top)
    }
  }

  // Under the plane, just the learned background and the floor beside the table are clear.
  claim every pixel in 0..result.size {
    if is_below(pixel, settings.noise, frame, top) {
      (result[pixel] is :clear)
        == ((backdrop?.get(pixel) is some(learned)
            and frame.reads_near(pixel, learned.depth, settings.noise))
          or not (frame.depth(pixel) < settings.floor_depth
            or shows_reflection(pixel, frame, top, settings, backdrop)))
    }
  }

  var sights = sights_of(frame, top, settings, backdrop)
  mark_level_squares(edit sights, frame, top, settings)
  mark_even_slopes(edit sights, frame, top, settings)
  doubt_low_outline(edit sights, frame, top, settings)
  sights
}

fn mark_level_squares(edit sights: [Sight], frame: Frame, top: Tabletop, settings: Settings) {
  require sights.size == frame.depths.size
  proved require are_sound(sights, frame, top, settings)
  claim are_sound(sights, frame, top, settings), has_tops(sights.size, sights, frame, top, settings)
  claim only_firms_up(old sights, sights)

  width = frame.width
  spec var done = 0
  for start in 0..=sights.size - 2 * width by width {
    invariant done == start and start % width == 0, only_firms_up(old sights, sights)
    invariant are_sound(sights, frame, top, settings), has_tops(start, sights, frame, top, settings)

    for pixel in start..start + width - 1 {
      invariant are_sound(sights, frame, top, settings),
        has_tops(pixel, sights, frame, top, settings)

      square = frame.square(pixel)
      prove if starts_flat_top(pixel, frame, top, settings) {
        every member in square { sights[member] is :stray | :solid | :fixture }
      }

      if are_raised(sights, square) and frame.is_level_square(pixel, settings.noise) {
        mark_solid(edit sights, square)
      }
    }

    spec done += width
  }

  proof row_ends(done, width, sights.size)
}

proof fn row_ends(start: Int, width: Int, size: Int) {
  require width > 0, start >= 0, size >= 0, start % width == 0
  claim (start + width - 1) % width == width - 1, (start + width) % width == 0
  claim if size % width == 0 and start > size - 2 * width { start >= size - width }
}

fn mark_even_slopes(edit sights: [Sight], frame: Frame, top: Tabletop, settings: Settings) {
  require sights.size == frame.depths.size
  proved require are_sound(sights, frame, top, settings)
  claim are_sound(sights, frame, top, settings), only_firms_up(old sights, sights)

  width = frame.width
  for start in 0..=sights.size - 3 * width by width {
    invariant are_sound(sights, frame, top, settings), only_firms_up(old sights, sights)

    for pixel in start..start + width - 2 {
      if sights[pixel] is not (:stray | :solid) { continue }
      block = frame.block_around(pixel + width + 1)
      if are_raised(sights, block)
          and is_even_slope(frame, block, settings.noise)
          and not is_blur(block, frame, top) {
        prove every member in block { is_on_surface(member, frame, top, settings) }
        mark_solid(edit sights, block)
      }
    }
  }
}

// Whether nothing has changed, except that stray pixels may have become solid.
spec fn only_firms_up(before: [Sight], after: [Sight]) -> Bool {
  before.size == after.size and every pixel in 0..before.size {
    after[pixel] == before[pixel] or (before[pixel] is :stray and after[pixel] is :solid)
  }
}

inline fn mark_solid(edit sights: [Sight], pixels: [Size]) {
  proved require every pixel in pixels { pixel < sights.size }
  claim every pixel in 0..sights.size {
    sights[pixel] == if pixels.has(pixel) { :solid } else { (old sights)[pixel] }
  }

  for pixel in pixels { sights[pixel] = :solid }
}

// Noise lifts one of the table's readings in 700 over the limit, and beside a parcel that one can
// complete a square or a slope. So the parcel's outline has to be well above the noise.
fn doubt_low_outline(edit sights: [Sight], frame: Frame, top: Tabletop, settings: Settings) {
  require sights.size == frame.depths.size
  claim every pixel in 0..sights.size {
    sights[pixel]
      == if is_doubtful(pixel, old sights, frame, top, settings) {
        :faint
      } else {
        (old sights)[pixel]
      }
  }

  width = frame.width
  for pixel in width + 1..sights.size - width - 1 {
    if sights[pixel] is not :solid or not borders_clear(sights, pixel, width) { continue }
    if not top.height_of(frame.point(pixel)) > settings.sure_height() { sights[pixel] = :faint }
  }
}

spec fn is_doubtful(
  pixel: Int,
  sights: [Sight],
  frame: Frame,
  top: Tabletop,
  settings: Settings,
) -> Bool {
  is_beside_clear(pixel, sights, frame.width)
    and sights[pixel] is :solid
    and not top.height_of(frame.point(pixel)) > 1.5 * settings.noise
}

fn borders_clear(sights: [Sight], pixel: Size, width: Size) -> Bool {
  require width < pixel < sights.size - width - 1
  claim if sights[pixel] is not :clear { result == is_beside_clear(pixel, sights, width) }

  has_clear_near(sights, pixel - width)
    or has_clear_near(sights, pixel)
    or has_clear_near(sights, pixel + width)
}

fn has_clear_near(sights: [Sight], pixel: Size) -> Bool {
  require 0 < pixel < sights.size - 1

  sights[pixel - 1] is :clear or sights[pixel] is :clear or sights[pixel + 1] is :clear
}

fn are_raised(sights: [Sight], pixels: [Size]) -> Bool {
  pixels.all(pixel => sights.get(pixel) is some(:stray | :solid))
}

// Whether the block is steep, and each of its rows and columns is nearly straight. This keeps
// the sides of a tub or a sack, which reach farther out than its top does.
fn is_even_slope(frame: Frame, block: [Size; 9], noise: F64) -> Bool {
  proved require every pixel in block { pixel < frame.depths.size }
  claim never panics

  // Level squares cover the gentle slopes, and are stricter about spikes.
  across = frame.depth(block[3]) - frame.depth(block[5])
  down = frame.depth(block[1]) - frame.depth(block[7])
  if across.abs() + down.abs() <= 2.0 * noise { return false }

  (3).all_below(line => {
    is_straight(frame, block[3 * line], block[3 * line + 1], block[3 * line + 2], noise)
      and is_straight(frame, block[line], block[line + 3], block[line + 6], noise)
  })
}

fn is_straight(frame: Frame, from: Size, via: Size, to: Size, noise: F64) -> Bool {
  first_step = frame.depth(via) - frame.depth(from)
  second_step = frame.depth(to) - frame.depth(via)
  (second_step - first_step).abs() <= noise + (first_step + second_step).abs() / 4.0
}
