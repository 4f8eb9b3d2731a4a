// Sorts the pixels by what they show, and tells real surfaces from stray points.

must only panic explicitly

import ./frames { Frame }
import ./regions { touches }
import ./tabletops { Tabletop }
import ./tuning { Settings }

pub type Sight =
  // The table or the floor, so there's no parcel here.
  | clear
  // No reading, or a reflection that seems to be under the table. A parcel could be here.
  | unread
  // Too low to tell from noise, but high enough to be suspect. These hold a parcel together if it's
  // barely thick enough to see, so that a piece of it isn't measured as though it were the whole.
  | faint
  // Above the table, but not part of any surface.
  | stray
  // Part of a surface above the table.
  | solid

// Whether the pixel has a reading that's not the floor's, and is more than `least` above the table.
pub spec fn is_above(
  pixel: Int,
  least: F64,
  frame: Frame,
  top: Tabletop,
  settings: Settings,
) -> Bool {
  0 <= pixel < frame.depths.size
    and frame.depth(pixel) != 0.0
    and not frame.depth(pixel) >= settings.floor_depth
    and top.height_of(frame.point(pixel)) > least
}

// Whether the pixel is above the noise, and so are a neighbor in its row and one in its column.
pub spec fn is_on_surface(pixel: Int, frame: Frame, top: Tabletop, settings: Settings) -> Bool {
  is_above(pixel, settings.noise, frame, top, settings)
    and (is_above(pixel - 1, settings.noise, frame, top, settings)
      or is_above(pixel + 1, settings.noise, frame, top, settings))
    and (is_above(pixel - frame.width, settings.noise, frame, top, settings)
      or is_above(pixel + frame.width, settings.noise, frame, top, settings))
}

spec fn is_beside_clear(pixel: Int, sights: [Sight], width: Int) -> Bool {
  width < pixel < sights.size - width - 1
    and any other in 0..sights.size { touches(pixel, other, width) and sights[other] is :clear }
}

// What each pixel may be judged to be, given its reading.
spec fn are_sound(sights: [Sight], frame: Frame, top: Tabletop, settings: Settings) -> Bool {
  sights.size == frame.depths.size and every pixel in 0..sights.size {
    (sights[pixel] is :clear) == (first_sight(frame, top, settings, pixel) is :clear)
      and (if sights[pixel] is :stray { is_above(pixel, settings.noise, frame, top, settings) })
      and (if sights[pixel] is :solid { is_on_surface(pixel, frame, top, settings) })
  }
}

// A raised pixel is solid if it's in a level square or an even slope of raised pixels. That leaves
// out lone spikes, and the fringe of false points that a camera hangs between an edge and the
// table.
pub fn classify(frame: Frame, top: Tabletop, settings: Settings) -> List<Sight> {
  claim result.size == frame.depths.size

  // The harm: the table, or a lone spike, passes for part of a parcel.
  claim every pixel in 0..result.size {
    if result[pixel] is :solid { is_on_surface(pixel, frame, top, settings) }
  }

  claim every pixel in 0..result.size {
    if result[pixel] is :solid and is_beside_clear(pixel, result, frame.width) {
      is_above(pixel, 1.5 * settings.noise, frame, top, settings)
    }
  }

  // The harm: part of a parcel passes for the table, and so hides that it's cut off.
  claim every pixel in 0..result.size {
    if result[pixel] is :clear {
      frame.depth(pixel) != 0.0 and not is_above(pixel, settings.noise, frame, top, settings)
    }
  }

  width = frame.width
  var sights = List.filled_by(frame.depths.size, pixel => first_sight(frame, top, settings, pixel))

  for start in 0..=sights.size - 2 * width by width {
    invariant are_sound(sights, frame, top, settings)

    for pixel in start..start + width - 1 {
      invariant are_sound(sights, frame, top, settings)

      square = frame.square(pixel)
      if are_raised(sights, square) and frame.is_level_square(pixel, settings.noise) {
        prove every member in square { is_on_surface(member, frame, top, settings) }
        for member in square {
          invariant are_sound(sights, frame, top, settings)

          sights[member] = :solid
        }
      }
    }
  }

  for start in 0..=sights.size - 3 * width by width {
    invariant are_sound(sights, frame, top, settings)

    for pixel in start..start + width - 2 {
      invariant are_sound(sights, frame, top, settings)

      if sights[pixel] is not (:stray | :solid) { continue }
      block = block_at(pixel, width)
      if are_raised(sights, block) and is_even_slope(frame, block, settings.noise) {
        prove every member in block { is_on_surface(member, frame, top, settings) }
        for member in block {
          invariant are_sound(sights, frame, top, settings)

          sights[member] = :solid
        }
      }
    }
  }

  // Noise lifts one of the table's readings in 700 over the limit, and beside a parcel that one can
  // complete a square or a slope. So the parcel's outline has to be well above the noise.
  for pixel in width + 1..sights.size - width - 1 {
    invariant are_sound(sights, frame, top, settings)
    invariant every done in 0..min(pixel, sights.size) {
      if sights[done] is :solid and is_beside_clear(done, sights, width) {
        is_above(done, 1.5 * settings.noise, frame, top, settings)
      }
    }

    if sights[pixel] is not :solid or not borders_clear(sights, pixel, width) { continue }
    if top.height_of(frame.point(pixel)) <= settings.sure_height() { sights[pixel] = :faint }
  }

  sights
}

fn borders_clear(sights: [Sight], pixel: Size, width: Size) -> Bool {
  require width < pixel < sights.size - width - 1

  has_clear_near(sights, pixel - width)
    or has_clear_near(sights, pixel)
    or has_clear_near(sights, pixel + width)
}

fn has_clear_near(sights: [Sight], pixel: Size) -> Bool {
  require 0 < pixel < sights.size - 1

  sights[pixel - 1] is :clear or sights[pixel] is :clear or sights[pixel + 1] is :clear
}

// Whatever is raised counts as stray until a surface is found for it.
fn first_sight(frame: Frame, top: Tabletop, settings: Settings, pixel: Size) -> Sight {
  depth = frame.depth(pixel)
  if depth == 0.0 { return :unread }
  if depth >= settings.floor_depth { return :clear }

  height = top.height_of(frame.point(pixel))
  if height > settings.noise { return :stray }
  if height > settings.faint_height() { return :faint }
  if height < -settings.noise { :unread } else { :clear }
}

fn are_raised(sights: [Sight], pixels: [Size]) -> Bool {
  pixels.all(pixel => sights.get(pixel) is some(:stray | :solid))
}

// The three-by-three block of pixels that has this one at its top left, row by row.
pub fn block_at(pixel: Size, width: Size) -> [Size; 9] {
  require pixel + 2 * width + 2 < 1 << 56

  (middle, bottom) = (pixel + width, pixel + 2 * width)
  [pixel, pixel + 1, pixel + 2, middle, middle + 1, middle + 2, bottom, bottom + 1, bottom + 2]
}

// Whether the block is steep, and each of its rows and columns is nearly straight. This keeps
// the sides of a tub or a sack, which reach farther out than its top does.
fn is_even_slope(frame: Frame, block: [Size; 9], noise: F64) -> Bool {
  // Level squares cover the gentle slopes, and are stricter about spikes.
  across = frame.depth(block[3]) - frame.depth(block[5])
  down = frame.depth(block[1]) - frame.depth(block[7])
  if across.abs() + down.abs() <= 2.0 * noise { return false }

  (3).all_below(line => {
    is_straight(frame, block[3 * line], block[3 * line + 1], block[3 * line + 2], noise)
      and is_straight(frame, block[line], block[line + 3], block[line + 6], noise)
  })
}

fn is_straight(frame: Frame, from: Size, via: Size, to: Size, noise: F64) -> Bool {
  first_step = frame.depth(via) - frame.depth(from)
  second_step = frame.depth(to) - frame.depth(via)
  (second_step - first_step).abs() <= noise + (first_step + second_step).abs() / 4.0
}
