// Says what one pixel shows, by its reading and by what was learned there, if a station was.

must only panic explicitly

import ./backdrops { Learned }
import ./frames { Frame }
import ./tabletops { Tabletop, is_above, is_below }
import ./tuning { Settings }

pub type Sight =
  // The table, the floor or the learned background, so there's no parcel here.
  | clear
  // A learned fixture. It's no object, but it may hide part of one.
  | fixture
  // No reading, or a reflection that seems to be under the table. A parcel could be here.
  | unread
  // Something new beside a learned table, that doesn't rise above it. A parcel could hang down
  // here.
  | sunken
  // Too low to tell from noise, but high enough to be suspect. These hold a parcel together if it's
  // barely thick enough to see, so that a piece of it isn't measured as though it were the whole.
  | faint
  // Above the table, but not part of any surface.
  | stray
  // Part of a surface above the table.
  | solid

// Whether the pixel shows the station itself, and so is in no region.
pub fn Sight.is_backdrop(self) -> Bool { self is :clear | :fixture }

// Judges each pixel by itself, so none is solid yet.
pub fn sights_of(
  frame: Frame,
  top: Tabletop,
  settings: Settings,
  backdrop: [Learned]?,
) -> List<Sight> {
  proved require if backdrop is some(learned) { learned.size == frame.depths.size }

  // Choosing once, and not for each pixel, saves a tenth of the time to measure.
  size = frame.depths.size
  match backdrop {
    some(learned) =>
      List.filled_by(size, pixel => sight_at(pixel, learned[pixel], frame, top, settings))
    none => List.filled_by(size, pixel => sight_at(pixel, none, frame, top, settings))
  }
}

// The first rule that applies decides. Without a learned station, `learned` is none.
fn sight_at(
  pixel: Size,
  learned: Learned?,
  frame: Frame,
  top: Tabletop,
  settings: Settings,
) -> Sight {
  require pixel < frame.depths.size

  depth = frame.depth(pixel)
  if depth == 0.0 { return :unread }

  height = top.height_of(frame.point(pixel))
  ground = learned?.ground
  is_unchanged = learned is some(before) and frame.reads_near(pixel, before.depth, settings.noise)

  // The table is within the noise of a fixture's foot, and shows there once that's taken away.
  if is_unchanged and ground is some(:fixture) and height > settings.faint_height() {
    return :fixture
  }

  // Whatever else is raised counts as stray until a surface is found for it.
  if height > settings.noise { return :stray }
  if height > settings.faint_height() { return :faint }
  if is_unchanged { return :clear }

  if height < -settings.noise {
    // Depth alone doesn't make it the floor, since a tipped camera sees the table's far end as
    // deep.
    is_floor = not depth < settings.floor_depth
    return match ground {
      // Nothing can be seen under the table itself, not even the floor, so that's a reflection.
      some(:table | :level) => :unread
      some(:lower | :fixture | :speck | :unknown) => if is_floor { :clear } else { :sunken }
      none => if is_floor { :clear } else { :unread }
    }
  }

  // A bag that slopes off the table passes through its plane, and mustn't seem to end there.
  if ground is some(:lower) { :sunken } else { :clear }
}

// Whether the pixel reads within the noise of a fixture's learned depth, and too high for the
// table.
pub spec fn shows_fixture(
  pixel: Int,
  frame: Frame,
  top: Tabletop,
  settings: Settings,
  backdrop: [Learned]?,
) -> Bool {
  backdrop?.get(pixel) is some(learned)
    and learned.ground is :fixture
    and is_above(pixel, settings.noise * 2.0 / 3.0, frame, top)
    and frame.reads_near(pixel, learned.depth, settings.noise)
}

// Whether the pixel reads from under the learned table, and not as it did in learning.
pub spec fn shows_reflection(
  pixel: Int,
  frame: Frame,
  top: Tabletop,
  settings: Settings,
  backdrop: [Learned]?,
) -> Bool {
  backdrop?.get(pixel) is some(learned)
    and learned.ground is :table | :level
    and is_below(pixel, settings.noise, frame, top)
    and not frame.reads_near(pixel, learned.depth, settings.noise)
}
