// Says what one pixel shows, by its reading and by what was learned there, if a station was.

must only panic explicitly

import ./backdrops { Ground, Learned }
import ./frames { Frame }
import ./tabletops { Tabletop, is_above, is_below }
import ./tuning { Settings }

pub type Sight =
  // The table, the floor or the learned background, so there's no parcel here.
  | clear
  // A learned fixture. It's no object, but it may hide part of one.
  | fixture
  // No reading, or a reflection that seems to be under the table. A parcel could be here.
  | unread
  // Something new beside a learned table, that doesn't rise above it. A parcel could hang down
  // here.
  | sunken
  // Too low to tell from noise, but high enough to be suspect. These hold a parcel together if it's
  // barely thick enough to see, so that a piece of it isn't measured as though it were the whole.
  | faint
  // Above the table, but not part of any surface.
  | stray
  // Part of a surface above the table.
  | solid

// Whether the pixel shows the station itself, and so is in no region.
pub fn Sight.is_backdrop(self) -> Bool { self is :clear | :fixture }

// Where a reading lies, from the highest to the lowest.
type Elevation =
  // More than the noise above the table's plane.
  | raised
  // Within the noise of the plane, but over `faint_height`.
  | barely_raised
  | at_plane
  // More than the noise under the plane.
  | under
  // Under the plane, and at `floor_depth` or more. Depth alone doesn't make it the floor, since a
  // tipped camera sees the table's far end as deep.
  | at_floor

// What a reading shows. The ground is none without a learned station. A reading is unchanged if
// it's within the noise of its learned depth.
table sight_for(elevation: Elevation, ground: Ground?, is_unchanged: Bool) -> Sight {
  // A lower reading is the table, which shows at a fixture's foot once that's taken away.
  :raised or :barely_raised | some(:fixture)               | true => :fixture
  // Whatever else is raised counts as stray until a surface is found for it.
  :raised                   | _                            | _    => :stray
  :barely_raised            | _                            | _    => :faint
  _                         | _                            | true => :clear
  // Nothing can be seen under the table itself, so these are reflections.
  :under or :at_floor       | some(:table) or some(:level) | _    => :unread
  :under                    | none                         | _    => :unread
  :under                    | _                            | _    => :sunken
  // A bag that slopes off the table passes through its plane, and mustn't seem to end there.
  :at_plane                 | some(:lower)                 | _    => :sunken
  :at_plane or :at_floor    | _                            | _    => :clear
}

// Judges each pixel by itself, so none is solid yet.
pub fn sights_of(
  frame: Frame,
  top: Tabletop,
  settings: Settings,
  backdrop: [Learned]?,
) -> List<Sight> {
  proved require if backdrop is some(learned) { learned.size == frame.depths.size }

  // Choosing once, and not for each pixel, saves a tenth of the time to measure.
  size = frame.depths.size
  match backdrop {
    some(learned) =>
      List.filled_by(size, pixel => sight_at(pixel, learned[pixel], frame, top, settings))
    none => List.filled_by(size, pixel => sight_at(pixel, none, frame, top, settings))
  }
}

fn sight_at(
  pixel: Size,
  learned: Learned?,
  frame: Frame,
  top: Tabletop,
  settings: Settings,
) -> Sight {
  require pixel < frame.depths.size

  elevation = elevation_of(pixel, frame, top, settings) else return :unread
  is_unchanged = learned is some(before) and frame.reads_near(pixel, before.depth, settings.noise)
  sight_for(elevation, learned?.ground, is_unchanged)
}

// It's none if the pixel has no reading.
fn elevation_of(pixel: Size, frame: Frame, top: Tabletop, settings: Settings) -> Elevation? {
  depth = frame.depth(pixel)
  if depth == 0.0 { return none }

  height = top.height_of(frame.point(pixel))
  if height > settings.noise { return :raised }
  if height > settings.faint_height() { return :barely_raised }
  if not height < -settings.noise { return :at_plane }
  if depth < settings.floor_depth { :under } else { :at_floor }
}

// Whether the pixel reads within the noise of a fixture's learned depth, and too high for the
// table.
pub spec fn shows_fixture(
  pixel: Int,
  frame: Frame,
  top: Tabletop,
  settings: Settings,
  backdrop: [Learned]?,
) -> Bool {
  backdrop?.get(pixel) is some(learned)
    and learned.ground is :fixture
    and is_above(pixel, settings.noise * 2.0 / 3.0, frame, top)
    and frame.reads_near(pixel, learned.depth, settings.noise)
}

// Whether the pixel reads from under the learned table, and not as it did in learning.
pub spec fn shows_reflection(
  pixel: Int,
  frame: Frame,
  top: Tabletop,
  settings: Settings,
  backdrop: [Learned]?,
) -> Bool {
  backdrop?.get(pixel) is some(learned)
    and learned.ground is :table | :level
    and is_below(pixel, settings.noise, frame, top)
    and not frame.reads_near(pixel, learned.depth, settings.noise)
}
