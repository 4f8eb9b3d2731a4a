// Finds any part of a parcel that its box leaves out. The box is around just the solid pixels. The
// rest of the parcel's region is usually its shadow and its fringe, but it may be a part that's
// black, rough, thin or drooping. Then the box would be too small, so the parcel is `unreadable`.

must only panic explicitly

import ./frames { Frame }
import ./fringes { is_fringe }
import ./lockers { Dimensions }
import ./poses { Pose, entry_depth, is_between_walls }
import ./regions { reaches_edge }
import ./sights { Sight }
import ./tabletops { Tabletop }
import ./tuning { Settings }

// A box, and the image that it's checked against.
pub data BoxInView {
  box: Dimensions,
  pose: Pose,
  sights: [Sight],
  frame: Frame,
  top: Tabletop,
  settings: Settings,
} where sights.size == frame.depths.size

// Whether the box leaves out a part of the region that it was fitted to. One black or thin patch is
// enough, but a rough or a drooping part has to show more than a speck.
pub fn BoxInView.omits_part_of(self, region: [Size]) -> Bool {
  proved require not reaches_edge(region, @frame.width, @frame.depths.size)
  claim never panics
  claim if result {
    region.any(pixel => @sights.get(pixel) is some(:unread | :stray | :faint | :sunken))
  }

  var rough_area = 0.0, drooping_area = 0.0
  for pixel in region {
    if @sights[pixel] is :solid { continue }
    if @is_blind_spot(pixel) or @is_flap(pixel) { return true }
    if @is_rough(pixel) {
      rough_area += @frame.area(pixel)
      if rough_area >= @settings.min_area { return true }
    }

    if @is_drooping(pixel) {
      drooping_area += @frame.area(pixel)
      if drooping_area >= @settings.min_area { return true }
    }
  }

  false
}

// Whether the pixel starts an unread patch, as black film gives, that's too far out for a shadow. A
// patch is two pixels square, since single readings drop out everywhere.
fn BoxInView.is_blind_spot(self, pixel: Size) -> Bool {
  proved require @frame.has_block_around(pixel)
  claim never panics
  claim if result { @sights[pixel] is :unread }

  square = @frame.square(pixel)
  square.all(member => @sights.get(member) is some(:unread))
    and square.any(member => @depth_to_box(member) is none)
}

// Whether the pixel is a stray point, as ribs or a mesh give, that's above the box or too far out
// for a shadow. One that touches a solid pixel is a spike on that or its fringe, and doesn't count.
fn BoxInView.is_rough(self, pixel: Size) -> Bool {
  proved require @frame.has_block_around(pixel)
  claim never panics
  claim if result { @sights[pixel] is :stray }

  if @sights[pixel] is not :stray { return false }
  if @frame.block_around(pixel).any(other => @sights.get(other) is some(:solid)) { return false }

  // A fringe hangs behind an edge, so the line of sight meets the box before it gets there.
  entry = @depth_to_box(pixel) else return true
  entry > @frame.depth(pixel) + @settings.noise
}

// The depth at which the pixel's line of sight enters the box, with its walls `max_shadow` farther
// out.
fn BoxInView.depth_to_box(self, pixel: Size) -> F64? {
  entry_depth(@frame.ray(pixel), @pose, @box, @settings.max_shadow)
}

// Whether the pixel is outside the box, in a patch that's too thin to measure, such as a board that
// the parcel is strapped to. The margin of `noise` lets a sloping side run down to the table.
fn BoxInView.is_flap(self, pixel: Size) -> Bool {
  proved require @frame.has_block_around(pixel)
  claim never panics
  claim if result { @sights[pixel] is :faint | :stray }

  @sights[pixel] is :faint | :stray
    and not is_between_walls(@frame.point(pixel), @pose, @box, @settings.noise)
    and @is_thin_patch(@frame.block_around(pixel))
}

// The mean of nine readings has a third of their noise, so the table all but never passes for a
// patch. A high reading among them is a spike or a fringe, and would spoil the mean.
fn BoxInView.is_thin_patch(self, block: [Size; 9]) -> Bool {
  var total = 0.0
  for pixel in block {
    height = @top.height_of(@frame.point(pixel))
    if @frame.depth(pixel) == 0.0 or height > @settings.sure_height() { return false }
    total += height
  }

  total / 9.0 > @settings.faint_height()
}

// Whether the pixel hangs under the table's plane, as a bag's end does off a scale, and is no
// fringe.
fn BoxInView.is_drooping(self, pixel: Size) -> Bool {
  proved require @frame.has_block_around(pixel)
  claim never panics
  claim if result { @sights[pixel] is :sunken }

  if not @hangs(pixel) { return false }
  hanging = @frame.block_around(pixel).filter(other => @hangs(other))
  not is_fringe(pixel, hanging, @frame, @settings.noise)
}

// The foot of an overhanging wall is sunken too, but it's level with the table, and in the box.
fn BoxInView.hangs(self, pixel: Size) -> Bool {
  claim never panics
  claim if result { @sights.get(pixel) is some(:sunken) }

  if @sights.get(pixel) is not some(:sunken) { return false }
  (point, noise) = (@frame.point(pixel), @settings.noise)
  @top.height_of(point) < -noise or not is_between_walls(point, @pose, @box, noise)
}
