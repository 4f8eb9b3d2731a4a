// Finds the parcel and its box, once the table's plane is known. The steps are the same with a
// learned station and without one, and most of what README.md calls proved is claimed here.

must only panic explicitly

import ./areas { is_in_area }
import ./backdrops { Learned }
import ./boxes { Point, UprightBox, encloses, fit_box, is_smallest, is_snug }
import ./footings { is_middle_over_lower_ground, is_off_table }
import ./frames { Frame }
import ./objects { isolate, objects_in }
import ./omissions { BoxInView }
import ./patches { touches }
import ./poses { Pose, is_inside, pose_of, stands_on }
import ./refusals { Refusal }
import ./regions { is_island, is_off_edge, leaves_area, reaches_edge, touches_fixture }
import ./sights { shows_fixture, shows_reflection }
import ./surfaces { classify, is_on_surface }
import ./tabletops { Tabletop, is_above }
import ./tuning { Settings }

// The region has the parcel's faint, stray and unread pixels too, and the mask has just its solid
// ones.
pub data Parcel { region: List<Size>, mask: List<Bool>, box: UprightBox, pose: Pose }

// Whether the pixel could be more of a parcel that it touches. It has no reading, is too high for
// the table, or is a reflection.
spec fn could_be_parcel(
  pixel: Int,
  frame: Frame,
  top: Tabletop,
  settings: Settings,
  backdrop: [Learned]?,
) -> Bool {
  0 <= pixel < frame.depths.size
    and (frame.depth(pixel) == 0.0
      or is_above(pixel, settings.noise * 2.0 / 3.0, frame, top)
      or shows_reflection(pixel, frame, top, settings, backdrop))
}

// Without a learned station, there's no backdrop.
pub fn find_parcel(
  frame: Frame,
  top: Tabletop,
  settings: Settings,
  backdrop: [Learned]? = none,
) -> Parcel fails Refusal {
  proved require settings.noise > 0.0
  proved require if backdrop is some(learned) { learned.size == frame.depths.size }
  claim never panics
  spec judged = classify(frame, top, settings, backdrop)

  // ---- The refusals ----

  // Each refusal is given just when it's true of the objects in view. One that's solid all over is
  // never unreadable.
  spec objects = objects_in(judged, frame, top, settings)
  claim if objects.any(region => reaches_edge(region, frame.width, judged.size)) {
    fails :cut_off
  } else if objects.any(region => leaves_area(region, judged, settings.work_area, frame.width)) {
    fails :cut_off
  } else if objects.any(region => touches_fixture(region, judged, frame.width)) {
    fails :obstructed
  } else if objects.size == 0 {
    fails :no_parcel
  } else if objects.size > 1 {
    fails :several_parcels
  } else if succeeds {
    result.region == objects[0]
      and not (backdrop is some(learned)
        and is_middle_over_lower_ground(
          result.pose, result.box.dimensions, frame, learned, settings.noise,
        ))
  } else {
    (fails :off_table and backdrop is some(learned) and learned.any(spot => spot.ground is :lower))
      or (fails :unreadable and any pixel in objects[0] { judged.get(pixel) is not some(:solid) })
  }

  // The harm: something outside the work area keeps an empty one from being seen as empty.
  claim if (every pixel in 0..frame.depths.size {
    not (is_in_area(pixel, settings.work_area, frame.width)
      and is_above(pixel, settings.noise, frame, top))
  }) {
    fails :no_parcel
  }

  // Without a learned station, its refusals are never given.
  claim if backdrop is none { never fails :obstructed | :off_table }

  // ---- The region ----

  // The table or the floor is seen all around it.
  claim if succeeds { is_island(result.region, judged, frame.width) }

  // The harm: one piece of a parcel is measured, and the rest is beyond the image's edge, behind a
  // fixture or across a reflection.
  claim if succeeds {
    every pixel in result.region {
      is_off_edge(pixel, frame.width, frame.depths.size)
        and not shows_fixture(pixel, frame, top, settings, backdrop)
        and every other in 0..frame.depths.size {
          if touches(pixel, other, frame.width)
              and could_be_parcel(other, frame, top, settings, backdrop) {
            result.region.has(other)
          }
        }
    }
  }

  // ---- The mask ----

  // It has just the region's solid pixels.
  claim if succeeds {
    result.mask.size == frame.depths.size and every pixel in 0..judged.size {
      result.mask[pixel] == (result.region.has(pixel) and judged[pixel] is :solid)
    }
  }

  // The harm: the table or a lone spike is measured.
  claim if succeeds {
    every pixel in 0..result.mask.size {
      if result.mask[pixel] { is_on_surface(pixel, frame, top, settings) }
    }
  }

  // ---- The box ----

  // It holds each point of the mask.
  claim if succeeds {
    every pixel in 0..result.mask.size {
      if result.mask[pixel] { encloses(result.box, top.locate(frame.point(pixel))) }
    }
  }

  // The same holds for the box that a caller places by the pose.
  claim if succeeds {
    stands_on(result.pose, top) and every pixel in 0..result.mask.size {
      if result.mask[pixel] {
        is_inside(frame.point(pixel), result.pose, result.box.dimensions)
      }
    }
  }

  claim if succeeds { result.box.dimensions.length >= result.box.dimensions.width }

  // The box stands on the smallest rectangle around the masked points, and rounding up goes no
  // further than they need.
  claim if succeeds {
    masked = result.region.filter(pixel => result.mask[pixel])
    points = points_at(masked, frame, top)
    is_snug(result.box, points) and is_smallest(result.box, points)
  }

  sights = classify(frame, top, settings, backdrop)
  region =
    isolate(objects_in(sights, frame, top, settings), sights, frame.width, settings.work_area)
  prove every pixel in region { pixel < sights.size }
  accepted = region.filter(pixel => sights[pixel] is :solid)
  (box, pose) = box_around(accepted, frame, top)
  if backdrop is some(learned)
      and is_off_table(accepted, pose, box.dimensions, frame, top, learned, settings.noise) {
    fail :off_table
  }

  in_view = BoxInView { box: box.dimensions, pose, sights, frame, top, settings }
  if in_view.omits_part_of(region) { fail :unreadable }

  mask = mask_of(accepted, sights.size)
  prove region.filter(pixel => mask[pixel]) == accepted
  Parcel { region, mask, box, pose }
}

fn box_around(pixels: [Size], frame: Frame, top: Tabletop) -> (UprightBox, Pose) {
  require pixels.size > 0
  proved require every pixel in pixels { pixel < frame.depths.size }
  proved require every pixel in pixels { top.height_of(frame.point(pixel)) >= 0.0 }
  claim never panics
  claim every pixel in pixels { encloses(result.0, top.locate(frame.point(pixel))) }
  claim every pixel in pixels { is_inside(frame.point(pixel), result.1, result.0.dimensions) }
  claim stands_on(result.1, top)
  claim result.0.dimensions.length >= result.0.dimensions.width
  claim is_snug(result.0, points_at(pixels, frame, top))
  claim is_smallest(result.0, points_at(pixels, frame, top))

  points = points_at(pixels, frame, top)
  prove every point in points { point.height >= 0 }
  box = fit_box(points)
  pose = pose_of(box, top)
  proof poses.pose_stands(box, points, top)
  prove every pixel in pixels { is_inside(frame.point(pixel), pose, box.dimensions) } by {
    poses.pose_holds(box, points, top, frame.point(pixel), top.locate(frame.point(pixel)))
  }

  (box, pose)
}

fn points_at(pixels: [Size], frame: Frame, top: Tabletop) -> List<Point> {
  claim result.size == pixels.size
  claim every at, pixel in pixels { result[at] == top.locate(frame.point(pixel)) }

  pixels.map(pixel => top.locate(frame.point(pixel)))
}

fn mask_of(pixels: [Size], size: Size) -> List<Bool> {
  proved require every pixel in pixels { pixel < size }
  claim result.size == size and every pixel in 0..size { result[pixel] == pixels.has(pixel) }

  var mask = List.filled(size, false)
  for pixel in pixels { mask[pixel] = true }
  mask
}
