// Measures a parcel in an overhead depth image, and picks a locker compartment for it.

must only panic explicitly

import ./areas { is_good_area, is_in_area }
import ./backdrops { Learned }
import ./boxes { Point, UprightBox, encloses, fit_box, is_smallest, is_snug }
import ./footings { is_middle_over_lower_ground, is_off_table }
import ./frames { DepthImage, Frame, Lens, is_good_image, is_good_lens }
import ./lockers { Dimensions, choose_compartment, is_best_choice }
import ./omissions { BoxInView }
import ./patches { are_apart, touches }
import ./poses { Pose, is_inside, pose_of, stands_on }
import ./refusals { Refusal }
import ./regions {
  is_island, is_off_edge, is_region, isolate, leaves_area, reaches_edge, regions_in, shows_in_area,
  touches_fixture,
}
import ./rims { find_tabletop }
import ./sights { Sight, shows_fixture, shows_reflection }
import ./stations { Station }
import ./surfaces { classify, is_on_surface }
import ./tabletops { Tabletop, is_above }
import ./tuning { Settings, are_good_settings }

pub data Measurement {
  // The upright box around the parcel. Its length is never less than its width.
  dimensions: Dimensions,
  // The position in the list of the smallest compartment that holds the box, if any does.
  compartment: Int?,
  // For each pixel, row by row, whether it was accepted as part of the parcel.
  mask: List<Bool>,
  pose: Pose,
}

// Measures the one parcel in the image, and picks the compartment with the least volume that holds
// it squarely, with `clearance` millimeters on every side.
export fn measure(
  image: DepthImage,
  lens: Lens,
  compartments: [Dimensions],
  clearance: u32,
  settings: Settings,
) -> Measurement fails Refusal {
  // The harm: some image or figure hangs the station, or brings it down.
  claim terminates
  claim never panics

  claim if succeeds { result.dimensions.length >= result.dimensions.width }
  claim if succeeds {
    is_best_choice(result.compartment, result.dimensions, compartments, clearance)
  }

  // The harm: a measurement of something that reaches the image's edge.
  claim if succeeds {
    result.mask.size == image.depths.size and every pixel in 0..result.mask.size {
      if result.mask[pixel] { is_off_edge(pixel, image.width, image.depths.size) }
    }
  }

  // The harm: a measurement of something outside the work area.
  claim if succeeds {
    every pixel in 0..result.mask.size {
      if result.mask[pixel] { is_in_area(pixel, settings.work_area, image.width) }
    }
  }

  // A figure is blamed just when it's wrong.
  claim if not are_good_settings(settings) {
    fails :bad_settings
  } else if not is_good_image(image) {
    fails :bad_image
  } else if not is_good_area(settings.work_area, image) {
    fails :bad_settings
  } else if not is_good_lens(lens, image) {
    fails :bad_lens
  } else {
    never fails :bad_settings | :bad_image | :bad_lens
  }

  // With good figures, the caller gets the refusal, or the box, the mask and the pose, that
  // `find_tabletop` and `find_parcel` make their claims about.
  claim if are_good_settings(settings)
      and is_good_image(image)
      and is_good_area(settings.work_area, image)
      and is_good_lens(lens, image) {
    seen = Frame.new(image, lens)
    if find_tabletop(seen, settings) fails why {
      fails why
    } else if find_parcel(seen, find_tabletop(seen, settings), settings) fails why {
      fails why
    } else {
      found = find_parcel(seen, find_tabletop(seen, settings), settings)
      succeeds
        and result.dimensions == found.box.dimensions
        and result.mask == found.mask
        and identical(result.pose, found.pose)
    }
  }

  if not settings.are_valid() { fail :bad_settings }
  if not image.is_valid() { fail :bad_image }
  if settings.work_area is some(area) and not area.fits(image) { fail :bad_settings }
  frame = Frame.new(image, lens)
  top = find_tabletop(frame, settings)
  measurement_of(find_parcel(frame, top, settings), compartments, clearance)
}

// Measures as `measure` does, but against a learned station, with the lens and the settings that it
// was learned with. Heights are from its table's plane.
export fn measure_against(
  station: Station,
  image: DepthImage,
  compartments: [Dimensions],
  clearance: u32,
) -> Measurement fails Refusal {
  claim terminates
  claim never panics

  claim if succeeds { result.dimensions.length >= result.dimensions.width }
  claim if succeeds {
    is_best_choice(result.compartment, result.dimensions, compartments, clearance)
  }

  // The harm: a measurement of a fixture, or of something that touches one or the image's edge.
  claim if succeeds {
    seen = Frame.new(image, station.lens)
    result.mask.size == image.depths.size and every pixel in 0..result.mask.size {
      if result.mask[pixel] {
        is_off_edge(pixel, image.width, image.depths.size) and every other in 0..result.mask.size {
          if other == pixel or touches(pixel, other, image.width) {
            not shows_fixture(other, seen, station.top, station.settings, station.backdrop)
          }
        }
      }
    }
  }

  // The harm: a measurement of something outside the work area.
  claim if succeeds {
    every pixel in 0..result.mask.size {
      if result.mask[pixel] { is_in_area(pixel, station.settings.work_area, image.width) }
    }
  }

  // Once the image and the table are as they were learned, the caller gets the refusal, or the box,
  // the mask and the pose, that `find_parcel` makes its claims about.
  claim if not is_good_image(image) or image.format() != station.format {
    fails :bad_image
  } else {
    seen = Frame.new(image, station.lens)
    if station.has_changed(seen) {
      fails :station_changed
    } else if find_parcel(seen, station.top, station.settings, station.backdrop) fails why {
      fails why
    } else {
      found = find_parcel(seen, station.top, station.settings, station.backdrop)
      succeeds
        and result.dimensions == found.box.dimensions
        and result.mask == found.mask
        and identical(result.pose, found.pose)
    }
  }

  if image.format() != station.format { fail :bad_image }
  frame = Frame.new(image, station.lens)
  if station.has_changed(frame) { fail :station_changed }
  parcel = find_parcel(frame, station.top, station.settings, station.backdrop)
  measurement_of(parcel, compartments, clearance)
}

fn measurement_of(take parcel: Parcel, compartments: [Dimensions], clearance: u32) -> Measurement {
  Parcel { box, mask, pose, .. } = take parcel
  Measurement {
    dimensions: box.dimensions,
    compartment: choose_compartment(box.dimensions, compartments, clearance),
    mask,
    pose,
  }
}

// The region has the parcel's faint, stray and unread pixels too, and the mask has just its solid
// ones.
data Parcel { region: List<Size>, mask: List<Bool>, box: UprightBox, pose: Pose }

fn find_parcel(
  frame: Frame,
  top: Tabletop,
  settings: Settings,
  backdrop: [Learned]? = none,
) -> Parcel fails Refusal {
  proved require settings.noise > 0.0
  proved require if backdrop is some(learned) { learned.size == frame.depths.size }
  claim never panics
  claim if succeeds {
    result.mask.size == frame.depths.size and every pixel in 0..result.mask.size {
      if result.mask[pixel] { encloses(result.box, top.locate(frame.point(pixel))) }
    }
  }

  // The same holds for the box that a caller places by the pose.
  claim if succeeds {
    stands_on(result.pose, top) and every pixel in 0..result.mask.size {
      if result.mask[pixel] {
        is_inside(frame.point(pixel), result.pose, result.box.dimensions)
      }
    }
  }

  claim if succeeds { result.box.dimensions.length >= result.box.dimensions.width }

  // The box stands on the smallest rectangle around the masked points, and rounding up goes no
  // further than they need.
  claim if succeeds {
    masked = result.region.filter(pixel => result.mask[pixel])
    points = points_at(masked, frame, top)
    is_snug(result.box, points) and is_smallest(result.box, points)
  }

  // The harm: the table or a lone spike is measured.
  claim if succeeds {
    every pixel in 0..result.mask.size {
      if result.mask[pixel] { is_on_surface(pixel, frame, top, settings) }
    }
  }

  // No solid pixel of the parcel is left out, and the table or the floor is seen all around it.
  claim if succeeds {
    seen = classify(frame, top, settings, backdrop)
    is_island(result.region, seen, frame.width) and every pixel in 0..seen.size {
      result.mask[pixel] == (result.region.has(pixel) and seen[pixel] is :solid)
    }
  }

  // The harm: the parcel goes on out of sight, beyond the image's edge or behind a fixture.
  // Whatever could be more of it is in its region, which is off the edge and has no fixture.
  claim if succeeds {
    every pixel in result.region {
      is_off_edge(pixel, frame.width, frame.depths.size)
        and not shows_fixture(pixel, frame, top, settings, backdrop)
        and every other in 0..frame.depths.size {
          if touches(pixel, other, frame.width)
              and (frame.depth(other) == 0.0
                or is_above(other, settings.noise * 2.0 / 3.0, frame, top)) {
            result.region.has(other)
          }
        }
    }
  }

  // The harm: a reflection parts the parcel in two, and one piece is measured.
  claim if succeeds {
    every pixel in result.region {
      every other in 0..frame.depths.size {
        if touches(pixel, other, frame.width)
            and shows_reflection(other, frame, top, settings, backdrop) {
          result.region.has(other)
        }
      }
    }
  }

  // The harm: something outside the work area keeps an empty one from being seen as empty.
  claim if (every pixel in 0..frame.depths.size {
    not (is_in_area(pixel, settings.work_area, frame.width)
      and is_above(pixel, settings.noise, frame, top))
  }) {
    fails :no_parcel
  }

  // Without a learned station, its refusals are never given.
  claim if backdrop is none { never fails :obstructed | :off_table }

  // Each refusal is given just when it's true of the objects in view. One that's solid all over is
  // never unreadable.
  spec judged = classify(frame, top, settings, backdrop)
  spec objects = objects_in(judged, frame, top, settings)
  claim if objects.any(region => reaches_edge(region, frame.width, judged.size)) {
    fails :cut_off
  } else if objects.any(region => leaves_area(region, judged, settings.work_area, frame.width)) {
    fails :cut_off
  } else if objects.any(region => touches_fixture(region, judged, frame.width)) {
    fails :obstructed
  } else if objects.size == 0 {
    fails :no_parcel
  } else if objects.size > 1 {
    fails :several_parcels
  } else if succeeds {
    result.region == objects[0]
      and not (backdrop is some(learned)
        and is_middle_over_lower_ground(
          result.pose, result.box.dimensions, frame, learned, settings.noise,
        ))
  } else {
    (fails :off_table and backdrop is some(learned) and learned.any(spot => spot.ground is :lower))
      or (fails :unreadable and any pixel in objects[0] { judged.get(pixel) is not some(:solid) })
  }

  sights = classify(frame, top, settings, backdrop)
  region =
    isolate(objects_in(sights, frame, top, settings), sights, frame.width, settings.work_area)
  prove every pixel in region { pixel < sights.size }
  accepted = region.filter(pixel => sights[pixel] is :solid)
  (box, pose) = box_around(accepted, frame, top)
  if backdrop is some(learned)
      and is_off_table(accepted, pose, box.dimensions, frame, top, learned, settings.noise) {
    fail :off_table
  }

  in_view = BoxInView { box: box.dimensions, pose, sights, frame, top, settings }
  if in_view.omits_part_of(region) { fail :unreadable }

  mask = mask_of(accepted, sights.size)
  prove region.filter(pixel => mask[pixel]) == accepted
  Parcel { region, mask, box, pose }
}

fn box_around(pixels: [Size], frame: Frame, top: Tabletop) -> (UprightBox, Pose) {
  require pixels.size > 0
  proved require every pixel in pixels { pixel < frame.depths.size }
  proved require every pixel in pixels { top.height_of(frame.point(pixel)) >= 0.0 }
  claim never panics
  claim every pixel in pixels { encloses(result.0, top.locate(frame.point(pixel))) }
  claim every pixel in pixels { is_inside(frame.point(pixel), result.1, result.0.dimensions) }
  claim stands_on(result.1, top)
  claim result.0.dimensions.length >= result.0.dimensions.width
  claim is_snug(result.0, points_at(pixels, frame, top))
  claim is_smallest(result.0, points_at(pixels, frame, top))

  points = points_at(pixels, frame, top)
  prove every point in points { point.height >= 0 }
  box = fit_box(points)
  pose = pose_of(box, top)
  proof poses.pose_stands(box, points, top)
  prove every pixel in pixels { is_inside(frame.point(pixel), pose, box.dimensions) } by {
    poses.pose_holds(box, points, top, frame.point(pixel), top.locate(frame.point(pixel)))
  }

  (box, pose)
}

fn points_at(pixels: [Size], frame: Frame, top: Tabletop) -> List<Point> {
  claim result.size == pixels.size
  claim every at, pixel in pixels { result[at] == top.locate(frame.point(pixel)) }

  pixels.map(pixel => top.locate(frame.point(pixel)))
}

fn objects_in(
  sights: [Sight],
  frame: Frame,
  top: Tabletop,
  settings: Settings,
) -> List<List<Size>> {
  proved require sights.size == frame.depths.size
  claim never panics
  claim every region in result {
    is_region(region, sights, frame.width)
      and shows_in_area(region, sights, settings.work_area, frame.width)
  }

  claim are_apart(result)
  claim every region in regions_in(sights, frame.width) {
    result.has(region) == is_object(region, sights, frame, top, settings)
  }

  var regions = regions_in(sights, frame.width)
  regions.retain(region => is_object(region, sights, frame, top, settings))
  regions
}

// Whether the region shows `min_area` in the work area. Only what's well above the noise counts. A
// sheet that's just at that level shows in patches, and one of those could be measured as a parcel
// of its own.
fn is_object(
  region: [Size],
  sights: [Sight],
  frame: Frame,
  top: Tabletop,
  settings: Settings,
) -> Bool {
  claim if result {
    shows_in_area(region, sights, settings.work_area, frame.width)
  }

  var area = 0.0
  for pixel in region {
    if settings.work_area is some(work_area) and not work_area.has(pixel, frame.width) { continue }
    if not is_thick(pixel, sights, frame, top, settings) { continue }

    // Noise lifts lone readings all over a wide, thin sheet, and they'd add up.
    has_company = [1, frame.width].all(step => {
      is_thick(pixel - step, sights, frame, top, settings)
        or is_thick(pixel + step, sights, frame, top, settings)
    })

    if not has_company { continue }
    area += frame.area(pixel)
    if area >= settings.min_area { return true }
  }

  false
}

fn is_thick(pixel: Int, sights: [Sight], frame: Frame, top: Tabletop, settings: Settings) -> Bool {
  sights.get(pixel) is some(:solid) and top.height_of(frame.point(pixel)) > settings.sure_height()
}

fn mask_of(pixels: [Size], size: Size) -> List<Bool> {
  proved require every pixel in pixels { pixel < size }
  claim result.size == size and every pixel in 0..size { result[pixel] == pixels.has(pixel) }

  var mask = List.filled(size, false)
  for pixel in pixels { mask[pixel] = true }
  mask
}
