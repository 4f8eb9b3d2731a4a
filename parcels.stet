// Measures a parcel in an overhead depth image, and picks a locker compartment for it.

must only panic explicitly

import ./areas { is_good_area, is_in_area }
import ./finding { Parcel, find_parcel }
import ./frames { DepthImage, Frame, Lens, is_good_image, is_good_lens }
import ./lockers { Dimensions, choose_compartment, is_best_choice }
import ./patches { touches }
import ./poses { Pose }
import ./refusals { Refusal }
import ./regions { is_off_edge }
import ./rims { find_tabletop }
import ./sights { shows_fixture }
import ./stations { Station }
import ./tuning { Settings, are_good_settings }

pub data Measurement {
  // The upright box around the parcel. Its length is never less than its width.
  dimensions: Dimensions,
  // The position in the list of the smallest compartment that holds the box, if any does.
  compartment: Int?,
  // For each pixel, row by row, whether it was accepted as part of the parcel.
  mask: List<Bool>,
  pose: Pose,
}

// Measures the one parcel in the image, and picks the compartment with the least volume that holds
// it squarely, with `clearance` millimeters on every side.
export fn measure(
  image: DepthImage,
  lens: Lens,
  compartments: [Dimensions],
  clearance: u32,
  settings: Settings,
) -> Measurement fails Refusal {
  // The harm: some image or figure hangs the station, or brings it down.
  claim terminates
  claim never panics

  claim if succeeds { result.dimensions.length >= result.dimensions.width }
  claim if succeeds {
    is_best_choice(result.compartment, result.dimensions, compartments, clearance)
  }

  // The harm: a measurement of something that reaches the image's edge.
  claim if succeeds {
    result.mask.size == image.depths.size and every pixel in 0..result.mask.size {
      if result.mask[pixel] { is_off_edge(pixel, image.width, image.depths.size) }
    }
  }

  // The harm: a measurement of something outside the work area.
  claim if succeeds {
    every pixel in 0..result.mask.size {
      if result.mask[pixel] { is_in_area(pixel, settings.work_area, image.width) }
    }
  }

  // A figure is blamed just when it's wrong.
  claim if not are_good_settings(settings) {
    fails :bad_settings
  } else if not is_good_image(image) {
    fails :bad_image
  } else if not is_good_area(settings.work_area, image) {
    fails :bad_settings
  } else if not is_good_lens(lens, image) {
    fails :bad_lens
  } else {
    never fails :bad_settings | :bad_image | :bad_lens
  }

  // With good figures, the caller gets the refusal, or the box, the mask and the pose, that
  // `find_tabletop` and `find_parcel` make their claims about.
  claim if are_good_settings(settings)
      and is_good_image(image)
      and is_good_area(settings.work_area, image)
      and is_good_lens(lens, image) {
    seen = Frame.new(image, lens)
    if find_tabletop(seen, settings) fails why {
      fails why
    } else if find_parcel(seen, find_tabletop(seen, settings), settings) fails why {
      fails why
    } else {
      found = find_parcel(seen, find_tabletop(seen, settings), settings)
      succeeds
        and result.dimensions == found.box.dimensions
        and result.mask == found.mask
        and identical(result.pose, found.pose)
    }
  }

  if not settings.are_valid() { fail :bad_settings }
  if not image.is_valid() { fail :bad_image }
  if settings.work_area is some(area) and not area.fits(image) { fail :bad_settings }
  frame = Frame.new(image, lens)
  top = find_tabletop(frame, settings)
  measurement_of(find_parcel(frame, top, settings), compartments, clearance)
}

// Measures as `measure` does, but against a learned station, with the lens and the settings that it
// was learned with. Heights are from its table's plane.
export fn measure_against(
  station: Station,
  image: DepthImage,
  compartments: [Dimensions],
  clearance: u32,
) -> Measurement fails Refusal {
  claim terminates
  claim never panics

  claim if succeeds { result.dimensions.length >= result.dimensions.width }
  claim if succeeds {
    is_best_choice(result.compartment, result.dimensions, compartments, clearance)
  }

  // The harm: a measurement of a fixture, or of something that touches one or the image's edge.
  claim if succeeds {
    seen = Frame.new(image, station.lens)
    result.mask.size == image.depths.size and every pixel in 0..result.mask.size {
      if result.mask[pixel] {
        is_off_edge(pixel, image.width, image.depths.size) and every other in 0..result.mask.size {
          if other == pixel or touches(pixel, other, image.width) {
            not shows_fixture(other, seen, station.top, station.settings, station.backdrop)
          }
        }
      }
    }
  }

  // The harm: a measurement of something outside the work area.
  claim if succeeds {
    every pixel in 0..result.mask.size {
      if result.mask[pixel] { is_in_area(pixel, station.settings.work_area, image.width) }
    }
  }

  // Once the image and the table are as they were learned, the caller gets the refusal, or the box,
  // the mask and the pose, that `find_parcel` makes its claims about.
  claim if not is_good_image(image) or image.format() != station.format {
    fails :bad_image
  } else {
    seen = Frame.new(image, station.lens)
    if station.has_changed(seen) {
      fails :station_changed
    } else if find_parcel(seen, station.top, station.settings, station.backdrop) fails why {
      fails why
    } else {
      found = find_parcel(seen, station.top, station.settings, station.backdrop)
      succeeds
        and result.dimensions == found.box.dimensions
        and result.mask == found.mask
        and identical(result.pose, found.pose)
    }
  }

  if image.format() != station.format { fail :bad_image }
  frame = Frame.new(image, station.lens)
  if station.has_changed(frame) { fail :station_changed }
  parcel = find_parcel(frame, station.top, station.settings, station.backdrop)
  measurement_of(parcel, compartments, clearance)
}

fn measurement_of(take parcel: Parcel, compartments: [Dimensions], clearance: u32) -> Measurement {
  Parcel { box, mask, pose, .. } = take parcel
  Measurement {
    dimensions: box.dimensions,
    compartment: choose_compartment(box.dimensions, compartments, clearance),
    mask,
    pose,
  }
}
