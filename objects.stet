// Decides which regions are objects, and isolates the parcel among them. An object is a region that
// shows more than a speck in the work area.

must only panic explicitly

import ./areas { WorkArea }
import ./frames { Frame }
import ./patches { are_apart, touches }
import ./refusals { Refusal }
import ./regions {
  is_region, leaves_area, reaches_edge, regions_in, shows_in_area, touches_fixture,
}
import ./sights { Sight }
import ./tabletops { Tabletop }
import ./tuning { Settings }

pub fn objects_in(
  sights: [Sight],
  frame: Frame,
  top: Tabletop,
  settings: Settings,
) -> List<List<Size>> {
  proved require sights.size == frame.depths.size
  claim never panics
  claim every region in result {
    is_region(region, sights, frame.width)
      and shows_in_area(region, sights, settings.work_area, frame.width)
  }

  claim are_apart(result)
  claim every region in regions_in(sights, frame.width) {
    result.has(region) == is_object(region, sights, frame, top, settings)
  }

  var regions = regions_in(sights, frame.width)
  regions.retain(region => is_object(region, sights, frame, top, settings))
  regions
}

// Whether the region shows `min_area` in the work area. Only what's well above the noise counts. A
// sheet that's just at that level shows in patches, and one of those could be measured as a parcel
// of its own.
fn is_object(
  region: [Size],
  sights: [Sight],
  frame: Frame,
  top: Tabletop,
  settings: Settings,
) -> Bool {
  claim if result {
    shows_in_area(region, sights, settings.work_area, frame.width)
  }

  var area = 0.0
  for pixel in region {
    if settings.work_area is some(work_area) and not work_area.has(pixel, frame.width) { continue }
    if not is_thick(pixel, sights, frame, top, settings) { continue }

    // Noise lifts lone readings all over a wide, thin sheet, and they'd add up.
    has_company = [1, frame.width].all(step => {
      is_thick(pixel - step, sights, frame, top, settings)
        or is_thick(pixel + step, sights, frame, top, settings)
    })

    if not has_company { continue }
    area += frame.area(pixel)
    if area >= settings.min_area { return true }
  }

  false
}

fn is_thick(pixel: Int, sights: [Sight], frame: Frame, top: Tabletop, settings: Settings) -> Bool {
  sights.get(pixel) is some(:solid) and top.height_of(frame.point(pixel)) > settings.sure_height()
}

// Returns the one object that's in view, or says why it can't be measured.
pub fn isolate(
  take objects: List<List<Size>>,
  sights: [Sight],
  width: Size,
  work_area: WorkArea?,
) -> List<Size> fails Refusal {
  require width > 0
  proved require every region in objects { is_region(region, sights, width) }
  spec found = old objects
  claim if found.any(region => reaches_edge(region, width, sights.size)) {
    fails :cut_off
  } else if found.any(region => leaves_area(region, sights, work_area, width)) {
    fails :cut_off
  } else if found.any(region => touches_fixture(region, sights, width)) {
    fails :obstructed
  } else if found.size == 0 {
    fails :no_parcel
  } else if found.size > 1 {
    fails :several_parcels
  } else {
    succeeds and result == found[0]
  }

  if objects.any(region => region.any(pixel => is_on_edge(pixel, width, sights.size))) {
    fail :cut_off
  }

  // Just the part that's inside would be measured short, and the whole may take in another parcel.
  if work_area is some(area) and objects.any(region => sticks_out(region, sights, area, width)) {
    fail :cut_off
  }

  // Most images have no fixture, and that's much quicker to find out.
  if sights.has(:fixture)
      and objects.any(region => region.any(pixel => borders_fixture(pixel, sights, width))) {
    fail :obstructed
  }

  if objects.size > 1 { fail :several_parcels }
  objects.pop() else fail :no_parcel
}

fn is_on_edge(pixel: Size, width: Size, size: Size) -> Bool {
  require width > 0

  pixel < width or pixel + width >= size or pixel % width == 0 or pixel % width == width - 1
}

fn sticks_out(region: [Size], sights: [Sight], area: WorkArea, width: Size) -> Bool {
  require width > 0
  claim result == leaves_area(region, sights, area, width)

  region.any(pixel => sights.get(pixel) is some(:solid) and not area.has(pixel, width))
}

fn borders_fixture(pixel: Size, sights: [Sight], width: Size) -> Bool {
  require width > 0
  claim if sights.get(pixel) is not some(:fixture) {
    result
      == any other in 0..sights.size { touches(pixel, other, width) and sights[other] is :fixture }
  }

  [pixel - width, Int(pixel), pixel + width].any(row => {
    [row - 1, row, row + 1].any(other => sights.get(other) is some(:fixture))
  })
}
