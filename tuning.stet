// What a station may tune for its camera and its table.

import ./areas { WorkArea }

// Lengths are in millimeters. Start from `default_settings`, and change what you need.
pub data Settings {
  // How far noise may put a reading from the true surface. Three standard deviations is about
  // right. Points must be higher than this to be accepted, and a parcel 1.5 times as thick.
  noise: F64 = 6.0,
  // Anything that shows less than this area, in square millimeters, is a speck. It's ignored unless
  // it's joined to the parcel.
  min_area: F64 = 400.0,
  // How far the camera's own shadow may reach beyond a parcel. A wider patch with no readings, or
  // with only stray ones, could be more of the parcel, so it's refused.
  max_shadow: F64 = 30.0,
  // Readings at this depth or more are the floor beside the table, unless they're above the table's
  // plane. Set it if the floor is in view.
  floor_depth: F64 = F64.infinity(),
  // Where to look for the parcel. With none, the whole image is used.
  work_area: WorkArea? = none,
}

// Settings that suit a camera with up to 2 mm of noise, whose view is filled by the table.
export fn default_settings() -> Settings { Settings {} }

// A reading that's higher than this is seldom the table's.
pub fn Settings.faint_height(self) -> F64 { @noise * 2.0 / 3.0 }

// A reading that's higher than this is well above the noise, and all but never the table's.
pub fn Settings.sure_height(self) -> F64 { 1.5 * @noise }

// NaN fails every comparison, so no setting may be one. The work area is judged with the image.
pub spec fn are_good_settings(settings: Settings) -> Bool {
  Settings { noise, min_area, max_shadow, floor_depth, .. } = settings
  0.0 < noise < F64.infinity() and 0.0 <= min_area and 0.0 <= max_shadow and 0.0 < floor_depth
}

pub fn Settings.are_valid(self) -> Bool {
  claim result == are_good_settings(self)

  @noise > 0.0
    and @noise.is_finite()
    and @min_area >= 0.0
    and @max_shadow >= 0.0
    and @floor_depth > 0.0
}
