// What a station may tune for its camera and its table.

// Lengths are in millimeters. Start from `default_settings`, and change what you need.
pub data Settings {
  // How far noise may put a reading from the true surface. Three standard deviations is about
  // right. A parcel has to be thicker than this to be seen.
  noise: F64 = 6.0,
  // Readings at this depth or more are the floor beside the table. Set it if the floor is in view.
  floor_depth: F64 = F64.infinity(),
}

// Settings that suit a camera with up to 2 mm of noise, whose view is filled by the table.
export fn default_settings() -> Settings { Settings {} }
