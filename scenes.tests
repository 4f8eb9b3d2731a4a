// A pretend camera for the tests. It traces rays, and shares no code with the library.

import math { tau }
import random
import vectors { Vec3, vec3 }
import ./frames { DepthImage, Lens }

pub const columns = 128
pub const rows = 96

// A pixel is about 8 mm wide on a table that's 1 m away.
pub const lens = Lens { focal_x: 120.0, focal_y: 124.0, center_x: 63.0, center_y: 48.5 }

// A convex solid is the points that are behind all of its faces. Solids are placed in millimeters
// from the spot below the camera, with z up from the table.
pub data Face { normal: Vec3<F64>, offset: F64 }
pub data Solid { faces: List<Face> }

pub data Block {
  length: F64,
  width: F64,
  height: F64,
  x: F64 = 0.0,
  y: F64 = 0.0,
  degrees: F64 = 0.0,
}

pub fn Block.solid(self) -> Solid {
  var faces = [Face { normal: vec3(0.0, 0.0, 1.0), offset: @height }].list()
  for side in 0..4 {
    angle = (@degrees + 90.0 * F64(side)).to_radians()
    normal = vec3(angle.cos(), angle.sin(), 0.0)
    half = if side % 2 == 0 { @length / 2.0 } else { @width / 2.0 }
    faces.push(Face { normal, offset: half + normal.x * @x + normal.y * @y })
  }

  Solid { faces }
}

// A round tub that stands below the camera.
pub fn tub(foot_radius: F64, top_radius: F64, height: F64) -> Solid {
  var faces = [Face { normal: vec3(0.0, 0.0, 1.0), offset: height }].list()
  for side in 0..48 {
    angle = tau * F64(side) / 48.0
    normal = vec3(angle.cos(), angle.sin(), (foot_radius - top_radius) / height)
    faces.push(Face { normal, offset: foot_radius })
  }

  Solid { faces }
}

fn Solid.depth_along(self, eye: Vec3<F64>, ray: Vec3<F64>) -> F64 {
  var enters = 0.0, leaves = F64.infinity()
  for face in @faces {
    depth = (face.offset - face.normal.dot(eye)) / face.normal.dot(ray)
    if face.normal.dot(ray) < 0.0 {
      enters = max(enters, depth)
    } else {
      leaves = min(leaves, depth)
    }
  }

  if enters <= leaves { enters } else { F64.infinity() }
}

// Depths in whole millimeters.
pub data Photo { depths: List<u16> }

// Looks down at the solids from 1 m above the table, with the camera tipped by `tilt` degrees.
pub fn photograph(solids: [Solid], tilt: F64 = 0.0) -> Photo {
  (sine, cosine) = (tilt.to_radians().sin(), tilt.to_radians().cos())
  eye = vec3(0.0, 0.0, 1000.0)
  var depths = List<u16>()
  for row in 0..rows {
    for column in 0..columns {
      right = (F64(column) - lens.center_x) / lens.focal_x
      down = (F64(row) - lens.center_y) / lens.focal_y
      ray = vec3(right, sine - down * cosine, -cosine - down * sine)
      var depth = eye.z / -ray.z
      for solid in solids { depth = min(depth, solid.depth_along(eye, ray)) }
      depths.push(u16(depth.round().to_int(1, 65_535) else 0))
    }
  }

  Photo { depths }
}

// A bare table that's `middle` away at the lens's center, and slopes by `across` along the rows and
// `down` along the columns. `reading` is given each pixel's column, row and true depth.
pub fn photograph_table(
  middle: F64,
  across: F64,
  down: F64,
  reading: fn(Int, Int, F64) -> F64,
) -> Photo {
  var depths = List<u16>()
  for row in 0..rows {
    for column in 0..columns {
      rise = across * (F64(column) - lens.center_x) / lens.focal_x
        + down * (F64(row) - lens.center_y) / lens.focal_y
      depths.push(u16(reading(column, row, middle / (1.0 + rise)).to_int(1, 65_535) else 0))
    }
  }

  Photo { depths }
}

// A slope of up to 2.5 degrees either way. Many are so slight that a table spans just two steps.
pub fn slight_slope(edit rng: random.Rng) -> F64 { 0.044 * (2.0 * rng.float() - 1.0).powi(3) }

// A bare table that's slightly tipped in any direction, with its depths in steps of 4 mm.
pub fn photograph_terraces(edit rng: random.Rng) -> Photo {
  (middle, across, down) =
    (998.0 + 4.0 * rng.float(), slight_slope(edit rng), slight_slope(edit rng))
  photograph_table(middle, across, down, (_, _, depth) => 4.0 * (depth / 4.0).round())
}

pub fn Photo.image(self) -> DepthImage {
  DepthImage { width: columns, height: rows, depths: @depths, micrometers_per_step: 1000 }
}

// Sets a rectangle of pixels to one depth.
pub fn Photo.paint(edit self, left: Int, top: Int, width: Int, height: Int, depth: u16) {
  for row in top..top + height { @depths[row * columns + left..][..width].fill(depth) }
}

// Adds up to 2 mm of noise, loses 1 reading in 50, and makes 1 in 200 wild.
pub fn Photo.roughen(edit self, seed: u32) {
  var rng = random.new(seed)
  for edit depth in @depths {
    if depth == 0 { continue }
    depth = match rng.below(200) {
      0 => u16(200 + rng.below(2000))
      1..=4 => 0
      else => u16(Int(depth) + rng.below(5) - 2)
    }
  }
}

// Makes each depth the mean of the three by three around it. Their middle row and their middle
// column count `weight` times.
pub fn Photo.smoothed(self, weight: Int = 1) -> Photo {
  var depths = copy @depths
  weights = [1, weight, 1]
  for row in 1..rows - 1 {
    for column in 1..columns - 1 {
      var total = 0
      for down in 0..3 {
        for across in 0..3 {
          total += weights[down] * weights[across]
            * @depths[(row + down - 1) * columns + column + across - 1]
        }
      }

      count = weights.sum().pow(2)
      depths[row * columns + column] = u16((total + count / 2) / count)
    }
  }

  Photo { depths }
}

// ---- Scenes that several modules are tested on ----

pub const shoebox = Block { length: 340.0, width: 210.0, height: 120.0, x: 40.0, degrees: 25.0 }

// Adds a carton of 300 x 146 x 100, which is over the scale's platter unless it's moved.
pub fn with_carton(take photo: Photo, left: Int = 40, top: Int = 30) -> Photo {
  photo.paint(left, top, 41, 21, 900)
  photo
}

pub fn photograph_carton() -> Photo { with_carton(photograph([])) }

// A scale's platter at 1000 mm, which has 2,000 pixels, above a bench at 1060.
pub fn photograph_scale() -> Photo {
  var photo = Photo { depths: List.filled(columns * rows, 1060) }
  photo.paint(36, 25, 50, 40, 1000)
  photo
}

// The carton is flush with the platter's right edge, so the bench begins at column 86.
pub fn photograph_flush_carton() -> Photo { with_carton(photograph_scale(), 45) }

// A post runs in from the top of the image, and a dispenser stands by itself.
pub fn photograph_fixtures() -> Photo {
  var photo = photograph([])
  photo.paint(60, 0, 8, 20, 700)
  photo.paint(95, 35, 10, 10, 950)
  photo
}
