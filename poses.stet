// Says where a box stands, as the camera sees it.

must only panic explicitly

import vectors { Vec3 }
import ./boxes { UprightBox }
import ./calipers { Heading }
import ./tabletops { Tabletop }

// Positions are in millimeters from the camera, with x to the image's right, y down it, and z along
// the camera's axis. The three axes are unit vectors along the edges that leave `corner`.
pub data Pose {
  // A corner of the box that's on the table.
  corner: Vec3<F64>,
  length_axis: Vec3<F64>,
  width_axis: Vec3<F64>,
  height_axis: Vec3<F64>,
}

pub fn pose_of(box: UprightBox, top: Tabletop) -> Pose {
  scale = F64(box.heading.length_squared()).sqrt()
  length_axis = vector_of(box.heading, top).scale(1.0 / scale)
  width_axis = vector_of(box.heading.turned(), top).scale(1.0 / scale)
  corner = length_axis.scale(F64(box.lengthwise.low) / scale / 1000.0)
    + width_axis.scale(F64(box.crosswise.low) / scale / 1000.0)
    - top.up.scale(top.distance)

  Pose { corner, length_axis, width_axis, height_axis: top.up }
}

fn vector_of(heading: Heading, top: Tabletop) -> Vec3<F64> {
  top.x_axis.scale(F64(heading.x)) + top.y_axis.scale(F64(heading.y))
}
