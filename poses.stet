// Says where a box stands, as the camera sees it.

must only panic explicitly

part proofs/placing

import vectors { Vec3 }
import ./boxes { Point, UprightBox, encloses, is_snug }
import ./calipers { Heading, Spot }
import ./frames { is_in_range }
import ./lockers { Dimensions }
import ./tabletops { Tabletop, are_axes, is_located, is_rounded, is_unit }

// Positions are in millimeters from the camera, with x to the image's right, y down it, and z along
// the camera's axis. The three axes are unit vectors along the edges that leave `corner`.
pub data Pose {
  // A corner of the box that's on the table.
  corner: Vec3<F64>,
  length_axis: Vec3<F64>,
  width_axis: Vec3<F64>,
  height_axis: Vec3<F64>,
}

// Whether the point is inside the box that a caller gets from the pose and the dimensions, give or
// take a hundredth of a millimeter.
pub spec fn is_inside(point: Vec3<F64>, pose: Pose, box: Dimensions) -> Bool {
  opaque
  offset = point - pose.corner
  -0.01 <= offset.dot(pose.length_axis) <= F64(box.length) + 0.01
    and -0.01 <= offset.dot(pose.width_axis) <= F64(box.width) + 0.01
    and -0.01 <= offset.dot(pose.height_axis) <= F64(box.height) + 0.01
}

// Whether the axes are each 1 long and at right angles, the height's is the table's own, and the
// corner is on the table.
pub spec fn stands_on(pose: Pose, top: Tabletop) -> Bool {
  opaque
  are_axes(pose.length_axis, pose.width_axis, pose.height_axis, 1e-11)
    and identical(pose.height_axis, top.up)
    and top.height_of(pose.corner).abs() <= 0.01
}

pub fn pose_of(box: UprightBox, top: Tabletop) -> Pose {
  cosine = per_length(box.heading.x, box.heading)
  sine = per_length(box.heading.y, box.heading)
  length_axis = top.x_axis.scale(cosine) + top.y_axis.scale(sine)
  width_axis = top.x_axis.scale(-sine) + top.y_axis.scale(cosine)
  corner = length_axis.scale(per_length(box.lengthwise.low, box.heading) / 1000.0)
    + width_axis.scale(per_length(box.crosswise.low, box.heading) / 1000.0)
    - top.up.scale(top.distance)

  Pose { corner, length_axis, width_axis, height_axis: top.up }
}

fn per_length(value: Int, heading: Heading) -> F64 {
  F64(value) / F64(heading.length_squared()).sqrt()
}

// Whether the point is between the box's walls, once they're moved out by `margin`.
pub fn is_between_walls(point: Vec3<F64>, pose: Pose, box: Dimensions, margin: F64) -> Bool {
  offset = point - pose.corner
  -margin <= offset.dot(pose.length_axis) <= F64(box.length) + margin
    and -margin <= offset.dot(pose.width_axis) <= F64(box.width) + margin
}

// The depth at which a line of sight enters the box, once its walls are moved out by `margin`.
pub fn entry_depth(ray: Vec3<F64>, pose: Pose, box: Dimensions, margin: F64) -> F64? {
  slabs = [
    (pose.length_axis, -margin, F64(box.length) + margin),
    (pose.width_axis, -margin, F64(box.width) + margin),
    (pose.height_axis, 0.0, F64(box.height)),
  ]

  // The depths between which the ray is inside each pair of faces so far.
  var enters = 0.0, leaves = F64.infinity()
  for (axis, low, high) in slabs {
    (start, rate) = (-pose.corner.dot(axis), ray.dot(axis))
    if rate == 0.0 {
      if low <= start <= high { continue }
      return none
    }

    (at_low, at_high) = ((low - start) / rate, (high - start) / rate)
    enters = max(enters, min(at_low, at_high))
    leaves = min(leaves, max(at_low, at_high))
  }

  if enters <= leaves { enters } else { none }
}
