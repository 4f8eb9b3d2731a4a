import vectors { vec3 }

const box = Dimensions { length: 300, width: 200, height: 100 }

// The box stands on a table 1 m below the camera, with its sides along the image's.
fn placed_at(left: F64, bottom: F64) -> Pose {
  Pose {
    corner: vec3(left, bottom, 1000.0),
    length_axis: vec3(1.0, 0.0, 0.0),
    width_axis: vec3(0.0, -1.0, 0.0),
    height_axis: vec3(0.0, 0.0, -1.0),
  }
}

test "a line of sight that runs along the walls enters the box only if it's between them" {
  down = vec3(0.0, 0.0, 1.0)
  for (left, bottom) in [(30.0, 100.0), (-330.0, 100.0), (-150.0, -30.0), (-150.0, 230.0)] {
    expect entry_depth(down, placed_at(left, bottom), box, 30.0) == 900.0
    expect entry_depth(down, placed_at(left, bottom), box, 29.9) is none
  }
}

test "a slanted line of sight enters the box by a wall, unless it meets the table first" {
  slanted = vec3(0.5, 0.0, 1.0)
  expect entry_depth(slanted, placed_at(505.0, 100.0), box, 30.0) == 950.0
  expect entry_depth(slanted, placed_at(531.0, 100.0), box, 30.0) is none
}
