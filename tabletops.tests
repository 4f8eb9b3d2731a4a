import ./rims { find_tabletop }
import ./scenes { lens, photograph }
import ./tuning { Settings }

test "a point is located over the table" {
  photo = photograph([])
  top = find_tabletop(Frame.new(photo.image(), lens), Settings {})
  point = top.locate(vec3(30.0, 40.0, 900.0))
  expect point == Point { spot: Spot { x: 30_000, y: -40_000 }, height: 100_000 }
}
