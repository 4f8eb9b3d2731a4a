// In a picture, # is solid, * is stray, ? is unread, F is a fixture, and . is clear. An object has
// two solid pixels.
fn isolate_in(picture: Str) -> List<Size> {
  lines = picture.words().list()
  sights = lines.join("").bytes.map(letter => match letter {
    '#' => Sight.solid
    '*' => :stray
    '?' => :unread
    'F' => :fixture
    else => :clear
  })

  objects = regions_in(sights, lines[0].size)
    .filter(region => region.count(pixel => sights[pixel] is :solid) >= 2)
  isolate(objects, sights, lines[0].size, none).sorted()
}

test "a parcel is one region, across corners, gaps and strays" {
  expect isolate_in("...... .#?#.. ....*. ...#.. ......") == [7, 8, 9, 16, 21]
}

test "specks are left out, even on the edge" {
  expect isolate_in("#..... ..##.. ...... ??..#.") == [8, 9]
  expect isolate_in("..... .#*.. .....") fails :no_parcel
}

test "a parcel on any edge is cut off" {
  expect isolate_in(".#.. .#.. ....") fails :cut_off
  expect isolate_in(".... .#.. .#..") fails :cut_off
  expect isolate_in(".... ##.. ....") fails :cut_off
  expect isolate_in(".... ..## ....") fails :cut_off
  expect isolate_in(".... .##. ....") == [5, 6]
}

test "a parcel that runs into a margin with no readings is cut off" {
  expect isolate_in("??.... ??##.. ??....") fails :cut_off
  expect isolate_in("??.... ??.##. ??....") == [9, 10]
}

test "neither of two parcels is measured, and one that's cut off is reported first" {
  expect isolate_in("....... .##.##. .......") fails :several_parcels
  expect isolate_in("....... .##.##. ....... ..##...") fails :cut_off
}

test "a parcel that touches a fixture on any side, or through a gap, is obstructed" {
  for at in [0, 1, 2, 3, 5, 8, 10, 11, 12, 13] {
    picture = ".... .##. ...."
    expect isolate_in("{picture[..at]}F{picture[at + 1..]}") fails :obstructed
  }

  expect isolate_in("...... .##??F ......") fails :obstructed
  expect isolate_in("...... .##.?F ......") == [7, 8]
}

test "obstructed is reported after cut_off, and before several_parcels" {
  expect isolate_in("....... .##F##. .......") fails :obstructed
  expect isolate_in("....... .##.##F .......") fails :obstructed
  expect isolate_in("....... .##F.## .......") fails :cut_off
  expect isolate_in("..... .#FF. .....") fails :no_parcel
}
