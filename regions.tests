// In a picture, # is solid, * is stray, ? is unread, and . is clear. An object has two solid
// pixels.
fn isolate_in(picture: Str) -> List<Size> {
  lines = picture.words().list()
  sights = lines.join("").bytes.map(letter => match letter {
    '#' => Sight.solid
    '*' => :stray
    '?' => :unread
    else => :clear
  })

  objects = regions_in(sights, lines[0].size)
    .filter(region => region.count(pixel => sights[pixel] is :solid) >= 2)
  isolate(objects, lines[0].size, sights.size).sorted()
}

test "a parcel is one region, across corners, gaps and strays" {
  expect isolate_in("...... .#?#.. ....*. ...#.. ......") == [7, 8, 9, 16, 21]
}

test "specks are left out, even on the edge" {
  expect isolate_in("#..... ..##.. ...... ??..#.") == [8, 9]
  expect isolate_in("..... .#*.. .....") fails :no_parcel
}

test "a parcel on any edge is cut off" {
  expect isolate_in(".#.. .#.. ....") fails :cut_off
  expect isolate_in(".... .#.. .#..") fails :cut_off
  expect isolate_in(".... ##.. ....") fails :cut_off
  expect isolate_in(".... ..## ....") fails :cut_off
  expect isolate_in(".... .##. ....") == [5, 6]
}

test "so is one that runs into a margin with no readings" {
  expect isolate_in("??.... ??##.. ??....") fails :cut_off
  expect isolate_in("??.... ??.##. ??....") == [9, 10]
}

test "neither of two parcels is measured, and one that's cut off is reported first" {
  expect isolate_in("....... .##.##. .......") fails :several_parcels
  expect isolate_in("....... .##.##. ....... ..##...") fails :cut_off
}
