import ./lockers { Dimensions }
import ./measuring { carton_size, measured }
import ./scenes { Block, photograph, photograph_carton, shoebox, with_carton }

// In a picture, # is solid, * is stray, ? is unread, F is a fixture, and . is clear. An object has
// two solid pixels.
fn isolate_in(picture: Str) -> List<Size> {
  lines = picture.words().list()
  sights = lines.join("").bytes.map(letter => match letter {
    '#' => Sight.solid
    '*' => :stray
    '?' => :unread
    'F' => :fixture
    else => :clear
  })

  objects = regions_in(sights, lines[0].size)
    .filter(region => region.count(pixel => sights[pixel] is :solid) >= 2)
  isolate(objects, sights, lines[0].size, none).sorted()
}

test "a parcel is one region, across corners, gaps and strays" {
  expect isolate_in("...... .#?#.. ....*. ...#.. ......") == [7, 8, 9, 16, 21]
}

test "specks are left out, even on the edge" {
  expect isolate_in("#..... ..##.. ...... ??..#.") == [8, 9]
  expect isolate_in("..... .#*.. .....") fails :no_parcel
}

test "a parcel on any edge is cut off" {
  expect isolate_in(".#.. .#.. ....") fails :cut_off
  expect isolate_in(".... .#.. .#..") fails :cut_off
  expect isolate_in(".... ##.. ....") fails :cut_off
  expect isolate_in(".... ..## ....") fails :cut_off
  expect isolate_in(".... .##. ....") == [5, 6]
}

test "a parcel that runs into a margin with no readings is cut off" {
  expect isolate_in("??.... ??##.. ??....") fails :cut_off
  expect isolate_in("??.... ??.##. ??....") == [9, 10]
}

test "neither of two parcels is measured, and one that's cut off is reported first" {
  expect isolate_in("....... .##.##. .......") fails :several_parcels
  expect isolate_in("....... .##.##. ....... ..##...") fails :cut_off
}

test "a parcel that touches a fixture on any side, or through a gap, is obstructed" {
  for at in [0, 1, 2, 3, 5, 8, 10, 11, 12, 13] {
    picture = ".... .##. ...."
    expect isolate_in("{picture[..at]}F{picture[at + 1..]}") fails :obstructed
  }

  expect isolate_in("...... .##??F ......") fails :obstructed
  expect isolate_in("...... .##.?F ......") == [7, 8]
}

test "obstructed is reported after cut_off, and before several_parcels" {
  expect isolate_in("....... .##F##. .......") fails :obstructed
  expect isolate_in("....... .##.##F .......") fails :obstructed
  expect isolate_in("....... .##F.## .......") fails :cut_off
  expect isolate_in("..... .#FF. .....") fails :no_parcel
}

// ---- Whole photos ----

test "min_area says what is a speck, to the square millimeter" {
  // At 900 mm a pixel covers 54.4 square millimeters, so these show 217.7 and 46,869.0.
  var photo = photograph_carton()
  photo.paint(10, 10, 2, 2, 900)
  expect measured(photo, Settings { min_area: 217.0 }) fails :several_parcels
  expect measured(photo, Settings { min_area: each(218.0, 46_868.0) }).dimensions.length == 300
  expect measured(photo, Settings { min_area: 46_870.0 }) fails :no_parcel
}

test "an envelope is measured whole if it's well above the noise" {
  var photo = photograph([])
  photo.paint(40, 30, 41, 21, 992)
  expect measured(photo) fails :no_parcel
  photo.paint(40, 30, 41, 21, 990)
  expect measured(photo).dimensions == Dimensions { length: 330, width: 160, height: 10 }
}

test "high readings on a thin sheet make it a parcel only if they stand together" {
  var photo = photograph([])
  photo.paint(40, 30, 41, 21, 992)
  (width, height) = each((1, 1), (3, 1), (1, 3))
  for left in 42..78 by 4 { photo.paint(left, 40, width, height, 990) }
  expect measured(photo) fails :no_parcel

  // Now it's a parcel, and the rest of the sheet is its flap.
  for left in 42..78 by 4 { photo.paint(left, 40, 2, 2, 990) }
  expect measured(photo) fails :unreadable
}

test "how thick a parcel has to be goes by the noise setting" {
  var photo = photograph([])
  photo.paint(40, 30, 41, 21, 996)
  expect measured(photo, Settings { noise: 2.6 }).mask == photo.depths.map(depth => depth == 996)
  expect measured(photo, Settings { noise: 2.7 }) fails :no_parcel
  photo.paint(40, 30, 41, 21, 970)
  expect measured(photo, Settings { noise: 19.9 }).mask == photo.depths.map(depth => depth == 970)
  expect measured(photo, Settings { noise: 20.1 }) fails :no_parcel
}

test "a parcel is measured until it reaches the outermost pixel" {
  var photo = with_carton(photograph([]), 1, 1)
  expect measured(photo).dimensions == carton_size
  photo.paint(0, 10, 1, 1, 900)
  expect measured(photo) fails :cut_off
}

test "an empty table has no parcel, and two parcels are several" {
  var photo = photograph([])
  photo.roughen(1)
  expect measured(photo) fails :no_parcel

  other = Block { length: 80.0, width: 50.0, height: 30.0, x: -350.0 }
  expect measured(photograph([shoebox.solid(), other.solid()])) fails :several_parcels
}
