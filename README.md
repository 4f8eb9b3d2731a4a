# parcels
This library lets a C program measure a parcel in an overhead depth image, and pick the smallest locker
compartment that takes it. A depot uses it so that no driver arrives with a parcel that won't fit.

Your program keeps the camera, and passes in its distances, its lens figures and the compartments' sizes.
The library finds the table, isolates what rises above it, drops stray points, and fits the tightest upright
box. If it can tell that the size might be wrong, it gives a refusal that says why.

This page says how to use the library, and then gives [its limits](#limits),
[what's proved](#whats-proved) and [what's only tested](#whats-only-tested).

## Measure a parcel
This program, which is hosts/c/example.c, makes up an image of a carton and measures it.
```c
#include <stdio.h>

#include "parcels.h"

enum { WIDTH = 640, HEIGHT = 480 };

// Distances in millimeters, row by row. A 0 would mean no reading.
static uint16_t depths[WIDTH * HEIGHT];

int main(void) {
  // The table is 1200 mm from the camera, and the top of a carton is 100 mm nearer.
  for (int row = 0; row < HEIGHT; row++) {
    for (int column = 0; column < WIDTH; column++) {
      bool is_carton = 242 <= column && column <= 398 && 188 <= row && row <= 292;
      depths[row * WIDTH + column] = is_carton ? 1100 : 1200;
    }
  }

  parcels_DepthImage image = {
      .width = WIDTH, .height = HEIGHT, .depths = {depths, WIDTH * HEIGHT}, .micrometers_per_step = 1000};
  parcels_Lens lens = {.focal_x = 576, .focal_y = 576, .center_x = 320, .center_y = 240};
  parcels_Dimensions bank[] = {{640, 380, 80}, {640, 380, 190}, {640, 380, 410}};
  parcels_Settings settings = parcels_default_settings();
  uint32_t clearance = 5;

  parcels_MeasurementOrRefusal answer =
      parcels_measure(&image, &lens, (parcels_DimensionsSlice){bank, 3}, clearance, &settings);
  if (answer.kind == parcels_MeasurementOrRefusal_failed) {
    parcels_Str why = parcels_explain(answer.failed);
    printf("Not measured: %.*s\n", (int)why.size, why.data);
    return 1;
  }

  parcels_Dimensions box = answer.ok.dimensions;
  printf("%u x %u x %u mm\n", box.length, box.width, box.height);
  if (answer.ok.compartment.is_some) printf("Compartment %d\n", (int)answer.ok.compartment.value);
  parcels_drop_Measurement(&answer.ok);  // This frees the mask.
}
```
Run these commands in the project's top folder. The first proves, tests and builds the library, which takes a
few minutes.
```sh
stet release parcels.stet --lib c -o out
cc -O2 -iquote out hosts/c/example.c out/parcels_rt.c out/libparcels.a -pthread -lm -o out/example
out/example
```
```text
298 x 199 x 100 mm
Compartment 1
```
The compartment is a position in your list, counted from 0. It's the one with the least volume that holds
the box, and of equals it's the first. The box may be laid on any side, but not set at a slant. The clearance
is left on every side, so a parcel of 300 mm with 5 mm of clearance needs 310. If a locker fills up,
`parcels_choose_compartment` picks again from the dimensions alone.

A measurement also has a `mask`, with a `bool` for each pixel, and the box's `pose` in front of the camera.
out/parcels.h describes every field. The library keeps no state of its own, so any thread may call it, and the
same image and figures always give the same answer.

### Set up the camera
The lens is taken to be a pinhole, so remove any distortion first, and give distances along the camera's axis.
The table has to face the camera to within 45 degrees. Start from the default settings, and change what you need.

| Setting | Default | What it is |
|-|-|-|
| `noise` | 6 mm | Three standard deviations of the camera's error. A parcel should be over 1.5 times as thick |
| `min_area` | 400 mm² | Anything smaller, that's apart from the parcel, is a speck |
| `max_shadow` | 30 mm | How far a patch with no readings, or only stray ones, may reach beyond the box |
| `floor_depth` | none | The depth from which readings under the table's plane are the floor. **Set it if the floor is in view,** unless the station is learned |
| `work_area` | none | The rectangle of the image in which to look for the parcel. With none, it's the whole image |

### Handle a refusal
`parcels_explain` puts a refusal into words for the operator. An object is anything above the table that's larger
than a speck. Things that touch in the image, directly or through pixels with no reading, are one object.

| Refusal | When it's given |
|-|-|
| `bad_settings`, `bad_image`, `bad_lens` | A figure is impossible |
| `no_table` | No table is found around the image's rim, or over half of the image has no readings |
| `cut_off` | An object, such as a hand, reaches the image's edge, even if a whole parcel is in view too. A patch with no readings that reaches the edge counts as the edge |
| `no_parcel`, `several_parcels` | There isn't just one object |
| `unreadable` | A black, rough or thin part seems to lie outside the box |

## Learn the empty station
If a scale or fixtures are in view, have the library learn the station first. Pass it 5 to 64 images of the
empty station, and one pixel of the surface that parcels will stand on, such as a scale's platter. That surface
is the table, and has to show 10,000 mm². Whatever stands above its plane is a fixture.
```c
// `empty` has 9 images of one size and step. They may be freed once this returns.
parcels_StationOrRefusal learned =
    parcels_learn_station((parcels_DepthImageSlice){empty, 9}, &lens, &settings, 320, 240);
if (learned.kind == parcels_StationOrRefusal_failed) return;  // See parcels_explain(learned.failed).
parcels_Station station = learned.ok;

// For each parcel, on any thread. The answer is read and freed as above.
parcels_MeasurementOrRefusal answer =
    parcels_measure_against(&station, &image, (parcels_DimensionsSlice){bank, 3}, clearance);

parcels_drop_Station(&station);  // Once no thread is using it.
```
The station keeps its lens and settings, and heights are from its table's plane. A parcel may overhang
the table, or hide it all. A fixture may be taken away, and something new that's wholly under the plane
and apart from the parcel, such as a foot, is ignored. The first of these refusals that applies is given.

| Refusal | When it's given |
|-|-|
| `bad_image` | The image is impossible, or its size or step isn't the learned one |
| `station_changed` | Over 2% of the table reads more than `noise` under its plane. Put it back, or learn again |
| `cut_off` | An object reaches the image's edge, or is only partly in the work area |
| `obstructed` | An object touches a fixture in the image, directly or through pixels with no reading |
| `no_parcel`, `several_parcels` | There isn't just one object |
| `off_table` | The middle of the box's base is over lower ground, or over a patch that was hidden in learning and touches some. Or the parcel is over lower ground, and nowhere over the table |
| `unreadable` | A part is black, rough or thin, as above. Or something new under the plane, larger than a speck, is joined to the parcel |

## Mark a work area
With a work area, the next parcels may wait beside it, and the operator's arm may be at the side of the
view. Give its first and last column and row, which count from 0 and are part of it.
```c
parcels_Settings settings = parcels_default_settings();
settings.work_area.is_some = true;
settings.work_area.value =
    (parcels_WorkArea){.first_column = 160, .last_column = 479, .first_row = 100, .last_row = 379};
```
Pass these to `parcels_measure`, or to `parcels_learn_station`, whose station keeps them. The pixel to
learn from needn't be in the area. An area that isn't within the image, or that ends before it begins,
gives `bad_settings`. The mask still has an entry for each pixel of the image, and the pose is the same.

| A thing that's | Is |
|-|-|
| Outside the area, or shows less than `min_area` in it | Ignored, even if it runs out of the image or touches a fixture |
| Wholly in the area, apart from its shadow and its fringe | An object. With none there's `no_parcel`, and with two `several_parcels` |
| Partly in the area | `cut_off`, even if a whole parcel is in it too |

**Leave room for the tallest parcel.** Its top is nearer to the camera, and so covers more of the image
than its base does.

## Run the sample station
hosts/c/station.c does all of the above with a pretend camera. Build the library as before, and then run this.
```sh
cc -O2 -iquote out hosts/c/station.c hosts/c/camera.c out/parcels_rt.c out/libparcels.a \
  -pthread -lm -o out/station
out/station
```
```text
book: 244 x 172 x 38 mm from 9788 pixels, small compartment
shoes: 343 x 212 x 123 mm from 19445 pixels, medium compartment
kettle: 260 x 242 x 304 mm from 24308 pixels, large compartment
keyboard: 902 x 302 x 103 mm from 71211 pixels, no compartment
misplaced: not measured, since something crosses the edge of the image or the work area
on the scale: 342 x 212 x 123 mm from 22042 pixels, medium compartment
overhanging: 605 x 300 x 53 mm from 49003 pixels, small compartment
at the post: not measured, since something touches a fixture, or is partly hidden by one
on the bench: not measured, since the parcel isn't standing on the table
in the work area: 343 x 211 x 123 mm from 21999 pixels, medium compartment
too long for it: not measured, since something crosses the edge of the image or the work area
```
The last six are measured against a learned station. The last two have a work area, with a waiting
parcel and an arm outside it.

## Time and memory
On one core, measuring a parcel that fills half of the view took 15 ms at 640 x 480, 60 ms at 1280 x 720, and
0.9 s and 400 MB at 4096 x 3072.

Learning from 5 images took 30 ms at 640 x 480, and from 64 took 5 s at 4096 x 3072. A station holds
4 bytes for each pixel, and measuring against it is about as fast as measuring without. Learning can take
twice as long with coarse depths, or a thin mat on the table.

## Limits
The figures here are in millimeters, and come from traced scenes with the default settings. Where a size is said
to be wrong, there's no refusal to warn of it.

### Parts that the camera doesn't show
**The box is around what the camera saw.** A side can be short by a pixel at each end, so allow for that in the
clearance. It's shorter still where a sloping or round face is seen at a slant. A lying roll 250 across was given
237 off center, and 227 in a view that was tipped by 20 degrees.

**A part that gives no readings can be left out.**
- One that sticks up within the box's outline is taken for glare, so the box is too low. That goes for a black
  part, and for one that's nearer than the camera can read.
- One that reaches no more than `max_shadow` beyond the box is taken for a shadow. Set that no higher
  than the camera needs, since it can be more than the clearance.
- A shiny part whose reflection reads as deep as `floor_depth` is taken for the floor, unless it's seen
  against a learned table. A band like that parts a parcel in two. That's refused, but **a work area can
  turn the refusal into a short measurement,** since it ignores the piece that's outside.

**A thin part can be left out.**
- An upright flap or a rod that's one pixel wide looks like stray points, and so does a tip that's under a pixel
  wide. A wedge 488 long was given 454, and not `cut_off`, though its tip reached the image's edge.
- A part that's under 4 mm thick, such as a card under a box, may be taken for the table. Then the
  rest is measured without it.
- A part of 4 to 9 mm gives `unreadable`, or is measured with each end short by up to 6 mm and two
  pixels. If it's under three pixels wide, it may be missed altogether. A whole parcel that's so thin
  gives `no_parcel` or `unreadable`, or is measured likewise.
- A side that slopes down to the table loses its foot: about 7 mm at 45 degrees, and 12 mm at 1 in 2.
  One that's as gentle as that may give `unreadable`.

### Noise, coarse depths and smoothing
**Noise makes a box larger.** So do wild readings on the parcel that agree over two by two pixels, or that form
an even slope.

**Set `noise` to at least three standard deviations.** A reading of the table that's well over
`noise` high, beside the parcel, can join the mask. With `noise` at 6 mm and Gaussian errors of 2 mm,
that happened in none of 700 images. With errors of 2.5 mm, it did in up to 3%. Many cameras smooth
their images, so that neighboring pixels err together. Give those about six standard deviations, since
with three, nearly every image is refused as `cut_off`.

**Depths may come in coarse steps,** if no reading errs by over a third of `noise`. So the default allows
steps of 4 mm. A board or a platter that's no thicker than that may be taken for such a step.

**A steep slope that's only about two pixels wide is dropped,** if it lies between a top and what's below.
That's the blur of a camera that smooths across edges, over up to three by three pixels. With such a
camera, a side can be short by two pixels at each end.
- A real wall that's seen nearly edge on can look the same, if it's under four pixels wide. If it leans
  out, **the box is too small.** A tub 354 long at its foot and 300 at its top was given 300.
- Wider slopes are measured, and so is blur that runs on from a wall that's in view. Of 300 smoothed
  cartons, placed up to 150 mm off center, 34 were over 10 mm too large, and 8 over 30. Put parcels right
  below the camera, where 1 of 150 was over 10, or turn its smoothing off.
- The blur around a parcel that's under about 45 mm high isn't steep, so some of it is measured.

### Without a learned station
- A parcel that covers nearly all of the image's rim, or all of a table that has floor around it, is taken for
  the table. Then a thing on top of it is measured alone.
- A board of up to 7 mm that runs over much of the image's edge can tip the table's plane, and be taken
  for the table. Then a thing on it is measured, though the board is cut off. With a learned station
  it's refused from 5 mm.
- An end that droops off the table can be left out.

### With a learned station
**Some changes aren't noticed,** and give a wrong size. Learn again whenever the camera,
the table or a fixture moves.
- A change that the parcel hides. If the scale is taken away, and a carton covers 98% of where its
  platter was seen, the carton is measured too low by the scale's height.
- A box that was level with the platter and touched it. It's learned as part of the table, so a parcel on
  the bench that hides its place is measured too low.
- A table that has risen while what's around it hasn't. It's measured as part of the parcel.
- A fixture that has moved by more than `noise`. It's an object like any other, so it's measured if
  it's alone or touches the parcel. The same goes for a part of one that had no learned depth.
- A part that droops where the parcel hides it, or that shows only as a line one pixel wide along the
  parcel's edge.

**A parcel that stands on something other than the table can get a wrong size.**
- A parcel on the bench that touches the one on the scale is measured with it.
- A parcel that stands on a fixture, and hides it, is too high by the fixture's height.
- If a mat or a platter is no thicker than `noise`, the bench around it counts as level with it. A parcel on
  that bench is then measured from the mat's top. Beside a mat of 5, one that's 100 high was given 95. Beside a
  mat of 8, it's `off_table`.

**Some good parcels are refused.**
- One that stands where a fixture was is `obstructed` if any reading on it, or in its fringe, is within
  `noise` of the fixture's learned depth. If a fixture is gone for good, learn again.
- One on the table is `off_table` if its middle is where a fixture or glare was, and that reached the
  table's edge. So is one on a shelf that's level with the table, if it hides the shelf's edge.
- An overhanging one is `unreadable` or `cut_off` if it meets a wide shadow beside the table, a floor
  that gives no readings, or background that a fixture used to hide. So it may be if the camera's fringe
  is over a pixel wide, or if the floor's readings vary by more than `noise`. For that, set `floor_depth`.
- One that's wholly on the scale can be `unreadable` too, if the scale has even a narrow shadow beside it.
- One on the bench that doesn't rise above the table's plane is `no_parcel`, and not `off_table`.
- A reflection that reads from under the table counts toward `station_changed`.

**Learning may give `no_table` near the edge of a platter that's under 9 mm high.** Give it a pixel that's nearer
to the middle.

### With a work area
**What's outside the area can still cause a refusal.**
- The table is found or learned from the whole image, and `station_changed` goes by all of it. So
  without a learned station, things that cover much of the rim, or a thin sheet on it, can give
  `no_table` or `cut_off`.
- Whatever is joined to the parcel in the image counts, wherever it lies. If the parcel touches a thing
  that's outside, directly or through pixels with no reading, there's `cut_off`, or `obstructed` for a
  fixture. A black, thin, rough or drooping end gives `unreadable`, as it would inside.

## What's proved
These hold for every image and every set of figures, with or without a learned station. They're about
the readings and the mask. That the mask has all of the real parcel, and nothing else, isn't proved, and
the limits above say where it fails.

"The table" is the plane that was fitted or learned. An "object" is a group of touching pixels that was
judged to show more than a speck in the work area, or in the whole image if there's no area. It takes in
the pixels joined to it that have no reading, so its shadow can join it to something else.

The box and the compartment:
- **The box holds every point in the mask.** Placed by its `pose`, it has them inside all six faces, to
  0.01 mm. Its axes are unit vectors at right angles, and it stands upright on the table.
- **It's no larger than it has to be.** No rectangle around those points, at any angle, has less area
  than the one it stands on, with points taken to the nearest micrometer and areas to the square
  micrometer. Each side is then rounded up to a whole millimeter, and the length is at least the width.
- **The compartment** holds the box squarely with its clearance, and no other with less volume does.
  There's no compartment only if none holds it.

The mask:
- **It's clear of the image's edge.** No pixel in it is on the edge, or is joined to the edge by pixels
  that have no reading, or that are over two thirds of `noise` above the table.
- **It's inside the work area.**
- **A reflection from under a learned table doesn't end it,** however deep that reads. Each such pixel
  that touches the object is part of it, as one with no reading is. That's a pixel that was learned within
  `noise` of the plane, and now reads more than `noise` from its learned depth and under the plane.
- **It has nothing low, and no lone spike.** Each of its pixels is more than `noise` above the table, and
  so are a neighbor in its row and one in its column. One that's beside a pixel that was judged to be
  table is over 1.5 times `noise` high.
- **No flat top is left out.** It has each level square of two by two pixels that's joined to the parcel
  and over 1.5 times `noise` high.
- **It's clear of any fixture that's seen where it was learned.** No pixel in it shows a fixture, or is
  joined to one that does, directly or by pixels with no reading. A pixel shows one if it was learned as
  a fixture, reads within `noise` of its learned depth, and is over two thirds of `noise` high. So a
  fixture that has moved can be measured, and one that's hidden under the parcel adds to its height.

Refusals:
- **`bad_settings`, `bad_image` and `bad_lens`** are given, in that order, just when those are wrong.
  A bad work area, and in learning a pixel outside the image, gives `bad_settings` after the images and
  before the lens.
- **The table is checked next.** With a learned station, there's `station_changed` just if over 2% of
  the pixels that were learned as the table read more than `noise` under its plane. Without one, there's
  `no_table` if over half of the pixels have no reading. The image's rim can then give `no_table` or
  `cut_off` too, even from outside the work area, and when it does is only tested.
- **If the table passes,** the answer is the first of these that applies.
  1. `cut_off`, if an object reaches the image's edge, or has an accepted point outside the work area.
  2. `obstructed`, if an object touches a fixture.
  3. `no_parcel` if there's no object, or `several_parcels` if there's more than one.
  4. A measurement, `off_table` or `unreadable`. There's `off_table` only with a learned station, and
     `unreadable` only if the object has a pixel that wasn't accepted.
- **A thing that's wholly outside the work area is no object,** so it's never a second parcel. If the
  table passes, and nothing in the area is more than `noise` above it, there's `no_parcel`.

The rest:
- **A pixel has a learned depth** just if over half of the images have a reading there.
- **Learning and measuring always return,** and never abort the program, except for a lack of memory.
  The checks that remain in the code can't fail. C has to pass slices that are as long as it says.

## What's only tested
The proofs stop at these jobs. So they don't say that a real parcel is measured, and a library that
never found a table would keep them all.
- Turning a reading into a point by the lens and the step, and a point into a height above the table.
- Fitting the table's plane, and the `no_table` and `cut_off` that the image's rim can give. So it's
  only tested that a cut-off parcel isn't taken for the table.
- That a learned depth is the median, and which pixels and plane are learned as the table. So it's only
  tested that no part of a flat table is learned as a fixture or as lower ground.
- Telling an object or a fixture from a speck by `min_area`, and whether two depths are within `noise`.
- That a parcel's answer is the same with a work area around it as it is alone with none, and that an
  area of the whole image changes nothing.
- When there's `off_table`, and when a part under the plane gives `unreadable`. So it isn't proved that
  the parcel stands on the table.
- Telling a surface from stray points: whether a square is level, and whether a slope is even or is blur.
- Whether an unread, rough or thin patch lies far enough outside the box to give `unreadable`.
- That the shorter of two rectangles with the same area is taken.
- The words that `explain` gives, and the default settings.

The tests use traced scenes with noise, gaps, wild readings, coarse steps and smoothing, in Stet and from
C (test/). None uses an image from a real camera.

## Work on the library
A change has to pass `stet prove --thorough`, and then `stet test --thorough --scripts`. NOTES.md has the rules
that it must keep. The tests of a subject are beside its module, in a .tests file of the same name.

| To change | Look in |
|-|-|
| What C calls | parcels.stet, stations.stet, lockers.stet, refusals.stet and tuning.stet |
| The image and the work area | frames.stet and areas.stet |
| How the table is found | rims.stet without a station, and platters.stet with one. They share tabletops.stet, planes.stet and terraces.stet |
| What's learned of each pixel | backdrops.stet |
| The steps from the table to the box | finding.stet, which calls on the next four rows |
| What a pixel shows | sights.stet, surfaces.stet and fringes.stet |
| Which pixels are the parcel | patches.stet, regions.stet and objects.stet |
| The box | calipers.stet, boxes.stet and poses.stet, whose lemmas are in proofs/ |
| `off_table` and `unreadable` | footings.stet and omissions.stet |
| The helpers of the Stet tests | scenes.tests, which is a pretend camera, and measuring.tests |
| The C tests | hosts/c/, where they share camera.h and checks.h. The scripts in test/ run them |
