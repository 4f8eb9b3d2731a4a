# Reviews
## 2027-01-08, at 287ede9
One bug that gives a wrong size, and one small one that gives a needless refusal. Both take a learned
station. None was found in the work area's own rules.

Sizes and places (x, y) are in millimeters. Unless a case says otherwise, the camera is the tickets'
(640 x 480, focal lengths of 576, straight down from 1200 above a wide bench, no noise), things are
centered, and the settings are the defaults. A station is learned from five images at the middle pixel.
The compartments are 640 x 380 by 80, 190 and 410, with 5 of clearance. "The carton" is 300 x 200 x 100,
"the scale" is 450 x 400 x 60, and "the area" is columns 160 to 479 and rows 100 to 379.

### What was tried
All from C, against the release, with a tracer written for this review. No real camera was used.
- 3,000 cartons, drums, rolls, tubs and round sacks of known size, with tilt, noise, fringes and
  shadows. Only the rolls and sacks came out far off (gap 4).
- 1,000 scenes with an area drawn exactly around the parcel and other things outside it, half of them
  learned. An area one pixel smaller always gave `cut_off`. With a learned station, the size and the
  mask were always those of the parcel alone. Without one, nine differed slightly, by 1 mm at most, and
  one was refused (gap 7).
- 1,200 platters of 7 to 100 high, learned from random pixels, with tilt and noise (bug 2).
- 60,000 tiny images with odd lenses, settings and areas, and eight threads on one station. No crash.
- 4096 x 3072 with noise and an area, which took under 1 s to measure, learned or not.
- Scenes for the gaps that README.md and NOTES.md name.

### Bugs
**1. A parcel on the bench, where a fixture was, is measured too low by the scale's height.**
- Input: learn the scale, with a dispenser of 90 x 90 x 100 on the bench at (330, 0). Take the dispenser
  away, and stand a parcel of 200 x 200 x 125 on the bench at (325, 0), against the scale.
- Right answer: a refusal, such as the `off_table` that the same image gets from a station that never
  had the dispenser. README.md says that a fixture may be taken away, and that there's `off_table` if
  the middle of the base is over something lower than the table. NOTES.md and the ticket word that by
  the pixel's learned depth, and the program keeps to their letter. But the driver is sent to a
  compartment that the parcel doesn't fit.
- The program gave 201 x 199 x **65** and the 80 mm compartment, with no refusal. So it did with an area
  around the parcel. With 1 mm of noise, and the parcel at (327, 0), 30 of 30 images gave a height of 69.
- With a low scale the parcel needn't be against it. With one of 450 x 400 x 20, and a dispenser of
  90 x 90 x 50 taken from (400, 0), a parcel of 150 x 100 x 85 there gave 150 x 100 x **65**, and the
  80 mm compartment.

**2. Learning is refused near the edge of a thin platter.** This is minor, as another pixel works.
- Input: learn a platter of 450 x 400 x 7 at pixel (427, 240), which shows its top, 3 from its edge.
- Right answer: a station, since the flat surface joined to that pixel shows 180,000 mm².
- The program gave `no_table`. Columns 405 to 426 were learned. Six of the 1,200 random platters failed
  so, all under 9 high and learned 6 from an edge.

### Known gaps, for the owner to decide
Each was seen, and all but the last give a wrong size with no refusal.
1. **A work area turns some refusals into short measurements.** With `floor_depth` at 1500, take a parcel
   of 1000 x 200 x 100 at (300, 0), which runs out of the image. A shiny band across it, from x = 276 to
   324, reads 1900. With no area it's `cut_off`. With the area it's 474 x 199 x 100, learned or not, since
   the far piece is ignored. That's against rule 5, though you accepted that such a band is the floor.
   Likewise, the carton and a second one at (480, 0), on one card 3 thick, go from `several_parcels` to
   298 x 199 x 103.
2. **A fixture that the parcel stands on, and hides, is measured with it.** That's against rule 8. Learn
   the bench at pixel (50, 50), with a dispenser of 90 x 90 x 50 in the middle, and put the carton on
   that: 299 x 197 x 150. With the scale as the fixture, a parcel of 500 x 450 x 100 on it is 160 high.
   The image is the same as that of a taller parcel, with the fixture taken away.
3. **A spot with no learned depth hides `off_table`,** as NOTES.md says. With glare of 40 x 40 on the
   bench at (345, 0) in place of the dispenser, bug 1's parcel is again 65 high.
4. **A round parcel that's seen at a slant is short by more than the clearance.** A lying roll, 400 long
   and 250 across, was 242 wide at (0, 250), and 223 wide in the middle of a view tipped by 20 degrees.
   Tall, round sacks were short by over 40 in views tipped by up to 25. README.md gives no figure.
5. **A parcel on the bench that touches the one on the scale is measured with it,** from the platter up.
   One of 300 x 200 x 40 on the scale at (75, 0), and one of 100 x 200 x 125 on the bench at (276, 0), gave
   400 x 200 x 65.
6. **What the camera can't read or can't see is left out.** You've accepted most of these.
   - An upright flap, 3 thick and 100 high, on the middle of the carton: the height is 100, and not 200.
   - A black part 300 high on a tray of 25: the height is 25.
   - A black end, 90 long and 20 high, on a parcel of 400 x 200 x 300: the length is 400. So a low part can
     reach well over `max_shadow`, where the parcel hides most of it.
   - A parcel of 500 x 450 x 125 where the learned scale was: the height is 65.
   - Unlearned, a board of 20 over the whole view, with a block on it: the block is measured alone.
7. **Without a learned station, things outside the area can still stop the work.** With the carton in the
   area, an envelope of 230 x 160, and 4 to 8 thick, at (620, 0) gives `cut_off`. So do waiting rows of
   300 x 1100 x 100 at (560, 0) and (-560, 0). In one random scene, four things outside gave `cut_off`
   together, though none did alone.

## 2027-01-08, second review, at ae44c65
One new bug, which gives many needless refusals, and sometimes too small a compartment. The code hasn't
changed since the review above, so its two bugs are still open. The camera, the settings and the names
are as above. A tipped camera is turned about x, is still 1200 above the bench, and is aimed at (0, 0)
from the side of negative y.

### What was tried
All from C++, against the release, with a new tracer. No real camera was used.
- Cameras whose depths come in coarse steps (the bug), that smooth their images (gap 1), that cast a
  projector's shadow (gap 5), or that can't read what's near (gap 3).
- 1,500 cartons, half of them on a learned scale, with wide and off-center lenses, pixels that aren't
  square, rolled cameras, four image sizes and steps of 200 to 1000 micrometers. All were measured, and
  no side was short by over two pixels.
- 600 low platters, with `noise` at 12 to 30, and 21 open cartons with thin walls. None was refused, or
  measured too low by over 2.
- About 250 bags that slope off a learned scale, over shadow, glare or a fixture's old place. All were
  refused.
- Empty slices, the largest clearance, each rounding mode and floating-point traps. No crash or wrong
  answer, and valgrind found no leak or bad access.
- Checkered, random and nearly full images of 4096 x 3072. The slowest took 2.7 s.

### Bugs
**1. A slightly tipped camera, with depths in coarse steps, learns the wrong plane.**
- Input: round each depth to a multiple of 4 mm, as a camera that works by disparity may at this range.
  No reading is off by over 2, so the default `noise` of 6 is about five standard deviations. Tip the
  camera by 2 degrees, learn the bare bench, and stand a parcel of 200 x 100 x 74 at (0, 150).
- Right answer: a height of at least 72, and the 190 mm compartment. The bench is one flat surface, and
  all of it is within half of `noise` of one plane. `measure` gives 199 x 98 x 77 for the same image.
- The program gave 199 x 100 x **68** and the **80 mm compartment,** which doesn't leave the clearance.
  Its pose has the camera looking straight down. Learning from 64 images gave the same.
- More often, a good parcel is refused. On that bare bench, the carton is `obstructed` at (0, -150), and
  `off_table` at (0, 150). Tipped by 1.5 degrees, it's `cut_off` in the middle of the view.
- Over tips of 0.1 to 2.5 degrees, with the carton at y = -100, 0 and 100, 28 of 75 were refused on the
  bench, and 18 on the scale. With 1 mm of noise before the rounding, 33 and 21 were. With `noise` at 9,
  none was.
- Plain whole millimeters do it too, with `noise` at 1.5. Tipped by 1 degree, the carton in the middle of
  the bare bench is `obstructed`, where `measure` gives 299 x 199 x 101.
- Without a station, the 4 mm steps gave a false `cut_off` at 6 of 250 tips, such as 0.7 degrees, even
  for the empty bench. With 1 mm of noise they never did.

### Known gaps, for the owner to decide
Each was seen, and all but the last give a wrong size with no refusal.
1. **A camera that smooths across edges makes boxes up to a third too long and wide.** With each depth
   the mean of three by three, a parcel of 600 x 360 x 300 gave 783 x 471 x 300 and no compartment,
   though it fits the largest. All of 100 random cartons were over 15 too long. With weights of 1, 2, 1,
   47 were, and 80 once `noise` was raised to 12. NOTES.md accepts an even slope, but this is the fringe
   that should be dropped as stray points. README.md's only advice for such cameras is to raise `noise`.
2. **Without a station, an end that droops steeply off the table is left out, though it's in view.** Take
   a table of 1000 x 800, with the floor 750 lower and `floor_depth` at 1500. A bag of 300 x 200 x 20 is
   at (350, 0), and its end reaches 100 past the edge while it falls by 200. That gave 300 x 198 x 20, and
   not a length of 400. NOTES.md counts those readings as none. A learned station gives `unreadable`.
3. **A part that's nearer than the camera can read is taken for glare.** You accepted that for black
   parts, but this needs only a tall parcel. With no readings under 800, one of 500 x 360 x 300, with
   250 x 200 x 250 on top, gave a height of 300 and the 410 mm compartment. It's 550 high, and fits none.
4. **A rod one pixel wide can reach far outside the box.** One 3 thick, that sticks out 200 from the
   carton's top edge, was left out: 298 x 199 x 100. At 250 it's `unreadable`.
5. **A narrow shadow beside a learned scale refuses parcels that are wholly on it.** With the projector
   75 to the side, the scale's shadow is two pixels wide. A parcel of 350 x 200 x 200 is then `unreadable`,
   and so were 28 of 100 centered ones that fit on the platter. README.md warns only of an overhanging
   parcel and a wide shadow.
