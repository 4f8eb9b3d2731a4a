# Reviews
## 2027-01-08, at 287ede9
One bug that gives a wrong size, and one small one that gives a needless refusal. Both take a learned
station. None was found in the work area's own rules.

Sizes and places (x, y) are in millimeters. Unless a case says otherwise, the camera is the tickets'
(640 x 480, focal lengths of 576, straight down from 1200 above a wide bench, no noise), things are
centered, and the settings are the defaults. A station is learned from five images at the middle pixel.
The compartments are 640 x 380 by 80, 190 and 410, with 5 of clearance. "The carton" is 300 x 200 x 100,
"the scale" is 450 x 400 x 60, and "the area" is columns 160 to 479 and rows 100 to 379.

### What was tried
All from C, against the release, with a tracer written for this review. No real camera was used.
- 3,000 cartons, drums, rolls, tubs and round sacks of known size, with tilt, noise, fringes and
  shadows. Only the rolls and sacks came out far off (gap 4).
- 1,000 scenes with an area drawn exactly around the parcel and other things outside it, half of them
  learned. An area one pixel smaller always gave `cut_off`. With a learned station, the size and the
  mask were always those of the parcel alone. Without one, nine differed slightly, by 1 mm at most, and
  one was refused (gap 7).
- 1,200 platters of 7 to 100 high, learned from random pixels, with tilt and noise (bug 2).
- 60,000 tiny images with odd lenses, settings and areas, and eight threads on one station. No crash.
- 4096 x 3072 with noise and an area, which took under 1 s to measure, learned or not.
- Scenes for the gaps that README.md and NOTES.md name.

### Bugs
**1. A parcel on the bench, where a fixture was, is measured too low by the scale's height.**
- Input: learn the scale, with a dispenser of 90 x 90 x 100 on the bench at (330, 0). Take the dispenser
  away, and stand a parcel of 200 x 200 x 125 on the bench at (325, 0), against the scale.
- Right answer: a refusal, such as the `off_table` that the same image gets from a station that never
  had the dispenser. README.md says that a fixture may be taken away, and that there's `off_table` if
  the middle of the base is over something lower than the table. NOTES.md and the ticket word that by
  the pixel's learned depth, and the program keeps to their letter. But the driver is sent to a
  compartment that the parcel doesn't fit.
- The program gave 201 x 199 x **65** and the 80 mm compartment, with no refusal. So it did with an area
  around the parcel. With 1 mm of noise, and the parcel at (327, 0), 30 of 30 images gave a height of 69.
- With a low scale the parcel needn't be against it. With one of 450 x 400 x 20, and a dispenser of
  90 x 90 x 50 taken from (400, 0), a parcel of 150 x 100 x 85 there gave 150 x 100 x **65**, and the
  80 mm compartment.

**2. Learning is refused near the edge of a thin platter.** This is minor, as another pixel works.
- Input: learn a platter of 450 x 400 x 7 at pixel (427, 240), which shows its top, 3 from its edge.
- Right answer: a station, since the flat surface joined to that pixel shows 180,000 mm².
- The program gave `no_table`. Columns 405 to 426 were learned. Six of the 1,200 random platters failed
  so, all under 9 high and learned 6 from an edge.

### Known gaps, for the owner to decide
Each was seen, and all but the last give a wrong size with no refusal.
1. **A work area turns some refusals into short measurements.** With `floor_depth` at 1500, take a parcel
   of 1000 x 200 x 100 at (300, 0), which runs out of the image. A shiny band across it, from x = 276 to
   324, reads 1900. With no area it's `cut_off`. With the area it's 474 x 199 x 100, learned or not, since
   the far piece is ignored. That's against rule 5, though you accepted that such a band is the floor.
   Likewise, the carton and a second one at (480, 0), on one card 3 thick, go from `several_parcels` to
   298 x 199 x 103.
2. **A fixture that the parcel stands on, and hides, is measured with it.** That's against rule 8. Learn
   the bench at pixel (50, 50), with a dispenser of 90 x 90 x 50 in the middle, and put the carton on
   that: 299 x 197 x 150. With the scale as the fixture, a parcel of 500 x 450 x 100 on it is 160 high.
   The image is the same as that of a taller parcel, with the fixture taken away.
3. **A spot with no learned depth hides `off_table`,** as NOTES.md says. With glare of 40 x 40 on the
   bench at (345, 0) in place of the dispenser, bug 1's parcel is again 65 high.
4. **A round parcel that's seen at a slant is short by more than the clearance.** A lying roll, 400 long
   and 250 across, was 242 wide at (0, 250), and 223 wide in the middle of a view tipped by 20 degrees.
   Tall, round sacks were short by over 40 in views tipped by up to 25. README.md gives no figure.
5. **A parcel on the bench that touches the one on the scale is measured with it,** from the platter up.
   One of 300 x 200 x 40 on the scale at (75, 0), and one of 100 x 200 x 125 on the bench at (276, 0), gave
   400 x 200 x 65.
6. **What the camera can't read or can't see is left out.** You've accepted most of these.
   - An upright flap, 3 thick and 100 high, on the middle of the carton: the height is 100, and not 200.
   - A black part 300 high on a tray of 25: the height is 25.
   - A black end, 90 long and 20 high, on a parcel of 400 x 200 x 300: the length is 400. So a low part can
     reach well over `max_shadow`, where the parcel hides most of it.
   - A parcel of 500 x 450 x 125 where the learned scale was: the height is 65.
   - Unlearned, a board of 20 over the whole view, with a block on it: the block is measured alone.
7. **Without a learned station, things outside the area can still stop the work.** With the carton in the
   area, an envelope of 230 x 160, and 4 to 8 thick, at (620, 0) gives `cut_off`. So do waiting rows of
   300 x 1100 x 100 at (560, 0) and (-560, 0). In one random scene, four things outside gave `cut_off`
   together, though none did alone.
