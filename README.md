# parcels
A library for C programs that measures a parcel in an overhead depth image, and picks the smallest
locker compartment that takes it. It fits the table's plane, isolates what rises above it, drops
stray points, and finds the tightest upright box by rotating calipers.

## Try it
This builds the library and a sample station, which has a pretend camera.
```sh
stet release parcels.stet --lib c -o out
cc -O2 -iquote out hosts/c/station.c hosts/c/camera.c out/parcels_rt.c out/libparcels.a \
  -pthread -lm -o out/station
out/station
```
```text
book: 244 x 172 x 38 mm from 9788 pixels, small compartment
shoes: 343 x 212 x 123 mm from 19445 pixels, medium compartment
kettle: 260 x 242 x 304 mm from 24308 pixels, large compartment
keyboard: 902 x 302 x 103 mm from 71211 pixels, no compartment
misplaced: not measured, since something is cut off by the image's edge
```

## Call it
```c
#include <stdio.h>
#include "parcels.h"

// `depths` has 640 x 480 distances in millimeters, row by row. 0 means no reading.
void on_frame(const uint16_t *depths) {
  parcels_DepthImage image = {
      .width = 640, .height = 480, .depths = {depths, 640 * 480}, .micrometers_per_step = 1000};
  parcels_Lens lens = {.focal_x = 576, .focal_y = 576, .center_x = 320, .center_y = 240};
  parcels_Dimensions bank[] = {{640, 380, 80}, {640, 380, 190}, {640, 380, 410}};
  parcels_Settings settings = parcels_default_settings();
  uint32_t clearance = 5;  // Millimeters, on every side.

  parcels_MeasurementOrRefusal answer =
      parcels_measure(&image, &lens, (parcels_DimensionsSlice){bank, 3}, clearance, &settings);
  if (answer.kind == parcels_MeasurementOrRefusal_failed) {
    parcels_Str why = parcels_explain(answer.failed);
    printf("Not measured: %.*s\n", (int)why.size, why.data);
    return;
  }

  parcels_Dimensions box = answer.ok.dimensions;
  printf("%u x %u x %u mm\n", box.length, box.width, box.height);
  if (answer.ok.compartment.is_some) printf("Compartment %d\n", (int)answer.ok.compartment.value);
  parcels_drop_Measurement(&answer.ok);  // This frees the mask.
}
```
A measurement also has a `mask`, with a `bool` for each pixel, and the box's `pose` in front of the
camera. `parcels_choose_compartment` picks again for known dimensions, as when a locker fills up.
out/parcels.h describes every field and each reason for a refusal. The library keeps no state, so
any thread may call it.

| Setting | Default | What it is |
|-|-|-|
| `noise` | 6 mm | Three standard deviations of the camera's error. A parcel has to be 1.5 times as thick |
| `min_area` | 400 mm² | Anything smaller is a speck |
| `max_shadow` | 30 mm | How far a patch with no readings may reach beyond the box |
| `floor_depth` | none | The depth from which readings are the floor. **Set it if the floor is in view** |

A parcel that fills half of the view took 15 ms at 640 x 480, 60 ms at 1280 x 720, and 0.9 s and
400 MB at 4096 x 3072, on one core.

**The box is around what the camera saw.** A side can be short by a pixel at each end, or by more
where a sloping face is seen at a slant, so allow for that in the clearance. Noise makes a box larger.

## What's proved
- The box's walls and lid enclose the point of every pixel in the mask, taken to the nearest
  micrometer. With the box turned as it is, no side could be a millimeter shorter.
- The compartment holds the box squarely with its clearance, and no other with less volume does.
  There's no compartment only if none holds it.
- No pixel in the mask is on the image's edge, or is joined to the edge by pixels that were judged
  to be raised or unread. No part that's joined to the parcel and judged solid is left out.
- No index or sum is out of range. A few assumptions, such as that every point is within 537 m, are
  checked on every call, and would abort the program if a bug broke one. So would a lack of memory.

## What's only tested
- That the rectangle is turned the best way, against a search of every pair of points.
- Finding the table, turning pixels into points, and judging each pixel as table, stray or solid.
  So the proofs don't say that a parcel is found, or that the mask is the right one.
- The pose, and the refusals for bad figures, several parcels and unreadable parts.

The tests use traced scenes with noise, gaps and wild readings, in Stet and from C (test/hosts.sh).
None uses an image from a real camera.
