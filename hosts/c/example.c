#include <stdio.h>

#include "parcels.h"

enum { WIDTH = 640, HEIGHT = 480 };

// Distances in millimeters, row by row. A 0 would mean no reading.
static uint16_t depths[WIDTH * HEIGHT];

int main(void) {
  // The table is 1200 mm from the camera, and the top of a carton is 100 mm nearer.
  for (int row = 0; row < HEIGHT; row++) {
    for (int column = 0; column < WIDTH; column++) {
      bool is_carton = 242 <= column && column <= 398 && 188 <= row && row <= 292;
      depths[row * WIDTH + column] = is_carton ? 1100 : 1200;
    }
  }

  parcels_DepthImage image = {
      .width = WIDTH, .height = HEIGHT, .depths = {depths, WIDTH * HEIGHT}, .micrometers_per_step = 1000};
  parcels_Lens lens = {.focal_x = 576, .focal_y = 576, .center_x = 320, .center_y = 240};
  parcels_Dimensions bank[] = {{640, 380, 80}, {640, 380, 190}, {640, 380, 410}};
  parcels_Settings settings = parcels_default_settings();
  uint32_t clearance = 5;

  parcels_MeasurementOrRefusal answer =
      parcels_measure(&image, &lens, (parcels_DimensionsSlice){bank, 3}, clearance, &settings);
  if (answer.kind == parcels_MeasurementOrRefusal_failed) {
    parcels_Str why = parcels_explain(answer.failed);
    printf("Not measured: %.*s\n", (int)why.size, why.data);
    return 1;
  }

  parcels_Dimensions box = answer.ok.dimensions;
  printf("%u x %u x %u mm\n", box.length, box.width, box.height);
  if (answer.ok.compartment.is_some) printf("Compartment %d\n", (int)answer.ok.compartment.value);
  parcels_drop_Measurement(&answer.ok);  // This frees the mask.
}
