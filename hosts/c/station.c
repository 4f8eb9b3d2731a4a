// A small measuring station. It puts some cartons under a pretend camera, and says where each goes.
#include <stdio.h>

#include "camera.h"
#include "parcels.h"

enum { CLEARANCE = 5, COMPARTMENT_COUNT = 3 };

static const char *const NAMES[COMPARTMENT_COUNT] = {"small", "medium", "large"};
static const parcels_Dimensions COMPARTMENTS[COMPARTMENT_COUNT] = {
    {.length = 640, .width = 380, .height = 80},
    {.length = 640, .width = 380, .height = 190},
    {.length = 640, .width = 380, .height = 410},
};

static void report(const char *what, Carton carton) {
  Shot shot = take_shot(640, 480, carton, true);
  parcels_Settings settings = parcels_default_settings();
  parcels_DimensionsSlice compartments = {COMPARTMENTS, COMPARTMENT_COUNT};
  parcels_MeasurementOrRefusal answer = parcels_measure(&shot.image, &shot.lens, compartments, CLEARANCE, &settings);
  free_shot(&shot);

  if (answer.kind == parcels_MeasurementOrRefusal_failed) {
    parcels_Str why = parcels_explain(answer.failed);
    printf("%s: not measured, since %.*s\n", what, (int)why.size, why.data);
    return;
  }

  size_t pixels = 0;
  for (size_t pixel = 0; pixel < answer.ok.mask.size; pixel++) pixels += answer.ok.mask.data[pixel];

  parcels_Dimensions box = answer.ok.dimensions;
  parcels_IntOrNone choice = answer.ok.compartment;
  printf("%s: %u x %u x %u mm from %zu pixels, %s compartment\n", what, box.length, box.width, box.height, pixels,
         choice.is_some ? NAMES[choice.value] : "no");
  parcels_drop_Measurement(&answer.ok);  // This frees the mask.
}

int main(void) {
  report("book", (Carton){.length = 240, .width = 170, .height = 35, .x = -120, .degrees = 10});
  report("shoes", (Carton){.length = 340, .width = 210, .height = 120, .y = 90, .degrees = 55});
  report("kettle", (Carton){.length = 260, .width = 240, .height = 300, .x = 80, .y = 100, .degrees = 30});
  report("keyboard", (Carton){.length = 900, .width = 300, .height = 100, .y = 100, .degrees = 5});
  report("misplaced", (Carton){.length = 340, .width = 210, .height = 120, .x = 550});
}
