// A small measuring station. It puts some cartons under a pretend camera, and says where each goes.
// The first are on a bare table, and the rest on a scale, at a station that it has learned.
#include <stdio.h>

#include "camera.h"
#include "parcels.h"

enum { CLEARANCE = 5, COMPARTMENT_COUNT = 3, EMPTY_SHOTS = 9 };

static const char *const NAMES[COMPARTMENT_COUNT] = {"small", "medium", "large"};
static const parcels_Dimensions COMPARTMENTS[COMPARTMENT_COUNT] = {
    {.length = 640, .width = 380, .height = 80},
    {.length = 640, .width = 380, .height = 190},
    {.length = 640, .width = 380, .height = 410},
};

static const parcels_DimensionsSlice BANK = {COMPARTMENTS, COMPARTMENT_COUNT};

// A scale on a bench, and a post that runs out of the image.
static const Scene EMPTY = {
    .altitude = 1200,
    .count = 2,
    .cartons = {{.length = 450, .width = 400, .height = 60}, {.length = 60, .width = 60, .height = 400, .y = 330}},
};

static void print_answer(const char *what, parcels_MeasurementOrRefusal answer) {
  if (answer.kind == parcels_MeasurementOrRefusal_failed) {
    parcels_Str why = parcels_explain(answer.failed);
    printf("%s: not measured, since %.*s\n", what, (int)why.size, why.data);
    return;
  }

  size_t pixels = 0;
  for (size_t pixel = 0; pixel < answer.ok.mask.size; pixel++) pixels += answer.ok.mask.data[pixel];

  parcels_Dimensions box = answer.ok.dimensions;
  parcels_IntOrNone choice = answer.ok.compartment;
  printf("%s: %u x %u x %u mm from %zu pixels, %s compartment\n", what, box.length, box.width, box.height, pixels,
         choice.is_some ? NAMES[choice.value] : "no");
  parcels_drop_Measurement(&answer.ok);  // This frees the mask.
}

static void report(const char *what, Carton carton) {
  Shot shot = take_shot(640, 480, carton, true);
  parcels_Settings settings = parcels_default_settings();
  print_answer(what, parcels_measure(&shot.image, &shot.lens, BANK, CLEARANCE, &settings));
  free_shot(&shot);
}

static parcels_StationOrRefusal learn(void) {
  Shot shots[EMPTY_SHOTS];
  parcels_DepthImage images[EMPTY_SHOTS];
  for (int i = 0; i < EMPTY_SHOTS; i++) {
    shots[i] = take_scene_shot(640, 480, EMPTY, 2 + i);
    images[i] = shots[i].image;
  }

  // The middle pixel shows the scale's platter.
  parcels_Settings settings = parcels_default_settings();
  parcels_StationOrRefusal learned =
      parcels_learn_station((parcels_DepthImageSlice){images, EMPTY_SHOTS}, &shots[0].lens, &settings, 320, 240);
  for (int i = 0; i < EMPTY_SHOTS; i++) free_shot(&shots[i]);
  return learned;
}

static void report_at(const parcels_Station *station, const char *what, Carton carton) {
  Shot shot = take_scene_shot(640, 480, with_carton(EMPTY, carton), 1);
  print_answer(what, parcels_measure_against(station, &shot.image, BANK, CLEARANCE));
  free_shot(&shot);
}

int main(void) {
  report("book", (Carton){.length = 240, .width = 170, .height = 35, .x = -120, .degrees = 10});
  report("shoes", (Carton){.length = 340, .width = 210, .height = 120, .y = 90, .degrees = 55});
  report("kettle", (Carton){.length = 260, .width = 240, .height = 300, .x = 80, .y = 100, .degrees = 30});
  report("keyboard", (Carton){.length = 900, .width = 300, .height = 100, .y = 100, .degrees = 5});
  report("misplaced", (Carton){.length = 340, .width = 210, .height = 120, .x = 550});

  parcels_StationOrRefusal learned = learn();
  if (learned.kind == parcels_StationOrRefusal_failed) {
    parcels_Str why = parcels_explain(learned.failed);
    printf("The station wasn't learned, since %.*s\n", (int)why.size, why.data);
    return 1;
  }

  const parcels_Station *station = &learned.ok;
  report_at(station, "on the scale", (Carton){.length = 340, .width = 210, .height = 120, .degrees = 20, .base = 60});
  report_at(station, "overhanging", (Carton){.length = 600, .width = 300, .height = 50, .base = 60});
  report_at(station, "at the post", (Carton){.length = 340, .width = 300, .height = 120, .y = 150, .base = 60});
  report_at(station, "on the bench", (Carton){.length = 200, .width = 200, .height = 100, .x = 400});
  parcels_drop_Station(&learned.ok);
}
