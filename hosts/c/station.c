// A small measuring station. It puts some cartons under a pretend camera, and says where each goes.
// The first are on a bare table, and the rest on a scale, at a station that it has learned.
// The last are measured in a work area, with other things on the bench.
#include <stdio.h>
#include <stdlib.h>

#include "camera.h"
#include "parcels.h"

enum { CLEARANCE = 5, COMPARTMENT_COUNT = 3, EMPTY_SHOTS = 9 };

static const char *const NAMES[COMPARTMENT_COUNT] = {"small", "medium", "large"};
static const parcels_Dimensions COMPARTMENTS[COMPARTMENT_COUNT] = {
    {.length = 640, .width = 380, .height = 80},
    {.length = 640, .width = 380, .height = 190},
    {.length = 640, .width = 380, .height = 410},
};

static const parcels_DimensionsSlice BANK = {COMPARTMENTS, COMPARTMENT_COUNT};

// A scale on a bench, and a post that runs out of the image.
static const Scene EMPTY = {
    .altitude = 1200,
    .count = 2,
    .cartons = {{.length = 450, .width = 400, .height = 60}, {.length = 60, .width = 60, .height = 400, .y = 330}},
};

static void print_answer(const char *what, parcels_MeasurementOrRefusal answer) {
  if (answer.kind == parcels_MeasurementOrRefusal_failed) {
    parcels_Str why = parcels_explain(answer.failed);
    printf("%s: not measured, since %.*s\n", what, (int)why.size, why.data);
    return;
  }

  size_t pixels = 0;
  for (size_t pixel = 0; pixel < answer.ok.mask.size; pixel++) pixels += answer.ok.mask.data[pixel];

  parcels_Dimensions box = answer.ok.dimensions;
  parcels_IntOrNone choice = answer.ok.compartment;
  printf("%s: %u x %u x %u mm from %zu pixels, %s compartment\n", what, box.length, box.width, box.height, pixels,
         choice.is_some ? NAMES[choice.value] : "no");
  parcels_drop_Measurement(&answer.ok);  // This frees the mask.
}

static void report(const char *what, Carton carton) {
  Shot shot = take_shot(rough(FINE, 1), with_carton(bench(5), carton));
  parcels_Settings settings = parcels_default_settings();
  print_answer(what, parcels_measure(&shot.image, &shot.lens, BANK, CLEARANCE, &settings));
  free_shot(shot);
}

static parcels_Station learn(parcels_Settings settings) {
  Shot shots[EMPTY_SHOTS];
  parcels_DepthImage images[EMPTY_SHOTS];
  for (int i = 0; i < EMPTY_SHOTS; i++) {
    shots[i] = take_shot(rough(FINE, 2 + i), EMPTY);
    images[i] = shots[i].image;
  }

  // The middle pixel shows the scale's platter.
  parcels_StationOrRefusal learned =
      parcels_learn_station((parcels_DepthImageSlice){images, EMPTY_SHOTS}, &shots[0].lens, &settings, 320, 240);
  for (int i = 0; i < EMPTY_SHOTS; i++) free_shot(shots[i]);
  if (learned.kind == parcels_StationOrRefusal_failed) {
    parcels_Str why = parcels_explain(learned.failed);
    printf("The station wasn't learned, since %.*s\n", (int)why.size, why.data);
    exit(1);
  }

  return learned.ok;
}

static void report_at(const parcels_Station *station, const char *what, Scene scene, Carton carton) {
  Shot shot = take_shot(rough(FINE, 1), with_carton(scene, carton));
  print_answer(what, parcels_measure_against(station, &shot.image, BANK, CLEARANCE));
  free_shot(shot);
}

int main(void) {
  report("book", (Carton){.length = 240, .width = 170, .height = 35, .x = -120, .degrees = 10});
  report("shoes", (Carton){.length = 340, .width = 210, .height = 120, .y = 90, .degrees = 55});
  report("kettle", (Carton){.length = 260, .width = 240, .height = 300, .x = 80, .y = 100, .degrees = 30});
  report("keyboard", (Carton){.length = 900, .width = 300, .height = 100, .y = 100, .degrees = 5});
  report("misplaced", (Carton){.length = 340, .width = 210, .height = 120, .x = 550});

  parcels_Settings settings = parcels_default_settings();
  parcels_Station station = learn(settings);
  Carton shoes = {.length = 340, .width = 210, .height = 120, .degrees = 20, .base = 60};
  report_at(&station, "on the scale", EMPTY, shoes);
  report_at(&station, "overhanging", EMPTY, (Carton){.length = 600, .width = 300, .height = 50, .base = 60});
  report_at(&station, "at the post", EMPTY, (Carton){.length = 340, .width = 300, .height = 120, .y = 150, .base = 60});
  report_at(&station, "on the bench", EMPTY, (Carton){.length = 200, .width = 200, .height = 100, .x = 400});
  parcels_drop_Station(&station);

  // The next parcel waits beside the scale, and the operator's arm runs out of the image.
  Scene busy = with_carton(EMPTY, (Carton){.length = 150, .width = 150, .height = 100, .x = 480});
  busy = with_carton(busy, (Carton){.length = 400, .width = 80, .height = 60, .x = -600, .base = 200});

  settings.work_area.is_some = true;
  settings.work_area.value = (parcels_WorkArea){.first_column = 160, .last_column = 479, .first_row = 100, .last_row = 379};
  station = learn(settings);
  report_at(&station, "in the work area", busy, shoes);
  report_at(&station, "too long for it", busy, (Carton){.length = 700, .width = 100, .height = 50, .y = -130, .base = 60});
  parcels_drop_Station(&station);
}
