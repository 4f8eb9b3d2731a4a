// Tests a work area as a C program sees it.
#include <stdio.h>
#include <stdlib.h>
#include <string.h>
#include <time.h>

#include "camera.h"
#include "parcels.h"

#define EXPECT(condition) \
  ((condition) ? (void)0 : (printf("FAILED at line %d: %s\n", __LINE__, #condition), exit(1)))

// An overhead shot of these cartons.
#define SHOOT(...) take_shot(PLAIN, ON_BENCH(__VA_ARGS__))

static const parcels_DimensionsSlice NO_BANK = {0};

static const Carton CARTON = {.length = 300, .width = 200, .height = 100};
static const Carton WAITING = {.length = 150, .width = 150, .height = 100, .x = 480};
static const Carton ARM = {.length = 400, .width = 80, .height = 60, .x = -600, .base = 200};
static const Carton SCALE = {.length = 450, .width = 400, .height = 60};
static const Carton DISPENSER = {.length = 90, .width = 90, .height = 100, .x = 450, .y = 300};

static Carton placed(Carton carton, double x, double base) {
  carton.x = x;
  carton.base = base;
  return carton;
}

static parcels_Settings within(uint32_t first_column, uint32_t last_column, uint32_t first_row, uint32_t last_row) {
  parcels_Settings settings = parcels_default_settings();
  settings.work_area = (parcels_WorkAreaOrNone){true, {first_column, last_column, first_row, last_row}};
  return settings;
}

static parcels_Settings middle(void) { return within(160, 479, 100, 379); }

// This frees the shot, and so do the next two.
static parcels_MeasurementOrRefusal measure(Shot shot, parcels_Settings settings) {
  parcels_MeasurementOrRefusal answer = parcels_measure(&shot.image, &shot.lens, NO_BANK, 5, &settings);
  free_shot(shot);
  return answer;
}

static parcels_MeasurementOrRefusal measure_at(const parcels_Station *station, Shot shot) {
  parcels_MeasurementOrRefusal answer = parcels_measure_against(station, &shot.image, NO_BANK, 5);
  free_shot(shot);
  return answer;
}

// Learns at the middle pixel, from five of the shot.
static parcels_StationOrRefusal learn(Shot shot, parcels_Settings settings) {
  parcels_DepthImage image = shot.image, images[] = {image, image, image, image, image};
  parcels_StationOrRefusal learned = parcels_learn_station((parcels_DepthImageSlice){images, 5}, &shot.lens, &settings,
                                                           image.width / 2, image.height / 2);
  free_shot(shot);
  return learned;
}

static bool is_refused(parcels_MeasurementOrRefusal answer, parcels_Refusal why) {
  return answer.kind == parcels_MeasurementOrRefusal_failed && answer.failed == why;
}

// A length or a width may be 5 mm short, and each side `over` long. This frees the answer.
static bool gives(parcels_MeasurementOrRefusal answer, Carton carton, double over) {
  if (answer.kind != parcels_MeasurementOrRefusal_ok) return false;
  parcels_Dimensions box = answer.ok.dimensions;
  parcels_drop_Measurement(&answer.ok);
  return carton.length - 5 <= box.length && box.length <= carton.length + over && carton.width - 5 <= box.width &&
         box.width <= carton.width + over && carton.height <= box.height && box.height <= carton.height + over;
}

static void test_bench(void) {
  parcels_Settings no_area = parcels_default_settings();
  EXPECT(is_refused(measure(SHOOT(CARTON, WAITING), no_area), parcels_Refusal_several_parcels));
  EXPECT(is_refused(measure(SHOOT(CARTON, ARM), no_area), parcels_Refusal_cut_off));
  EXPECT(gives(measure(SHOOT(WAITING), no_area), WAITING, 1));

  Shot alone = SHOOT(CARTON);
  parcels_MeasurementOrRefusal answer = measure(SHOOT(CARTON, WAITING), middle());
  EXPECT(answer.kind == parcels_MeasurementOrRefusal_ok && answer.ok.mask.size == 307200);
  for (size_t pixel = 0; pixel < answer.ok.mask.size; pixel++) {
    EXPECT(answer.ok.mask.data[pixel] == (alone.image.depths.data[pixel] != 1200));
  }
  EXPECT(gives(answer, CARTON, 1));
  free_shot(alone);

  EXPECT(gives(measure(SHOOT(CARTON, ARM), middle()), CARTON, 1));
  EXPECT(is_refused(measure(SHOOT(WAITING), middle()), parcels_Refusal_no_parcel));
  Shot pair = SHOOT(placed(WAITING, -150, 0), placed(WAITING, 150, 0));
  EXPECT(is_refused(measure(pair, middle()), parcels_Refusal_several_parcels));

  EXPECT(is_refused(measure(SHOOT(CARTON, WAITING), within(0, 639, 0, 479)), parcels_Refusal_several_parcels));
  EXPECT(is_refused(measure(take_shot(PLAIN, bench(0)), within(320, 320, 240, 240)), parcels_Refusal_no_parcel));
}

static void test_learned_station(void) {
  Carton carton = placed(CARTON, 0, 60), waiting = {.length = 150, .width = 150, .height = 150, .x = 450, .y = 180};
  parcels_StationOrRefusal whole = learn(SHOOT(SCALE, DISPENSER), parcels_default_settings());
  EXPECT(whole.kind == parcels_StationOrRefusal_ok);
  EXPECT(is_refused(measure_at(&whole.ok, SHOOT(SCALE, DISPENSER, carton, waiting)), parcels_Refusal_obstructed));
  EXPECT(is_refused(measure_at(&whole.ok, SHOOT(SCALE, DISPENSER, carton, waiting, ARM)), parcels_Refusal_cut_off));
  parcels_drop_Station(&whole.ok);

  parcels_StationOrRefusal marked = learn(SHOOT(SCALE, DISPENSER), middle());
  EXPECT(marked.kind == parcels_StationOrRefusal_ok);
  EXPECT(gives(measure_at(&marked.ok, SHOOT(SCALE, DISPENSER, carton, waiting)), CARTON, 1));
  EXPECT(gives(measure_at(&marked.ok, SHOOT(SCALE, DISPENSER, carton, waiting, ARM)), CARTON, 1));
  EXPECT(is_refused(measure_at(&marked.ok, SHOOT(DISPENSER, CARTON)), parcels_Refusal_station_changed));
  parcels_drop_Station(&marked.ok);
}

// A shiny band across a parcel reads deeper than the floor's depth.
static void test_deep_reflection(void) {
  parcels_Settings settings = middle();
  settings.floor_depth = 1500;
  parcels_StationOrRefusal learned = learn(take_shot(PLAIN, bench(0)), settings);
  EXPECT(learned.kind == parcels_StationOrRefusal_ok);

  Carton plank = {.length = 1000, .width = 200, .height = 100, .x = 300}, band = {.length = 48, .width = 200, .height = 100};
  EXPECT(is_refused(measure_at(&learned.ok, with_glare(SHOOT(plank), placed(band, 300, 0), 1900)), parcels_Refusal_cut_off));
  EXPECT(gives(measure_at(&learned.ok, with_glare(SHOOT(CARTON), band, 1900)), CARTON, 1));
  parcels_drop_Station(&learned.ok);
}

static bool is_explained_as(parcels_Refusal why, const char *words) {
  parcels_Str given = parcels_explain(why);
  return given.size == strlen(words) && memcmp(given.data, words, given.size) == 0;
}

// Both parcels are on the table, and well inside the image.
static void test_words(void) {
  Carton crossing = {.length = 500, .width = 200, .height = 100, .x = 150};
  EXPECT(is_refused(measure(SHOOT(crossing), middle()), parcels_Refusal_cut_off));
  EXPECT(is_explained_as(parcels_Refusal_cut_off, "something crosses the edge of the image or the work area"));
  EXPECT(is_refused(measure(SHOOT(WAITING), middle()), parcels_Refusal_no_parcel));
  EXPECT(is_explained_as(parcels_Refusal_no_parcel, "there's nothing on the table, or nothing in the work area"));
}

static Shot spoiled(double focal, size_t missing_depths) {
  Shot shot = SHOOT(CARTON);
  shot.lens.focal_x = shot.lens.focal_y = focal;
  shot.image.depths.size -= missing_depths;
  return shot;
}

static void test_bad_areas(void) {
  parcels_Settings bad[] = {within(160, 640, 100, 379), within(160, 479, 100, 480), within(300, 299, 100, 379)};
  for (int i = 0; i < 3; i++) {
    for (double focal = 0; focal <= 576; focal += 576) {
      for (size_t missing = 0; missing <= 1; missing++) {
        parcels_Refusal why = missing ? parcels_Refusal_bad_image : parcels_Refusal_bad_settings;
        EXPECT(is_refused(measure(spoiled(focal, missing), bad[i]), why));
        parcels_StationOrRefusal learned = learn(spoiled(focal, missing), bad[i]);
        EXPECT(learned.kind == parcels_StationOrRefusal_failed && learned.failed == why);
      }
    }
  }
}

// A rough camera sees the carton slide out of the area, whose side it reaches at 154.6 mm. At 480 mm,
// all that's left inside is the foot of its wall, which is under the noise.
static void test_sliding_out(void) {
  for (int x = 0; x <= 600; x += 10) {
    Scene scene = ON_BENCH(ARM, placed(CARTON, x, 0));
    parcels_MeasurementOrRefusal answer = measure(take_shot(rough(FINE, 1 + x), scene), middle());
    if (x <= 150) EXPECT(gives(answer, CARTON, 10));
    else EXPECT(is_refused(answer, x <= 470 ? parcels_Refusal_cut_off : parcels_Refusal_no_parcel));
  }
}

static double milliseconds_since(clock_t start) { return 1000.0 * (clock() - start) / CLOCKS_PER_SEC; }

// Measures a carton that fills most of the area, with things on both sides, and prints the times.
static void test_large(uint32_t width, uint32_t height) {
  Carton crate = {.length = 560, .width = 480, .height = 150};
  Scene busy = ON_BENCH(crate, WAITING, ARM);
  parcels_Settings settings = within(width / 4, width * 3 / 4, height / 5, height * 4 / 5);
  parcels_StationOrRefusal learned = learn(take_shot(sized(FINE, width, height), bench(0)), settings);
  EXPECT(learned.kind == parcels_StationOrRefusal_ok);

  Shot first = take_shot(rough(sized(FINE, width, height), 1), busy), second = take_shot(rough(sized(FINE, width, height), 2), busy);
  clock_t start = clock();
  EXPECT(gives(measure(first, settings), crate, 10));
  double unlearned = milliseconds_since(start);
  start = clock();
  EXPECT(gives(measure_at(&learned.ok, second), crate, 10));
  printf("%u x %u with an area: %.1f ms, and %.1f ms once learned\n", width, height, unlearned, milliseconds_since(start));
  parcels_drop_Station(&learned.ok);
}

int main(void) {
  test_bench();
  test_learned_station();
  test_deep_reflection();
  test_words();
  test_bad_areas();
  test_sliding_out();
  test_large(640, 480);
  test_large(4096, 3072);
  puts("The C tests of a work area passed.");
}
