// Tests a work area as a C program sees it.
#include <string.h>

#include "checks.h"

static const Carton WAITING = {.length = 150, .width = 150, .height = 100, .x = 480};
static const Carton ARM = {.length = 400, .width = 80, .height = 60, .x = -600, .base = 200};
static const Carton DISPENSER = {.length = 90, .width = 90, .height = 100, .x = 450, .y = 300};

static void test_bench(void) {
  EXPECT(is_refused(measure(SHOOT(CARTON, WAITING), DEFAULTS), parcels_Refusal_several_parcels));
  EXPECT(is_refused(measure(SHOOT(CARTON, ARM), DEFAULTS), parcels_Refusal_cut_off));
  EXPECT(gives(measure(SHOOT(WAITING), DEFAULTS), WAITING, over_by(1)));

  Shot alone = SHOOT(CARTON);
  Answer answer = measure(SHOOT(CARTON, WAITING), MIDDLE_AREA);
  EXPECT(answer.kind == parcels_MeasurementOrRefusal_ok && answer.ok.mask.size == 307200);
  for (size_t pixel = 0; pixel < answer.ok.mask.size; pixel++) {
    EXPECT(answer.ok.mask.data[pixel] == (alone.image.depths.data[pixel] != 1200));
  }
  EXPECT(gives(answer, CARTON, over_by(1)));
  free_shot(alone);

  EXPECT(gives(measure(SHOOT(CARTON, ARM), MIDDLE_AREA), CARTON, over_by(1)));
  EXPECT(is_refused(measure(SHOOT(WAITING), MIDDLE_AREA), parcels_Refusal_no_parcel));
  Shot pair = SHOOT(placed(WAITING, -150, 0, 0), placed(WAITING, 150, 0, 0));
  EXPECT(is_refused(measure(pair, MIDDLE_AREA), parcels_Refusal_several_parcels));

  EXPECT(is_refused(measure(SHOOT(CARTON, WAITING), within(0, 639, 0, 479)), parcels_Refusal_several_parcels));
  EXPECT(is_refused(measure(take_shot(PLAIN, bench(0)), within(320, 320, 240, 240)), parcels_Refusal_no_parcel));
}

static void test_learned_station(void) {
  Carton carton = placed(CARTON, 0, 0, 60), waiting = {.length = 150, .width = 150, .height = 150, .x = 450, .y = 180};
  parcels_Station whole = learn(SHOOT(SCALE, DISPENSER), DEFAULTS);
  EXPECT(is_refused(measure_against(&whole, SHOOT(SCALE, DISPENSER, carton, waiting)), parcels_Refusal_obstructed));
  EXPECT(is_refused(measure_against(&whole, SHOOT(SCALE, DISPENSER, carton, waiting, ARM)), parcels_Refusal_cut_off));
  parcels_drop_Station(&whole);

  parcels_Station marked = learn(SHOOT(SCALE, DISPENSER), MIDDLE_AREA);
  EXPECT(gives(measure_against(&marked, SHOOT(SCALE, DISPENSER, carton, waiting)), CARTON, over_by(1)));
  EXPECT(gives(measure_against(&marked, SHOOT(SCALE, DISPENSER, carton, waiting, ARM)), CARTON, over_by(1)));
  EXPECT(is_refused(measure_against(&marked, SHOOT(DISPENSER, CARTON)), parcels_Refusal_station_changed));
  parcels_drop_Station(&marked);
}

// A shiny band across a parcel reads deeper than the floor's depth.
static void test_deep_reflection(void) {
  parcels_Settings settings = MIDDLE_AREA;
  settings.floor_depth = 1500;
  parcels_Station station = learn(take_shot(PLAIN, bench(0)), settings);

  Carton plank = placed(block(1000, 200, 100), 300, 0, 0), band = block(48, 200, 100);
  Shot shiny_plank = with_glare(SHOOT(plank), placed(band, 300, 0, 0), 1900);
  EXPECT(is_refused(measure_against(&station, shiny_plank), parcels_Refusal_cut_off));
  EXPECT(gives(measure_against(&station, with_glare(SHOOT(CARTON), band, 1900)), CARTON, over_by(1)));
  parcels_drop_Station(&station);
}

static bool is_explained_as(parcels_Refusal why, const char *words) {
  parcels_Str given = parcels_explain(why);
  return given.size == strlen(words) && memcmp(given.data, words, given.size) == 0;
}

// Both parcels are on the table, and well inside the image.
static void test_words(void) {
  Carton crossing = {.length = 500, .width = 200, .height = 100, .x = 150};
  EXPECT(is_refused(measure(SHOOT(crossing), MIDDLE_AREA), parcels_Refusal_cut_off));
  EXPECT(is_explained_as(parcels_Refusal_cut_off, "something crosses the edge of the image or the work area"));
  EXPECT(is_refused(measure(SHOOT(WAITING), MIDDLE_AREA), parcels_Refusal_no_parcel));
  EXPECT(is_explained_as(parcels_Refusal_no_parcel, "there's nothing on the table, or nothing in the work area"));
}

static Shot spoiled(double focal, size_t missing_depths) {
  Shot shot = SHOOT(CARTON);
  shot.lens.focal_x = shot.lens.focal_y = focal;
  shot.image.depths.size -= missing_depths;
  return shot;
}

static void test_bad_areas(void) {
  parcels_Settings bad[] = {within(160, 640, 100, 379), within(160, 479, 100, 480), within(300, 299, 100, 379)};
  for (int i = 0; i < 3; i++) {
    for (double focal = 0; focal <= 576; focal += 576) {
      for (size_t missing = 0; missing <= 1; missing++) {
        parcels_Refusal why = missing ? parcels_Refusal_bad_image : parcels_Refusal_bad_settings;
        Shot shot = spoiled(focal, missing);
        EXPECT(is_not_learned(try_learning((Shot[]){shot, shot, shot, shot, shot}, 5, bad[i], 320, 240), why));
        EXPECT(is_refused(measure(shot, bad[i]), why));
      }
    }
  }
}

// A rough camera sees the carton slide out of the area, whose side it reaches at 154.6 mm. At 480 mm,
// all that's left inside is the foot of its wall, which is under the noise.
static void test_sliding_out(void) {
  for (int x = 0; x <= 600; x += 10) {
    Scene scene = ON_BENCH(ARM, placed(CARTON, x, 0, 0));
    Answer answer = measure(take_shot(rough(FINE, 1 + x), scene), MIDDLE_AREA);
    if (x <= 150) EXPECT(gives(answer, CARTON, over_by(10)));
    else EXPECT(is_refused(answer, x <= 470 ? parcels_Refusal_cut_off : parcels_Refusal_no_parcel));
  }
}

// Measures a carton that fills most of the area, with things on both sides, and prints the times.
static void test_large(uint32_t width, uint32_t height) {
  Camera camera = sized(FINE, width, height);
  Carton crate = {.length = 560, .width = 480, .height = 150};
  Scene busy = ON_BENCH(crate, WAITING, ARM);
  parcels_Settings settings = within(width / 4, width * 3 / 4, height / 5, height * 4 / 5);
  parcels_Station station = learn(take_shot(camera, bench(0)), settings);

  Shot first = take_shot(rough(camera, 1), busy), second = take_shot(rough(camera, 2), busy);
  clock_t start = clock();
  EXPECT(gives(measure(first, settings), crate, over_by(10)));
  double unlearned = milliseconds_since(start);
  start = clock();
  EXPECT(gives(measure_against(&station, second), crate, over_by(10)));
  printf("%u x %u with an area: %.1f ms, and %.1f ms once learned\n", width, height, unlearned,
         milliseconds_since(start));
  parcels_drop_Station(&station);
}

int main(void) {
  test_bench();
  test_learned_station();
  test_deep_reflection();
  test_words();
  test_bad_areas();
  test_sliding_out();
  test_large(640, 480);
  test_large(4096, 3072);
  puts("The C tests of a work area passed.");
}
