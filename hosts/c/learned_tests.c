// Tests a learned station as a C program sees it.
#include <math.h>
#include <pthread.h>
#include <stdio.h>
#include <stdlib.h>
#include <time.h>

#include "camera.h"
#include "parcels.h"

#define EXPECT(condition) \
  ((condition) ? (void)0 : (printf("FAILED at line %d: %s\n", __LINE__, #condition), exit(1)))

_Static_assert(parcels_Refusal_bad_image == 0 && parcels_Refusal_bad_lens == 1 && parcels_Refusal_bad_settings == 2 &&
                   parcels_Refusal_no_table == 3 && parcels_Refusal_cut_off == 4 && parcels_Refusal_no_parcel == 5 &&
                   parcels_Refusal_several_parcels == 6 && parcels_Refusal_unreadable == 7 &&
                   parcels_Refusal_station_changed == 8 && parcels_Refusal_obstructed == 9 &&
                   parcels_Refusal_off_table == 10,
               "Stations log these numbers.");

static const parcels_Dimensions BANK[] = {{640, 380, 410}, {640, 380, 80}, {640, 380, 190}};

static const Scene BENCH = {.altitude = 1200};
static const Scene SCALE = {.altitude = 1200, .count = 1, .cartons = {{.length = 450, .width = 400, .height = 60}}};
static const Scene TABLE = {.altitude = 1950, .count = 1, .cartons = {{.length = 1000, .width = 800, .height = 750}}};

static Carton block(double length, double width, double height, double x, double y, double base) {
  return (Carton){.length = length, .width = width, .height = height, .x = x, .y = y, .base = base};
}

static Shot shoot(Scene scene) { return take_shot(FINE, scene); }

static parcels_StationOrRefusal try_learning(const Shot *shots, size_t count, uint32_t column, uint32_t row) {
  parcels_DepthImage images[65];
  for (size_t i = 0; i < count; i++) images[i] = shots[i].image;
  parcels_Settings settings = parcels_default_settings();
  return parcels_learn_station((parcels_DepthImageSlice){images, count}, &shots[0].lens, &settings, column, row);
}

// Learns at the middle pixel, and frees the shots.
static parcels_Station learn_from(Shot *shots, size_t count) {
  parcels_StationOrRefusal learned = try_learning(shots, count, shots[0].image.width / 2, shots[0].image.height / 2);
  EXPECT(learned.kind == parcels_StationOrRefusal_ok);
  for (size_t i = 0; i < count; i++) free_shot(shots[i]);
  return learned.ok;
}

static parcels_Station learn(Scene scene) {
  Shot shots[5];
  for (int i = 0; i < 5; i++) shots[i] = shoot(scene);
  return learn_from(shots, 5);
}

// This frees the shot, and so do the next two.
static parcels_MeasurementOrRefusal measure(const parcels_Station *station, Shot shot) {
  parcels_MeasurementOrRefusal answer = parcels_measure_against(station, &shot.image, (parcels_DimensionsSlice){BANK, 3}, 5);
  free_shot(shot);
  return answer;
}

static bool is_refused(const parcels_Station *station, Shot shot, parcels_Refusal why) {
  parcels_MeasurementOrRefusal answer = measure(station, shot);
  return answer.kind == parcels_MeasurementOrRefusal_failed && answer.failed == why;
}

// A length or a width may be 5 mm short, and each side `over` long.
static bool gives(const parcels_Station *station, Shot shot, double length, double width, double height, double over) {
  parcels_MeasurementOrRefusal answer = measure(station, shot);
  if (answer.kind != parcels_MeasurementOrRefusal_ok) return false;
  parcels_Dimensions box = answer.ok.dimensions;
  parcels_drop_Measurement(&answer.ok);
  return length - 5 <= box.length && box.length <= length + over && width - 5 <= box.width &&
         box.width <= width + over && height <= box.height && box.height <= height + over;
}

static void test_scale(void) {
  parcels_Station station = learn(SCALE);
  Scene loaded = with_carton(SCALE, block(300, 200, 100, 0, 0, 60));
  EXPECT(is_refused(&station, shoot(SCALE), parcels_Refusal_no_parcel));
  EXPECT(gives(&station, shoot(loaded), 300, 200, 100, 1));
  EXPECT(gives(&station, shoot(with_carton(loaded, block(90, 90, 50, 450, 300, 0))), 300, 200, 100, 1));
  EXPECT(gives(&station, shoot(with_carton(SCALE, block(600, 300, 100, 0, 0, 60))), 600, 300, 100, 1));

  // A carton beside the scale, and a bag whose end hangs off it.
  EXPECT(is_refused(&station, shoot(with_carton(SCALE, block(200, 200, 100, 400, 0, 0))), parcels_Refusal_off_table));
  Scene bag = with_carton(SCALE, block(300, 200, 20, 75, 0, 60));
  EXPECT(gives(&station, shoot(bag), 300, 200, 20, 1));
  EXPECT(is_refused(&station, shoot(with_carton(bag, block(25, 200, 20, 237.5, 0, 20))), parcels_Refusal_unreadable));

  // The scale is taken away, or the camera is raised.
  EXPECT(is_refused(&station, shoot(with_carton(BENCH, block(300, 200, 100, 0, 0, 0))), parcels_Refusal_station_changed));
  loaded.altitude += 15;
  EXPECT(is_refused(&station, shoot(loaded), parcels_Refusal_station_changed));

  EXPECT(is_refused(&station, take_shot(sized(FINE, 320, 240), SCALE), parcels_Refusal_bad_image));
  parcels_drop_Station(&station);
}

static void test_fixtures(void) {
  Scene post = with_carton(TABLE, block(60, 60, 300, 0, 360, 750));
  Scene empty = with_carton(post, block(90, 90, 50, 400, 300, 750));
  Carton carton = block(300, 200, 100, 0, 0, 750);
  parcels_Station station = learn(empty);
  EXPECT(gives(&station, shoot(with_carton(empty, carton)), 300, 200, 100, 1));
  EXPECT(gives(&station, shoot(with_carton(post, carton)), 300, 200, 100, 1));
  Scene moved = with_carton(post, block(90, 90, 50, -400, -300, 750));
  EXPECT(is_refused(&station, shoot(with_carton(moved, carton)), parcels_Refusal_several_parcels));

  // The mask has just the pixels that the carton changes.
  Shot before = shoot(empty), after = shoot(with_carton(empty, carton));
  parcels_MeasurementOrRefusal answer = measure(&station, shoot(with_carton(empty, carton)));
  EXPECT(answer.kind == parcels_MeasurementOrRefusal_ok && answer.ok.mask.size == 640 * 480);
  for (size_t pixel = 0; pixel < answer.ok.mask.size; pixel++) {
    EXPECT(answer.ok.mask.data[pixel] == (before.image.depths.data[pixel] != after.image.depths.data[pixel]));
  }
  parcels_drop_Measurement(&answer.ok);
  free_shot(before);
  free_shot(after);
  parcels_drop_Station(&station);
}

static Shot shoot_overhead(Scene scene) { return take_shot(PLAIN, scene); }

// Learns at a pixel of the middle row, from five of the shot, and frees it.
static parcels_Station learn_at(Shot shot, uint32_t column) {
  parcels_StationOrRefusal learned = try_learning((Shot[]){shot, shot, shot, shot, shot}, 5, column, 240);
  EXPECT(learned.kind == parcels_StationOrRefusal_ok);
  free_shot(shot);
  return learned.ok;
}

static void expect_off_table(Shot empty, Scene scene) {
  parcels_Station station = learn_at(empty, 320);
  EXPECT(is_refused(&station, shoot_overhead(scene), parcels_Refusal_off_table));
  parcels_drop_Station(&station);
}

// A dispenser or glare hid the parcel's spot while the station was learned.
static void test_hidden_ground(void) {
  Carton dispenser = block(90, 90, 100, 330, 0, 0), parcel = block(200, 200, 125, 325, 0, 0);
  expect_off_table(shoot_overhead(with_carton(SCALE, dispenser)), with_carton(SCALE, parcel));
  expect_off_table(with_glare(shoot_overhead(SCALE), block(40, 40, 0, 345, 0, 0), 0), with_carton(SCALE, parcel));
  Scene low = with_carton(BENCH, block(450, 400, 20, 0, 0, 0));
  expect_off_table(shoot_overhead(with_carton(low, block(90, 90, 50, 400, 0, 0))),
                   with_carton(low, block(150, 100, 85, 400, 0, 0)));

  // These spots have only the table around them.
  parcels_Station station = learn_at(with_glare(shoot_overhead(SCALE), block(40, 40, 60, 0, 0, 0), 0), 360);
  EXPECT(gives(&station, shoot_overhead(with_carton(SCALE, block(300, 200, 100, 0, 0, 60))), 300, 200, 100, 1));
  parcels_drop_Station(&station);
  station = learn_at(shoot_overhead(with_carton(BENCH, dispenser)), 320);
  EXPECT(gives(&station, shoot_overhead(with_carton(BENCH, parcel)), 200, 200, 125, 1));
  parcels_drop_Station(&station);
}

static void test_arm(void) {
  Scene arm = with_carton(BENCH, block(100, 3000, 20, 200, 0, 380));
  parcels_Station station = learn(arm);
  EXPECT(gives(&station, shoot(with_carton(arm, block(300, 200, 100, 0, 0, 0))), 300, 200, 100, 1));
  EXPECT(is_refused(&station, shoot(with_carton(arm, block(500, 200, 100, 0, 0, 0))), parcels_Refusal_obstructed));
  EXPECT(is_refused(&station, shoot(with_carton(arm, block(800, 200, 100, 0, 0, 0))), parcels_Refusal_obstructed));
  parcels_drop_Station(&station);
}

static Shot shoot_block_on(Scene scene, Carton board) {
  return shoot(with_carton(with_carton(scene, board), block(200, 150, 40, 0, 0, board.base + board.height)));
}

static void test_boards(void) {
  parcels_Station station = learn(BENCH);
  EXPECT(is_refused(&station, shoot_block_on(BENCH, block(3000, 3000, 20, 0, 0, 0)), parcels_Refusal_cut_off));
  EXPECT(is_refused(&station, shoot_block_on(BENCH, block(3000, 3000, 5, 1100, 0, 0)), parcels_Refusal_cut_off));
  parcels_drop_Station(&station);

  station = learn(TABLE);
  EXPECT(gives(&station, shoot_block_on(TABLE, block(1100, 900, 20, 0, 0, 750)), 1100, 900, 60, 1));
  parcels_drop_Station(&station);
}

// Gaussian errors of 1 mm, and 1% of the readings missing.
static Shot spoil(const Shot *clean, uint64_t seed) {
  return with_lost_readings(with_gaussian_noise(copy_of(clean), 1, seed), 0.01, ~seed);
}

static void test_hand_while_learning(void) {
  Shot empty = shoot(SCALE), hand = shoot(with_carton(SCALE, block(180, 90, 30, 120, 0, 60)));
  Shot loaded = shoot(with_carton(SCALE, block(300, 200, 100, 0, 0, 60)));
  for (uint64_t seed = 0; seed < 60; seed += 6) {
    Shot shots[5];
    for (int i = 0; i < 5; i++) shots[i] = spoil(i % 2 ? &hand : &empty, seed + i);
    parcels_Station station = learn_from(shots, 5);
    EXPECT(gives(&station, spoil(&loaded, seed + 5), 300, 200, 100, 8));
    parcels_drop_Station(&station);
  }
  free_shot(empty);
  free_shot(hand);
  free_shot(loaded);
}

static bool is_not_learned(const Shot *shots, size_t count, uint32_t column, parcels_Refusal why) {
  parcels_StationOrRefusal learned = try_learning(shots, count, column, 0);
  return learned.kind == parcels_StationOrRefusal_failed && learned.failed == why;
}

static void test_learning_refusals(void) {
  Shot shot = shoot(BENCH), small = take_shot(sized(FINE, 320, 240), BENCH), shots[65];
  for (int i = 0; i < 65; i++) shots[i] = shot;
  EXPECT(is_not_learned(shots, 4, 0, parcels_Refusal_bad_image));
  EXPECT(is_not_learned(shots, 65, 0, parcels_Refusal_bad_image));
  EXPECT(is_not_learned(shots, 5, 640, parcels_Refusal_bad_settings));
  ((uint16_t *)shot.image.depths.data)[100] = 0;
  EXPECT(is_not_learned(shots, 5, 100, parcels_Refusal_no_table));
  shots[4] = small;
  EXPECT(is_not_learned(shots, 5, 0, parcels_Refusal_bad_image));
  free_shot(shot);
  free_shot(small);
}

static parcels_Station learn_roughly(uint32_t width, uint32_t height, Scene scene) {
  Shot shots[5];
  for (int i = 0; i < 5; i++) shots[i] = take_shot(rough(sized(FINE, width, height), 1 + i), scene);
  return learn_from(shots, 5);
}

// Each edge has a fringe, which is new under the plane. So is the foot of the carton's near wall.
static void test_rough_overhang(Scene scene, double degrees_tipped) {
  double base = scene.cartons[0].height, y = (scene.altitude - base) * tan(degrees_tipped * M_PI / 180);
  scene.tilt = degrees_tipped * M_PI / 180;
  scene.cartons[0] = block(450, 400, base, 0, y, 0);
  parcels_Station station = learn_roughly(1280, 960, scene);
  for (int degrees = 0; degrees <= 90; degrees += 45) {
    Carton carton = block(600, 300, 100, 0, y, base);
    carton.degrees = degrees;
    EXPECT(gives(&station, take_shot(rough(sized(FINE, 1280, 960), 6 + degrees), with_carton(scene, carton)), 600, 300, 100, 10));
  }
  parcels_drop_Station(&station);
}

// However far its end hangs down, from level with the platter, a bag isn't measured without it.
static void test_droops(void) {
  parcels_Station station = learn_roughly(640, 480, SCALE);
  Scene bag = with_carton(SCALE, block(300, 200, 20, 75, 0, 60));
  for (int drop = 0; drop <= 50; drop += 5) {
    Shot shot = take_shot(rough(FINE, 6 + drop), with_carton(bag, block(25, 200, 60 - drop, 237.5, 0, 0)));
    EXPECT(is_refused(&station, shot, parcels_Refusal_unreadable));
  }
  parcels_drop_Station(&station);
}

static void *measure_on_scale(void *station) {
  for (int round = 0; round < 5; round++) {
    Scene loaded = with_carton(SCALE, block(300, 200, 20 + 20 * round, 0, 0, 60));
    EXPECT(gives(station, shoot(loaded), 300, 200, 20 + 20 * round, 1));
  }
  return NULL;
}

static void test_threads(void) {
  parcels_Station station = learn(SCALE);
  pthread_t threads[4];
  for (int i = 0; i < 4; i++) EXPECT(pthread_create(&threads[i], NULL, measure_on_scale, &station) == 0);
  for (int i = 0; i < 4; i++) EXPECT(pthread_join(threads[i], NULL) == 0);
  parcels_drop_Station(&station);
}

static double milliseconds_since(clock_t start) { return 1000.0 * (clock() - start) / CLOCKS_PER_SEC; }

// Learns a wide bench, measures a carton that fills about half of the view, and prints both times.
static void test_large(uint32_t width, uint32_t height, size_t count) {
  Shot empty[] = {take_shot(rough(sized(FINE, width, height), 1), BENCH), take_shot(rough(sized(FINE, width, height), 2), BENCH),
                  take_shot(rough(sized(FINE, width, height), 3), BENCH)}, shots[64];
  for (size_t i = 0; i < count; i++) shots[i] = empty[i % 3];
  clock_t start = clock();
  parcels_StationOrRefusal learned = try_learning(shots, count, width / 2, height / 2);
  double learning = milliseconds_since(start);
  EXPECT(learned.kind == parcels_StationOrRefusal_ok);
  for (int i = 0; i < 3; i++) free_shot(empty[i]);

  Shot shot = take_shot(rough(sized(FINE, width, height), 4), with_carton(BENCH, block(850, 480, 150, 0, 0, 0)));
  start = clock();
  EXPECT(gives(&learned.ok, shot, 850, 480, 150, 10));
  printf("%u x %u: %.0f ms to learn from %zu, %.1f ms to measure\n", width, height, learning, count, milliseconds_since(start));
  parcels_drop_Station(&learned.ok);
}

int main(void) {
  test_scale();
  test_fixtures();
  test_hidden_ground();
  test_arm();
  test_boards();
  test_hand_while_learning();
  test_learning_refusals();
  test_rough_overhang(SCALE, 25);
  test_rough_overhang(TABLE, 0);
  test_droops();
  test_threads();
  test_large(640, 480, 5);
  test_large(640, 480, 64);
  test_large(4096, 3072, 64);
  puts("The C tests of a learned station passed.");
}
