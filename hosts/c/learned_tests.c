// Tests a learned station as a C program sees it.
#include <math.h>
#include <pthread.h>

#include "checks.h"

_Static_assert(parcels_Refusal_bad_image == 0 && parcels_Refusal_bad_lens == 1 && parcels_Refusal_bad_settings == 2 &&
                   parcels_Refusal_no_table == 3 && parcels_Refusal_cut_off == 4 && parcels_Refusal_no_parcel == 5 &&
                   parcels_Refusal_several_parcels == 6 && parcels_Refusal_unreadable == 7 &&
                   parcels_Refusal_station_changed == 8 && parcels_Refusal_obstructed == 9 &&
                   parcels_Refusal_off_table == 10,
               "Stations log these numbers.");

// A table with the floor around it.
static const Scene TABLE = {.altitude = 1950, .count = 1, .cartons = {{.length = 1000, .width = 800, .height = 750}}};

static parcels_Station learn_scene(Scene scene) { return learn(take_shot(FINE, scene), DEFAULTS); }

static Answer measure_scene(const parcels_Station *station, Scene scene) {
  return measure_against(station, take_shot(FINE, scene));
}

static void test_scale(void) {
  parcels_Station station = learn_scene(ON_BENCH(SCALE));
  Carton carton = placed(CARTON, 0, 0, 60), overhanging = placed(block(600, 300, 100), 0, 0, 60);
  Carton under_plane = placed(block(90, 90, 50), 450, 300, 0);
  EXPECT(is_refused(measure_scene(&station, ON_BENCH(SCALE)), parcels_Refusal_no_parcel));
  EXPECT(gives(measure_scene(&station, ON_BENCH(SCALE, carton)), carton, over_by(1)));
  EXPECT(gives(measure_scene(&station, ON_BENCH(SCALE, carton, under_plane)), carton, over_by(1)));
  EXPECT(gives(measure_scene(&station, ON_BENCH(SCALE, overhanging)), overhanging, over_by(1)));

  // A carton beside the scale, and a bag whose end hangs off it.
  Carton beside = placed(block(200, 200, 100), 400, 0, 0);
  Carton bag = placed(block(300, 200, 20), 75, 0, 60), end = placed(block(25, 200, 20), 237.5, 0, 20);
  EXPECT(is_refused(measure_scene(&station, ON_BENCH(SCALE, beside)), parcels_Refusal_off_table));
  EXPECT(gives(measure_scene(&station, ON_BENCH(SCALE, bag)), bag, over_by(1)));
  EXPECT(is_refused(measure_scene(&station, ON_BENCH(SCALE, bag, end)), parcels_Refusal_unreadable));

  // The scale is taken away, or the camera is raised.
  EXPECT(is_refused(measure_scene(&station, ON_BENCH(CARTON)), parcels_Refusal_station_changed));
  Scene raised = ON_BENCH(SCALE, carton);
  raised.altitude += 15;
  EXPECT(is_refused(measure_scene(&station, raised), parcels_Refusal_station_changed));

  Shot small = take_shot(sized(FINE, 320, 240), ON_BENCH(SCALE));
  EXPECT(is_refused(measure_against(&station, small), parcels_Refusal_bad_image));
  parcels_drop_Station(&station);
}

static void test_fixtures(void) {
  Carton carton = placed(CARTON, 0, 0, 750), dispenser = block(90, 90, 50);
  Scene post = with_carton(TABLE, placed(block(60, 60, 300), 0, 360, 750));
  Scene empty = with_carton(post, placed(dispenser, 400, 300, 750));
  parcels_Station station = learn_scene(empty);
  EXPECT(gives(measure_scene(&station, with_carton(empty, carton)), carton, over_by(1)));
  EXPECT(gives(measure_scene(&station, with_carton(post, carton)), carton, over_by(1)));
  Scene moved = with_carton(post, placed(dispenser, -400, -300, 750));
  EXPECT(is_refused(measure_scene(&station, with_carton(moved, carton)), parcels_Refusal_several_parcels));

  // The mask has just the pixels that the carton changes.
  Shot before = take_shot(FINE, empty), after = take_shot(FINE, with_carton(empty, carton));
  Answer answer = measure_against(&station, copy_of(&after));
  EXPECT(answer.kind == parcels_MeasurementOrRefusal_ok && answer.ok.mask.size == 640 * 480);
  for (size_t pixel = 0; pixel < answer.ok.mask.size; pixel++) {
    EXPECT(answer.ok.mask.data[pixel] == (before.image.depths.data[pixel] != after.image.depths.data[pixel]));
  }
  parcels_drop_Measurement(&answer.ok);
  free_shot(before);
  free_shot(after);
  parcels_drop_Station(&station);
}

static bool is_off_table(Shot empty, Shot loaded) {
  parcels_Station station = learn(empty, DEFAULTS);
  Answer answer = measure_against(&station, loaded);
  parcels_drop_Station(&station);
  return is_refused(answer, parcels_Refusal_off_table);
}

// A dispenser or glare hid the parcel's spot while the station was learned.
static void test_hidden_ground(void) {
  Carton dispenser = placed(block(90, 90, 100), 330, 0, 0), parcel = placed(block(200, 200, 125), 325, 0, 0);
  EXPECT(is_off_table(SHOOT(SCALE, dispenser), SHOOT(SCALE, parcel)));
  EXPECT(is_off_table(with_glare(SHOOT(SCALE), placed(block(40, 40, 0), 345, 0, 0), 0), SHOOT(SCALE, parcel)));
  Carton low_scale = block(450, 400, 20);
  EXPECT(is_off_table(SHOOT(low_scale, placed(block(90, 90, 50), 400, 0, 0)),
                      SHOOT(low_scale, placed(block(150, 100, 85), 400, 0, 0))));

  // These spots have only the table around them.
  parcels_Station station = learn_at(with_glare(SHOOT(SCALE), block(40, 40, 60), 0), DEFAULTS, 360, 240);
  EXPECT(gives(measure_against(&station, SHOOT(SCALE, placed(CARTON, 0, 0, 60))), CARTON, over_by(1)));
  parcels_drop_Station(&station);
  station = learn(SHOOT(dispenser), DEFAULTS);
  EXPECT(gives(measure_against(&station, SHOOT(parcel)), parcel, over_by(1)));
  parcels_drop_Station(&station);
}

// Where no depth was learned there may be a hole, so a shiny band that reads as deep as the floor is the floor.
static void test_reflection_over_unlearned_spot(void) {
  Shot empty = with_glare(take_shot(PLAIN, bench(0)), block(80, 260, 0), 0);
  Shot shiny = with_glare(SHOOT(CARTON), block(48, 200, 100), 1900);
  parcels_Settings settings = DEFAULTS;
  settings.floor_depth = 1500;
  parcels_Station station = learn_at(copy_of(&empty), settings, 100, 240);
  EXPECT(is_refused(measure_against(&station, copy_of(&shiny)), parcels_Refusal_several_parcels));
  parcels_drop_Station(&station);

  station = learn_at(empty, DEFAULTS, 100, 240);
  EXPECT(is_refused(measure_against(&station, shiny), parcels_Refusal_unreadable));
  parcels_drop_Station(&station);
}

// The bench around a mat is lower ground only if it's more than `noise` under it.
static void test_mats(void) {
  Carton thick = block(450, 400, 8), thin = block(450, 400, 5), parcel = placed(block(150, 150, 100), 400, 0, 0);
  EXPECT(is_off_table(SHOOT(thick), SHOOT(thick, parcel)));

  parcels_Station station = learn(SHOOT(thin), DEFAULTS);
  EXPECT(gives(measure_against(&station, SHOOT(thin, parcel)), block(151, 149, 95), EXACTLY));
  parcels_drop_Station(&station);
}

// A parcel may stand on a shelf that's level with the scale, unless it hides the shelf's edge.
static void test_shelf(void) {
  Carton shelf = placed(block(200, 200, 60), 400, 0, 0);
  EXPECT(is_off_table(SHOOT(SCALE, shelf), SHOOT(SCALE, shelf, placed(block(240, 240, 50), 400, 0, 60))));

  parcels_Station station = learn(SHOOT(SCALE, shelf), DEFAULTS);
  Shot shot = SHOOT(SCALE, shelf, placed(block(100, 100, 50), 400, 0, 60));
  EXPECT(gives_in(measure_against(&station, shot), block(101, 99, 50), EXACTLY, SMALL));
  parcels_drop_Station(&station);
}

// This is an accepted limit. The image is that of a taller parcel, with the dispenser taken away.
static void test_hidden_fixture_adds_to_height(void) {
  Carton dispenser = block(90, 90, 50);
  parcels_Station station = learn_at(SHOOT(dispenser), DEFAULTS, 50, 50);
  EXPECT(gives(measure_against(&station, SHOOT(dispenser, placed(CARTON, 0, 0, 50))), block(299, 197, 150), EXACTLY));
  parcels_drop_Station(&station);
}

static void test_arm(void) {
  Carton arm = placed(block(100, 3000, 20), 200, 0, 380);
  parcels_Station station = learn_scene(ON_BENCH(arm));
  EXPECT(gives(measure_scene(&station, ON_BENCH(arm, CARTON)), CARTON, over_by(1)));
  EXPECT(is_refused(measure_scene(&station, ON_BENCH(arm, block(500, 200, 100))), parcels_Refusal_obstructed));
  EXPECT(is_refused(measure_scene(&station, ON_BENCH(arm, block(800, 200, 100))), parcels_Refusal_obstructed));
  parcels_drop_Station(&station);
}

static Scene with_block_on(Scene scene, Carton board) {
  return with_carton(with_carton(scene, board), placed(block(200, 150, 40), 0, 0, board.base + board.height));
}

static void test_boards(void) {
  Carton thick = block(3000, 3000, 20), thin = placed(block(3000, 3000, 5), 1100, 0, 0);
  parcels_Station station = learn_scene(bench(0));
  EXPECT(is_refused(measure_scene(&station, with_block_on(bench(0), thick)), parcels_Refusal_cut_off));
  EXPECT(is_refused(measure_scene(&station, with_block_on(bench(0), thin)), parcels_Refusal_cut_off));
  parcels_drop_Station(&station);

  station = learn_scene(TABLE);
  Scene covered = with_block_on(TABLE, placed(block(1100, 900, 20), 0, 0, 750));
  EXPECT(gives(measure_scene(&station, covered), block(1100, 900, 60), over_by(1)));
  parcels_drop_Station(&station);
}

// Gaussian errors of 1 mm, and 1% of the readings missing.
static Shot spoil(const Shot *clean, uint64_t seed) {
  return with_lost_readings(with_gaussian_noise(copy_of(clean), 1, seed), 0.01, ~seed);
}

static void test_hand_while_learning(void) {
  Shot empty = take_shot(FINE, ON_BENCH(SCALE));
  Shot hand = take_shot(FINE, ON_BENCH(SCALE, placed(block(180, 90, 30), 120, 0, 60)));
  Shot loaded = take_shot(FINE, ON_BENCH(SCALE, placed(CARTON, 0, 0, 60)));
  for (uint64_t seed = 0; seed < 60; seed += 6) {
    Shot shots[5];
    for (int i = 0; i < 5; i++) shots[i] = spoil(i % 2 ? &hand : &empty, seed + i);
    parcels_Station station = learn_from(shots, 5, DEFAULTS);
    for (int i = 0; i < 5; i++) free_shot(shots[i]);
    EXPECT(gives(measure_against(&station, spoil(&loaded, seed + 5)), CARTON, over_by(8)));
    parcels_drop_Station(&station);
  }
  free_shot(empty);
  free_shot(hand);
  free_shot(loaded);
}

static void test_learning_refusals(void) {
  Shot shot = take_shot(FINE, bench(0)), small = take_shot(sized(FINE, 320, 240), bench(0)), shots[65];
  for (int i = 0; i < 65; i++) shots[i] = shot;
  EXPECT(is_not_learned(try_learning(shots, 4, DEFAULTS, 0, 0), parcels_Refusal_bad_image));
  EXPECT(is_not_learned(try_learning(shots, 65, DEFAULTS, 0, 0), parcels_Refusal_bad_image));
  EXPECT(is_not_learned(try_learning(shots, 5, DEFAULTS, 640, 0), parcels_Refusal_bad_settings));
  ((uint16_t *)shot.image.depths.data)[100] = 0;
  EXPECT(is_not_learned(try_learning(shots, 5, DEFAULTS, 100, 0), parcels_Refusal_no_table));
  shots[4] = small;
  EXPECT(is_not_learned(try_learning(shots, 5, DEFAULTS, 0, 0), parcels_Refusal_bad_image));
  free_shot(shot);
  free_shot(small);
}

static parcels_Station learn_roughly(Camera camera, Scene scene) {
  Shot shots[5];
  for (int i = 0; i < 5; i++) shots[i] = take_shot(rough(camera, 1 + i), scene);
  parcels_Station station = learn_from(shots, 5, DEFAULTS);
  for (int i = 0; i < 5; i++) free_shot(shots[i]);
  return station;
}

// Each edge has a fringe, which is new under the plane. So is the foot of the carton's near wall.
static void test_rough_overhang(Scene scene, double degrees_tipped) {
  double base = scene.cartons[0].height, y = (scene.altitude - base) * tan(degrees_tipped * M_PI / 180);
  scene.tilt = degrees_tipped * M_PI / 180;
  scene.cartons[0] = placed(block(450, 400, base), 0, y, 0);
  Camera camera = sized(FINE, 1280, 960);
  parcels_Station station = learn_roughly(camera, scene);
  for (int degrees = 0; degrees <= 90; degrees += 45) {
    Carton carton = placed(block(600, 300, 100), 0, y, base);
    carton.degrees = degrees;
    Shot shot = take_shot(rough(camera, 6 + degrees), with_carton(scene, carton));
    EXPECT(gives(measure_against(&station, shot), carton, over_by(10)));
  }
  parcels_drop_Station(&station);
}

// However far its end hangs down, from level with the platter, a bag isn't measured without it.
static void test_droops(void) {
  parcels_Station station = learn_roughly(FINE, ON_BENCH(SCALE));
  for (int drop = 0; drop <= 50; drop += 5) {
    Carton bag = placed(block(300, 200, 20), 75, 0, 60), end = placed(block(25, 200, 60 - drop), 237.5, 0, 0);
    Shot shot = take_shot(rough(FINE, 6 + drop), ON_BENCH(SCALE, bag, end));
    EXPECT(is_refused(measure_against(&station, shot), parcels_Refusal_unreadable));
  }
  parcels_drop_Station(&station);
}

static void *measure_on_scale(void *station) {
  for (int round = 0; round < 5; round++) {
    Carton carton = placed(block(300, 200, 20 + 20 * round), 0, 0, 60);
    EXPECT(gives(measure_scene(station, ON_BENCH(SCALE, carton)), carton, over_by(1)));
  }
  return NULL;
}

static void test_threads(void) {
  parcels_Station station = learn_scene(ON_BENCH(SCALE));
  pthread_t threads[4];
  for (int i = 0; i < 4; i++) EXPECT(pthread_create(&threads[i], NULL, measure_on_scale, &station) == 0);
  for (int i = 0; i < 4; i++) EXPECT(pthread_join(threads[i], NULL) == 0);
  parcels_drop_Station(&station);
}

// Learns a wide bench, measures a carton that fills about half of the view, and prints both times.
static void test_large(uint32_t width, uint32_t height, size_t count) {
  Camera camera = sized(FINE, width, height);
  Shot empty[3], shots[64];
  for (int i = 0; i < 3; i++) empty[i] = take_shot(rough(camera, 1 + i), bench(0));
  for (size_t i = 0; i < count; i++) shots[i] = empty[i % 3];
  clock_t start = clock();
  parcels_Station station = learn_from(shots, count, DEFAULTS);
  double learning = milliseconds_since(start);
  for (int i = 0; i < 3; i++) free_shot(empty[i]);

  Carton crate = block(850, 480, 150);
  Shot shot = take_shot(rough(camera, 4), ON_BENCH(crate));
  start = clock();
  EXPECT(gives(measure_against(&station, shot), crate, over_by(10)));
  printf("%u x %u: %.0f ms to learn from %zu, %.1f ms to measure\n", width, height, learning, count,
         milliseconds_since(start));
  parcels_drop_Station(&station);
}

int main(void) {
  test_scale();
  test_fixtures();
  test_hidden_ground();
  test_reflection_over_unlearned_spot();
  test_mats();
  test_shelf();
  test_hidden_fixture_adds_to_height();
  test_arm();
  test_boards();
  test_hand_while_learning();
  test_learning_refusals();
  test_rough_overhang(ON_BENCH(SCALE), 25);
  test_rough_overhang(TABLE, 0);
  test_droops();
  test_threads();
  test_large(640, 480, 5);
  test_large(640, 480, 64);
  test_large(4096, 3072, 64);
  puts("The C tests of a learned station passed.");
}
