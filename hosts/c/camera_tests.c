// Tests the library with a camera whose depths come in coarse steps, and with one that smooths its images.
#include <math.h>

#include "checks.h"

static const Tolerance WHEN_COARSE = {.short_by = 5, .long_by = 2, .low_by = 2, .high_by = 4};
static const Tolerance WHEN_SMOOTHED = {.short_by = 10, .long_by = 10, .low_by = 2, .high_by = 4};

// Places the carton `y` beyond the spot that the camera is aimed at.
static Scene with_carton_at(Scene scene, Carton carton, double y) {
  carton.y = scene.altitude * tan(scene.tilt) + y;
  return with_carton(scene, carton);
}

static bool is_measured_on_learned_bench(double degrees, int step, double noise, Carton carton, double y) {
  Camera camera = coarse(PLAIN, step);
  parcels_Settings settings = DEFAULTS;
  settings.noise = noise;
  parcels_Station station = learn(take_shot(camera, bench(degrees)), settings);
  Answer answer = measure_against(&station, take_shot(camera, with_carton_at(bench(degrees), carton, y)));
  parcels_drop_Station(&station);
  return gives_in(answer, carton, WHEN_COARSE, MEDIUM);
}

static void test_steps_with_station(void) {
  EXPECT(is_measured_on_learned_bench(2, 4, 6, block(200, 100, 74), 150));
  EXPECT(is_measured_on_learned_bench(2, 4, 6, CARTON, -150));
  EXPECT(is_measured_on_learned_bench(2, 4, 6, CARTON, 150));
  EXPECT(is_measured_on_learned_bench(1.5, 4, 6, CARTON, 0));
  EXPECT(is_measured_on_learned_bench(1, 1, 1.5, CARTON, 0));
}

static void test_steps_with_scale(void) {
  Camera camera = coarse(PLAIN, 4);
  Scene empty = with_carton_at(bench(2), SCALE, 0);
  parcels_Station station = learn(take_shot(camera, empty), DEFAULTS);
  Shot on_scale = take_shot(camera, with_carton_at(empty, placed(CARTON, 0, 0, 60), 0));
  Shot on_bench = take_shot(camera, with_carton_at(empty, placed(block(200, 200, 125), 400, 0, 0), 0));
  EXPECT(gives_in(measure_against(&station, on_scale), block(300, 199, 103), EXACTLY, MEDIUM));
  EXPECT(is_refused(measure_against(&station, on_bench), parcels_Refusal_off_table));
  parcels_drop_Station(&station);
}

static void test_steps_without_station(void) {
  Camera camera = coarse(PLAIN, 4);
  Scene empty = bench(0.7), loaded = with_carton_at(empty, CARTON, 0);
  EXPECT(gives_in(measure(take_shot(camera, loaded), DEFAULTS), CARTON, WHEN_COARSE, MEDIUM));
  EXPECT(is_refused(measure(take_shot(camera, empty), DEFAULTS), parcels_Refusal_no_parcel));
}

static void test_smoothing(void) {
  Carton turned = CARTON;
  turned.degrees = 30;
  Carton cartons[] = {block(600, 360, 300), CARTON, turned};
  Compartment compartments[] = {LARGE, MEDIUM, MEDIUM};
  parcels_Station station = learn(smoothed(take_shot(PLAIN, bench(0))), DEFAULTS);
  for (int i = 0; i < 3; i++) {
    Shot shot = smoothed(SHOOT(cartons[i]));
    EXPECT(gives_in(measure(copy_of(&shot), DEFAULTS), cartons[i], WHEN_SMOOTHED, compartments[i]));
    EXPECT(gives_in(measure_against(&station, shot), cartons[i], WHEN_SMOOTHED, compartments[i]));
  }
  parcels_drop_Station(&station);
}

static void test_smoothing_with_scale(void) {
  parcels_Station station = learn(smoothed(SHOOT(SCALE)), DEFAULTS);
  Shot shot = smoothed(SHOOT(SCALE, placed(CARTON, 0, 0, 60)));
  EXPECT(gives(measure_against(&station, shot), block(297, 195, 100), EXACTLY));
  parcels_drop_Station(&station);
}

static void test_smoothing_with_work_area(void) {
  Shot shot = smoothed(SHOOT(CARTON, placed(block(150, 150, 100), 480, 0, 0)));
  EXPECT(is_refused(measure(copy_of(&shot), DEFAULTS), parcels_Refusal_several_parcels));
  EXPECT(gives(measure(shot, MIDDLE_AREA), block(295, 195, 100), EXACTLY));
}

// Its sides are a real slope, so it loses only its foot.
static void test_tub(void) {
  Carton tub = {.length = 300, .width = 200, .height = 100, .inset = 50};
  EXPECT(gives(measure(SHOOT(tub), DEFAULTS), block(290, 191, 100), EXACTLY));
}

int main(void) {
  test_steps_with_station();
  test_steps_with_scale();
  test_steps_without_station();
  test_tub();
  test_smoothing();
  test_smoothing_with_scale();
  test_smoothing_with_work_area();
  puts("The C tests of other cameras passed.");
}
