// Tests the library with a camera whose depths come in coarse steps, and with one that smooths its images.
#include <math.h>
#include <stdio.h>
#include <stdlib.h>

#include "camera.h"
#include "parcels.h"

#define EXPECT(condition) \
  ((condition) ? (void)0 : (printf("FAILED at line %d: %s\n", __LINE__, #condition), exit(1)))

enum { SMALL, MEDIUM, LARGE };
static const parcels_Dimensions COMPARTMENTS[] = {{640, 380, 80}, {640, 380, 190}, {640, 380, 410}};
static const parcels_DimensionsSlice BANK = {COMPARTMENTS, 3};

static const Carton CARTON = {.length = 300, .width = 200, .height = 100};

// Places the carton `y` beyond the spot that the camera is aimed at.
static Scene with_carton_at(Scene scene, Carton carton, double y) {
  carton.y = scene.altitude * tan(scene.tilt) + y;
  return with_carton(scene, carton);
}

// Learns at the middle pixel, from five of the shot. This frees the shot, and so do the next two.
static parcels_Station learn(Shot shot, double noise) {
  parcels_DepthImage image = shot.image, images[] = {image, image, image, image, image};
  parcels_Settings settings = parcels_default_settings();
  settings.noise = noise;
  parcels_StationOrRefusal learned = parcels_learn_station((parcels_DepthImageSlice){images, 5}, &shot.lens, &settings, 320, 240);
  EXPECT(learned.kind == parcels_StationOrRefusal_ok);
  free_shot(shot);
  return learned.ok;
}

static parcels_MeasurementOrRefusal measure(Shot shot) {
  parcels_Settings settings = parcels_default_settings();
  parcels_MeasurementOrRefusal answer = parcels_measure(&shot.image, &shot.lens, BANK, 5, &settings);
  free_shot(shot);
  return answer;
}

static parcels_MeasurementOrRefusal measure_at(const parcels_Station *station, Shot shot) {
  parcels_MeasurementOrRefusal answer = parcels_measure_against(station, &shot.image, BANK, 5);
  free_shot(shot);
  return answer;
}

static bool is_refused(parcels_MeasurementOrRefusal answer, parcels_Refusal why) {
  return answer.kind == parcels_MeasurementOrRefusal_failed && answer.failed == why;
}

// A length or a width may be `under` short or `over` long, and a height from 2 mm short to 4 over. This frees the answer.
static bool gives_within(parcels_MeasurementOrRefusal answer, Carton carton, int compartment, double under, double over) {
  if (answer.kind != parcels_MeasurementOrRefusal_ok) return false;
  parcels_Dimensions box = answer.ok.dimensions;
  parcels_IntOrNone choice = answer.ok.compartment;
  parcels_drop_Measurement(&answer.ok);
  return carton.length - under <= box.length && box.length <= carton.length + over && carton.width - under <= box.width &&
         box.width <= carton.width + over && carton.height - 2 <= box.height && box.height <= carton.height + 4 &&
         choice.is_some && choice.value == compartment;
}

static bool gives(parcels_MeasurementOrRefusal answer, Carton carton, int compartment) {
  return gives_within(answer, carton, compartment, 5, 2);
}

static bool is_measured_on_learned_bench(double degrees, int step, double noise, Carton carton, double y) {
  Scene empty = bench(degrees);
  parcels_Station station = learn(take_shot(coarse(PLAIN, step), empty), noise);
  bool is_measured = gives(measure_at(&station, take_shot(coarse(PLAIN, step), with_carton_at(empty, carton, y))), carton, MEDIUM);
  parcels_drop_Station(&station);
  return is_measured;
}

static void test_steps_with_station(void) {
  EXPECT(is_measured_on_learned_bench(2, 4, 6, (Carton){.length = 200, .width = 100, .height = 74}, 150));
  EXPECT(is_measured_on_learned_bench(2, 4, 6, CARTON, -150));
  EXPECT(is_measured_on_learned_bench(2, 4, 6, CARTON, 150));
  EXPECT(is_measured_on_learned_bench(1.5, 4, 6, CARTON, 0));
  EXPECT(is_measured_on_learned_bench(1, 1, 1.5, CARTON, 0));
}

static void test_steps_without_station(void) {
  Scene empty = bench(0.7);
  EXPECT(gives(measure(take_shot(coarse(PLAIN, 4), with_carton_at(empty, CARTON, 0))), CARTON, MEDIUM));
  EXPECT(is_refused(measure(take_shot(coarse(PLAIN, 4), empty)), parcels_Refusal_no_parcel));
}

static void test_smoothing(void) {
  Carton crate = {.length = 600, .width = 360, .height = 300}, turned = CARTON;
  turned.degrees = 30;
  Carton cartons[] = {crate, CARTON, turned};
  int compartments[] = {LARGE, MEDIUM, MEDIUM};
  parcels_Station station = learn(smoothed(take_shot(PLAIN, bench(0))), 6);
  for (int i = 0; i < 3; i++) {
    EXPECT(gives_within(measure(smoothed(take_shot(PLAIN, ON_BENCH(cartons[i])))), cartons[i], compartments[i], 10, 10));
    EXPECT(gives_within(measure_at(&station, smoothed(take_shot(PLAIN, ON_BENCH(cartons[i])))), cartons[i], compartments[i], 10, 10));
  }
  parcels_drop_Station(&station);
}

// Its sides are a real slope, so it loses only its foot.
static void test_tub(void) {
  Carton tub = {.length = 300, .width = 200, .height = 100, .inset = 50};
  parcels_MeasurementOrRefusal answer = measure(take_shot(PLAIN, ON_BENCH(tub)));
  EXPECT(answer.kind == parcels_MeasurementOrRefusal_ok);
  EXPECT(answer.ok.dimensions.length == 290 && answer.ok.dimensions.width == 191 && answer.ok.dimensions.height == 100);
  parcels_drop_Measurement(&answer.ok);
}

int main(void) {
  test_steps_with_station();
  test_steps_without_station();
  test_tub();
  test_smoothing();
  puts("The C tests of other cameras passed.");
}
