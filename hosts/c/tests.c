// Tests the library as a C program sees it, on images as large as real cameras give.
#include <math.h>
#include <pthread.h>
#include <stdio.h>
#include <stdlib.h>
#include <time.h>

#include "camera.h"
#include "parcels.h"

#define EXPECT(condition) \
  ((condition) ? (void)0 : (printf("FAILED at line %d: %s\n", __LINE__, #condition), exit(1)))

static const parcels_Dimensions BANK[] = {{640, 380, 410}, {640, 380, 80}, {640, 380, 190}};
static const Carton SHOES = {.length = 340, .width = 210, .height = 120, .y = 90, .degrees = 55};

static parcels_MeasurementOrRefusal measure(Shot shot) {
  parcels_Settings settings = parcels_default_settings();
  return parcels_measure(&shot.image, &shot.lens, (parcels_DimensionsSlice){BANK, 3}, 5, &settings);
}

static bool is_refused(parcels_MeasurementOrRefusal answer, parcels_Refusal why) {
  return answer.kind == parcels_MeasurementOrRefusal_failed && answer.failed == why;
}

// Points are taken to the nearest micrometer.
static bool is_within(parcels_Vec3F64 offset, parcels_Vec3F64 axis, uint32_t side) {
  double along = offset.x * axis.x + offset.y * axis.y + offset.z * axis.z;
  return -0.001 <= along && along <= side + 0.001;
}

static void expect_enclosed(Shot shot, const parcels_Measurement *found) {
  EXPECT(found->mask.size == shot.image.depths.size);
  parcels_Pose pose = found->pose;
  for (size_t pixel = 0; pixel < found->mask.size; pixel++) {
    if (!found->mask.data[pixel]) continue;
    double z = shot.image.depths.data[pixel] * (shot.image.micrometers_per_step / 1000.0);
    double x = (pixel % shot.image.width - shot.lens.center_x) / shot.lens.focal_x * z;
    double y = (pixel / shot.image.width - shot.lens.center_y) / shot.lens.focal_y * z;
    parcels_Vec3F64 offset = {x - pose.corner.x, y - pose.corner.y, z - pose.corner.z};
    EXPECT(is_within(offset, pose.length_axis, found->dimensions.length));
    EXPECT(is_within(offset, pose.width_axis, found->dimensions.width));
    EXPECT(is_within(offset, pose.height_axis, found->dimensions.height));
  }
}

// Expects each side to be at most `under` millimeters short, and at most `over` long.
static void expect_carton(Shot shot, Carton carton, double under, double over, int compartment) {
  parcels_MeasurementOrRefusal answer = measure(shot);
  EXPECT(answer.kind == parcels_MeasurementOrRefusal_ok);
  parcels_Dimensions box = answer.ok.dimensions;
  EXPECT(carton.length - under <= box.length && box.length <= carton.length + over);
  EXPECT(carton.width - under <= box.width && box.width <= carton.width + over);
  EXPECT(carton.height <= box.height && box.height <= carton.height + over);
  EXPECT((answer.ok.compartment.is_some ? answer.ok.compartment.value : -1) == compartment);
  expect_enclosed(shot, &answer.ok);
  parcels_drop_Measurement(&answer.ok);
}

// A pixel is 2 mm wide here. A fringe point or a wild one that's within the noise and two pixels of
// the carton's surface counts as part of it.
static void test_every_angle(void) {
  for (Carton carton = SHOES; carton.degrees < 235; carton.degrees += 5) {
    Scene scene = with_carton(bench(5), carton);
    Shot clean = take_shot(FINE, scene), noisy = take_shot(rough(FINE, 1), scene);
    expect_carton(clean, carton, 4, 1, 2);
    expect_carton(noisy, carton, 4, 10, 2);
    free_shot(clean);
    free_shot(noisy);
  }
}

// Gaussian noise has no limit, so hundreds of the table's readings in each image are over `noise`.
static void test_table_stays_out_of_mask(Carton carton, int images) {
  Shot clean = take_shot(PLAIN, ON_BENCH(carton));
  for (int seed = 0; seed < images; seed++) {
    Shot shot = with_gaussian_noise(copy_of(&clean), 2, seed);
    parcels_MeasurementOrRefusal answer = measure(shot);
    EXPECT(answer.kind == parcels_MeasurementOrRefusal_ok);
    EXPECT(fabs(answer.ok.dimensions.length - carton.length) <= 4);
    EXPECT(fabs(answer.ok.dimensions.width - carton.width) <= 4);
    for (size_t pixel = 0; pixel < answer.ok.mask.size; pixel++) {
      if (answer.ok.mask.data[pixel]) EXPECT(clean.image.depths.data[pixel] < 1200);
    }
    parcels_drop_Measurement(&answer.ok);
    free_shot(shot);
  }
  free_shot(clean);
}

// However thin the board under a block is, from 5 mm up, it's refused or measured whole.
static void test_boards(void) {
  for (double thickness = 5; thickness <= 10; thickness++) {
    Carton board = {.length = 700, .width = 300, .height = thickness};
    Carton block = {.length = 200, .width = 150, .height = 40};
    Shot clean = take_shot(PLAIN, ON_BENCH(board, block));
    for (int seed = 0; seed < 15; seed++) {
      Shot shot = with_gaussian_noise(copy_of(&clean), seed % 3, seed);
      parcels_MeasurementOrRefusal answer = measure(shot);
      free_shot(shot);
      if (thickness < 10 && is_refused(answer, parcels_Refusal_unreadable)) continue;

      // Each end may be short by `noise` and two pixels.
      EXPECT(answer.kind == parcels_MeasurementOrRefusal_ok);
      EXPECT(answer.ok.dimensions.length >= 680 && answer.ok.dimensions.width >= 280);
      EXPECT(!answer.ok.compartment.is_some);
      parcels_drop_Measurement(&answer.ok);
    }
    free_shot(clean);
  }
}

static void test_sheets(void) {
  Carton thin = {.length = 500, .width = 350, .height = 5, .degrees = 20}, thick = thin;
  thick.height = 10;
  Shot thin_shot = take_shot(PLAIN, ON_BENCH(thin)), thick_shot = take_shot(PLAIN, ON_BENCH(thick));
  for (int seed = 0; seed < 20; seed++) {
    Shot shot = with_gaussian_noise(copy_of(&thin_shot), 2, seed);
    EXPECT(is_refused(measure(shot), parcels_Refusal_no_parcel));
    free_shot(shot);

    shot = with_gaussian_noise(copy_of(&thick_shot), 2, seed);
    expect_carton(shot, thick, 4, 11, 1);
    free_shot(shot);
  }
  free_shot(thin_shot);
  free_shot(thick_shot);
}

static void test_refusals(void) {
  Shot cut_off = take_shot(rough(FINE, 1), with_carton(bench(5), (Carton){.length = 340, .width = 210, .height = 120, .x = 550}));
  EXPECT(is_refused(measure(cut_off), parcels_Refusal_cut_off));
  free_shot(cut_off);

  Shot shot = take_shot(rough(FINE, 1), with_carton(bench(5), (Carton){0})), broken = shot;
  EXPECT(is_refused(measure(shot), parcels_Refusal_no_parcel));
  broken.image.height++;
  EXPECT(is_refused(measure(broken), parcels_Refusal_bad_image));
  EXPECT(is_refused(measure((Shot){0}), parcels_Refusal_bad_image));
  broken = shot;
  broken.lens.focal_x = NAN;
  EXPECT(is_refused(measure(broken), parcels_Refusal_bad_lens));

  parcels_Settings unset = {0};
  parcels_DimensionsSlice no_compartments = {0};
  EXPECT(is_refused(parcels_measure(&shot.image, &shot.lens, no_compartments, 5, &unset), parcels_Refusal_bad_settings));
  free_shot(shot);
}

static void *measure_shoes(void *shot) {
  for (int round = 0; round < 5; round++) expect_carton(*(Shot *)shot, SHOES, 4, 10, 2);
  return NULL;
}

static void test_threads(void) {
  Shot shot = take_shot(rough(FINE, 1), with_carton(bench(5), SHOES));
  pthread_t threads[4];
  for (int i = 0; i < 4; i++) EXPECT(pthread_create(&threads[i], NULL, measure_shoes, &shot) == 0);
  for (int i = 0; i < 4; i++) EXPECT(pthread_join(threads[i], NULL) == 0);
  free_shot(shot);
}

// Measures a carton that fills about half of the view, and prints how long that takes.
static void test_large(uint32_t width, uint32_t height) {
  Carton crate = {.length = 850, .width = 480, .height = 150, .y = 90, .degrees = 3};
  Shot shot = take_shot(rough(sized(FINE, width, height), 1), with_carton(bench(5), crate));
  expect_carton(shot, crate, 4, 10, -1);

  clock_t start = clock();
  parcels_MeasurementOrRefusal answer = measure(shot);
  printf("%u x %u: %.1f ms\n", width, height, 1000.0 * (clock() - start) / CLOCKS_PER_SEC);
  parcels_drop_Measurement(&answer.ok);
  free_shot(shot);
}

int main(void) {
  test_every_angle();
  test_table_stays_out_of_mask((Carton){.length = 340, .width = 210, .height = 120, .x = 150, .y = 200, .degrees = 25}, 200);
  test_table_stays_out_of_mask((Carton){.length = 340, .width = 210, .height = 10, .degrees = 25}, 50);
  test_boards();
  test_sheets();
  test_refusals();
  test_threads();
  test_large(640, 480);
  test_large(1280, 720);
  test_large(4096, 3072);
  puts("The C tests passed.");
}
