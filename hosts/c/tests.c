// Tests the library as a C program sees it, on images as large as real cameras give.
#include <math.h>
#include <pthread.h>

#include "checks.h"

static const Carton SHOES = {.length = 340, .width = 210, .height = 120, .y = 90, .degrees = 55};

static Scene on_tipped_bench(Carton carton) { return with_carton(bench(5), carton); }

// Points are taken to the nearest micrometer.
static bool is_within(parcels_Vec3F64 offset, parcels_Vec3F64 axis, uint32_t side) {
  double along = offset.x * axis.x + offset.y * axis.y + offset.z * axis.z;
  return -0.001 <= along && along <= side + 0.001;
}

static void expect_enclosed(const Shot *shot, const parcels_Measurement *found) {
  EXPECT(found->mask.size == shot->image.depths.size);
  parcels_Pose pose = found->pose;
  for (size_t pixel = 0; pixel < found->mask.size; pixel++) {
    if (!found->mask.data[pixel]) continue;
    double z = shot->image.depths.data[pixel] * (shot->image.micrometers_per_step / 1000.0);
    double x = (pixel % shot->image.width - shot->lens.center_x) / shot->lens.focal_x * z;
    double y = (pixel / shot->image.width - shot->lens.center_y) / shot->lens.focal_y * z;
    parcels_Vec3F64 offset = {x - pose.corner.x, y - pose.corner.y, z - pose.corner.z};
    EXPECT(is_within(offset, pose.length_axis, found->dimensions.length));
    EXPECT(is_within(offset, pose.width_axis, found->dimensions.width));
    EXPECT(is_within(offset, pose.height_axis, found->dimensions.height));
  }
}

// A length or a width may be 4 mm short, and each side `over` too large. The box has to hold the mask's points.
static void expect_carton(Shot shot, Carton carton, double over, Compartment compartment) {
  Answer answer = measure(copy_of(&shot), DEFAULTS);
  EXPECT(answer.kind == parcels_MeasurementOrRefusal_ok);
  expect_enclosed(&shot, &answer.ok);
  EXPECT(gives_in(answer, carton, (Tolerance){.short_by = 4, .long_by = over, .high_by = over}, compartment));
  free_shot(shot);
}

// A pixel is 2 mm wide here. A fringe point or a wild one that's within the noise and two pixels of
// the carton's surface counts as part of it.
static void test_every_angle(void) {
  for (Carton carton = SHOES; carton.degrees < 235; carton.degrees += 5) {
    expect_carton(take_shot(FINE, on_tipped_bench(carton)), carton, 1, MEDIUM);
    expect_carton(take_shot(rough(FINE, 1), on_tipped_bench(carton)), carton, 10, MEDIUM);
  }
}

// Gaussian noise has no limit, so hundreds of the table's readings in each image are over `noise`.
static void test_table_stays_out_of_mask(Carton carton, int images) {
  Shot clean = SHOOT(carton);
  for (int seed = 0; seed < images; seed++) {
    Answer answer = measure(with_gaussian_noise(copy_of(&clean), 2, seed), DEFAULTS);
    EXPECT(answer.kind == parcels_MeasurementOrRefusal_ok);
    EXPECT(fabs(answer.ok.dimensions.length - carton.length) <= 4);
    EXPECT(fabs(answer.ok.dimensions.width - carton.width) <= 4);
    for (size_t pixel = 0; pixel < answer.ok.mask.size; pixel++) {
      if (answer.ok.mask.data[pixel]) EXPECT(clean.image.depths.data[pixel] < 1200);
    }
    parcels_drop_Measurement(&answer.ok);
  }
  free_shot(clean);
}

// However thin the board under a block is, from 5 mm up, it's refused or measured whole.
static void test_boards(void) {
  for (double thickness = 5; thickness <= 10; thickness++) {
    Shot clean = SHOOT(block(700, 300, thickness), block(200, 150, 40));
    for (int seed = 0; seed < 15; seed++) {
      Answer answer = measure(with_gaussian_noise(copy_of(&clean), seed % 3, seed), DEFAULTS);
      if (answer.kind == parcels_MeasurementOrRefusal_failed) {
        EXPECT(thickness < 10 && answer.failed == parcels_Refusal_unreadable);
        continue;
      }

      // Each end may be short by `noise` and two pixels.
      EXPECT(answer.ok.dimensions.length >= 680 && answer.ok.dimensions.width >= 280);
      EXPECT(!answer.ok.compartment.is_some);
      parcels_drop_Measurement(&answer.ok);
    }
    free_shot(clean);
  }
}

static void test_sheets(void) {
  Carton thin = {.length = 500, .width = 350, .height = 5, .degrees = 20}, thick = thin;
  thick.height = 10;
  Shot thin_shot = SHOOT(thin), thick_shot = SHOOT(thick);
  for (int seed = 0; seed < 20; seed++) {
    EXPECT(is_refused(measure(with_gaussian_noise(copy_of(&thin_shot), 2, seed), DEFAULTS), parcels_Refusal_no_parcel));
    expect_carton(with_gaussian_noise(copy_of(&thick_shot), 2, seed), thick, 11, SMALL);
  }
  free_shot(thin_shot);
  free_shot(thick_shot);
}

static void test_refusals(void) {
  Shot cut_off = take_shot(rough(FINE, 1), on_tipped_bench(placed(block(340, 210, 120), 550, 0, 0)));
  EXPECT(is_refused(measure(cut_off, DEFAULTS), parcels_Refusal_cut_off));

  Shot empty = take_shot(rough(FINE, 1), bench(5)), too_tall = copy_of(&empty), unfocused = copy_of(&empty);
  too_tall.image.height++;
  unfocused.lens.focal_x = NAN;
  EXPECT(is_refused(measure(copy_of(&empty), DEFAULTS), parcels_Refusal_no_parcel));
  EXPECT(is_refused(measure(too_tall, DEFAULTS), parcels_Refusal_bad_image));
  EXPECT(is_refused(measure((Shot){0}, DEFAULTS), parcels_Refusal_bad_image));
  EXPECT(is_refused(measure(unfocused, DEFAULTS), parcels_Refusal_bad_lens));

  parcels_Settings unset = {0};
  parcels_DimensionsSlice no_compartments = {0};
  Answer answer = parcels_measure(&empty.image, &empty.lens, no_compartments, CLEARANCE, &unset);
  EXPECT(is_refused(answer, parcels_Refusal_bad_settings));
  free_shot(empty);
}

// C may pass an empty list as a null pointer.
static void test_no_compartments(void) {
  parcels_DimensionsSlice none = {0};
  parcels_Settings settings = MIDDLE_AREA;
  parcels_Station station = learn(take_shot(PLAIN, bench(0)), settings);
  Shot shot = SHOOT(CARTON);
  Answer answers[] = {parcels_measure(&shot.image, &shot.lens, none, CLEARANCE, &settings),
                      parcels_measure_against(&station, &shot.image, none, CLEARANCE)};
  for (int i = 0; i < 2; i++) EXPECT(gives_in(answers[i], CARTON, over_by(1), NO_COMPARTMENT));
  free_shot(shot);
  parcels_drop_Station(&station);
}

// It's -1 if none of them holds the box.
static int64_t position_among(const parcels_Dimensions *compartments, size_t count) {
  parcels_Dimensions box = {298, 199, 100};
  parcels_DimensionsSlice bank = {compartments, count};
  parcels_IntOrNone choice = parcels_choose_compartment(&box, bank, CLEARANCE);
  return choice.is_some ? choice.value : -1;
}

static void test_choosing_again(void) {
  parcels_Dimensions small = COMPARTMENTS[SMALL], medium = COMPARTMENTS[MEDIUM], large = COMPARTMENTS[LARGE];
  EXPECT(position_among((parcels_Dimensions[]){small, medium, large}, 3) == 1);
  EXPECT(position_among((parcels_Dimensions[]){small, large}, 2) == 1);
  EXPECT(position_among(&small, 1) == -1);
  EXPECT(position_among(NULL, 0) == -1);
}

static void *measure_shoes(void *shot) {
  for (int round = 0; round < 5; round++) expect_carton(copy_of(shot), SHOES, 10, MEDIUM);
  return NULL;
}

static void test_threads(void) {
  Shot shot = take_shot(rough(FINE, 1), on_tipped_bench(SHOES));
  pthread_t threads[4];
  for (int i = 0; i < 4; i++) EXPECT(pthread_create(&threads[i], NULL, measure_shoes, &shot) == 0);
  for (int i = 0; i < 4; i++) EXPECT(pthread_join(threads[i], NULL) == 0);
  free_shot(shot);
}

// Measures a carton that fills about half of the view, and prints how long that takes.
static void test_large(uint32_t width, uint32_t height) {
  Carton crate = {.length = 850, .width = 480, .height = 150, .y = 90, .degrees = 3};
  Shot shot = take_shot(rough(sized(FINE, width, height), 1), on_tipped_bench(crate));
  expect_carton(copy_of(&shot), crate, 10, NO_COMPARTMENT);

  clock_t start = clock();
  Answer answer = measure(shot, DEFAULTS);
  printf("%u x %u: %.1f ms\n", width, height, milliseconds_since(start));
  parcels_drop_Measurement(&answer.ok);
}

int main(void) {
  test_every_angle();
  test_table_stays_out_of_mask(
      (Carton){.length = 340, .width = 210, .height = 120, .x = 150, .y = 200, .degrees = 25}, 200);
  test_table_stays_out_of_mask((Carton){.length = 340, .width = 210, .height = 10, .degrees = 25}, 50);
  test_boards();
  test_sheets();
  test_refusals();
  test_no_compartments();
  test_choosing_again();
  test_threads();
  test_large(640, 480);
  test_large(1280, 720);
  test_large(4096, 3072);
  puts("The C tests passed.");
}
