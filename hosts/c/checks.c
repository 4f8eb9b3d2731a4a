#include "checks.h"

static const parcels_DimensionsSlice BANK = {COMPARTMENTS, sizeof COMPARTMENTS / sizeof *COMPARTMENTS};

Carton block(double length, double width, double height) {
  return (Carton){.length = length, .width = width, .height = height};
}

Carton placed(Carton carton, double x, double y, double base) {
  carton.x = x;
  carton.y = y;
  carton.base = base;
  return carton;
}

parcels_Settings within(uint32_t first_column, uint32_t last_column, uint32_t first_row, uint32_t last_row) {
  parcels_Settings settings = DEFAULTS;
  settings.work_area = (parcels_WorkAreaOrNone){true, {first_column, last_column, first_row, last_row}};
  return settings;
}

Answer measure(Shot shot, parcels_Settings settings) {
  Answer answer = parcels_measure(&shot.image, &shot.lens, BANK, CLEARANCE, &settings);
  free_shot(shot);
  return answer;
}

Answer measure_against(const parcels_Station *station, Shot shot) {
  Answer answer = parcels_measure_against(station, &shot.image, BANK, CLEARANCE);
  free_shot(shot);
  return answer;
}

parcels_StationOrRefusal try_learning(const Shot *shots, size_t count, parcels_Settings settings, uint32_t column,
                                      uint32_t row) {
  parcels_DepthImage images[count];
  for (size_t i = 0; i < count; i++) images[i] = shots[i].image;
  return parcels_learn_station((parcels_DepthImageSlice){images, count}, &shots[0].lens, &settings, column, row);
}

static parcels_Station expect_station(parcels_StationOrRefusal learned) {
  EXPECT(learned.kind == parcels_StationOrRefusal_ok);
  return learned.ok;
}

parcels_Station learn_at(Shot shot, parcels_Settings settings, uint32_t column, uint32_t row) {
  parcels_StationOrRefusal learned = try_learning((Shot[]){shot, shot, shot, shot, shot}, 5, settings, column, row);
  free_shot(shot);
  return expect_station(learned);
}

parcels_Station learn(Shot shot, parcels_Settings settings) {
  return learn_at(shot, settings, shot.image.width / 2, shot.image.height / 2);
}

parcels_Station learn_from(const Shot *shots, size_t count, parcels_Settings settings) {
  return expect_station(try_learning(shots, count, settings, shots[0].image.width / 2, shots[0].image.height / 2));
}

bool is_refused(Answer answer, parcels_Refusal why) {
  if (answer.kind == parcels_MeasurementOrRefusal_failed) return answer.failed == why;
  parcels_drop_Measurement(&answer.ok);
  return false;
}

bool is_not_learned(parcels_StationOrRefusal learned, parcels_Refusal why) {
  if (learned.kind == parcels_StationOrRefusal_failed) return learned.failed == why;
  parcels_drop_Station(&learned.ok);
  return false;
}

Tolerance over_by(double over) { return (Tolerance){.short_by = 5, .long_by = over, .high_by = over}; }

static bool is_about(double side, double expected, double under, double over) {
  return expected - under <= side && side <= expected + over;
}

bool gives(Answer answer, Carton carton, Tolerance tolerance) {
  if (answer.kind != parcels_MeasurementOrRefusal_ok) return false;
  parcels_Dimensions box = answer.ok.dimensions;
  parcels_drop_Measurement(&answer.ok);
  return is_about(box.length, carton.length, tolerance.short_by, tolerance.long_by) &&
         is_about(box.width, carton.width, tolerance.short_by, tolerance.long_by) &&
         is_about(box.height, carton.height, tolerance.low_by, tolerance.high_by);
}

bool gives_in(Answer answer, Carton carton, Tolerance tolerance, Compartment compartment) {
  if (answer.kind != parcels_MeasurementOrRefusal_ok) return false;
  parcels_IntOrNone choice = answer.ok.compartment;
  return gives(answer, carton, tolerance) && (choice.is_some ? choice.value : NO_COMPARTMENT) == compartment;
}

double milliseconds_since(clock_t start) { return 1000.0 * (clock() - start) / CLOCKS_PER_SEC; }
