// What the C tests share. As in camera.h, a function that's passed a Shot or an Answer frees it, and one that's
// passed a pointer doesn't.
#ifndef CHECKS_H
#define CHECKS_H

#include <stdio.h>
#include <stdlib.h>
#include <time.h>

#include "camera.h"
#include "parcels.h"

#define EXPECT(condition) \
  ((condition) ? (void)0 : (printf("FAILED at %s:%d: %s\n", __FILE__, __LINE__, #condition), exit(1)))

// ---- Scenes ----

static const Carton CARTON = {.length = 300, .width = 200, .height = 100};
static const Carton SCALE = {.length = 450, .width = 400, .height = 60};

// A carton that stands on the ground below the camera.
Carton block(double length, double width, double height);

Carton placed(Carton carton, double x, double y, double base);

// The plain camera's shot of these cartons on the bench.
#define SHOOT(...) take_shot(PLAIN, ON_BENCH(__VA_ARGS__))

// ---- Calling the library ----

#define DEFAULTS parcels_default_settings()

// The defaults, with a work area.
parcels_Settings within(uint32_t first_column, uint32_t last_column, uint32_t first_row, uint32_t last_row);
#define MIDDLE_AREA within(160, 479, 100, 379)

// The compartments are 410, 80 and 190 mm high, so that the order of the list is no help.
typedef enum { NO_COMPARTMENT = -1, LARGE, SMALL, MEDIUM } Compartment;
static const parcels_Dimensions COMPARTMENTS[] = {{640, 380, 410}, {640, 380, 80}, {640, 380, 190}};
enum { CLEARANCE = 5 };

typedef parcels_MeasurementOrRefusal Answer;

Answer measure(Shot shot, parcels_Settings settings);
Answer measure_against(const parcels_Station *station, Shot shot);

parcels_StationOrRefusal try_learning(const Shot *shots, size_t count, parcels_Settings settings, uint32_t column,
                                      uint32_t row);

// These expect a station. The first two learn from five of the shot, and the last two at the middle pixel.
parcels_Station learn_at(Shot shot, parcels_Settings settings, uint32_t column, uint32_t row);
parcels_Station learn(Shot shot, parcels_Settings settings);
parcels_Station learn_from(const Shot *shots, size_t count, parcels_Settings settings);

// ---- Judging its answers ----

bool is_refused(Answer answer, parcels_Refusal why);
bool is_not_learned(parcels_StationOrRefusal learned, parcels_Refusal why);

// By how many millimeters a length or a width may be short or long, and a height low or high.
typedef struct {
  double short_by, long_by, low_by, high_by;
} Tolerance;

static const Tolerance EXACTLY = {0};

// A length or a width may be 5 mm short, and each side `over` too large.
Tolerance over_by(double over);

// Whether it's a measurement of the carton's size.
bool gives(Answer answer, Carton carton, Tolerance tolerance);

// Whether it's that, and has this compartment too.
bool gives_in(Answer answer, Carton carton, Tolerance tolerance, Compartment compartment);

double milliseconds_since(clock_t start);

#endif
