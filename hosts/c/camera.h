// A pretend depth camera, which traces rays through a scene of cartons. It shares no code with the library.
// A real station would call its camera's own library here.
#ifndef CAMERA_H
#define CAMERA_H

#include "parcels.h"

// A carton on the table, in millimeters from the spot below the camera. `base` is the height of
// whatever it stands on. Each side leans in by `inset` from its foot to its top.
typedef struct {
  double length, width, height, x, y, degrees, base, inset;
} Carton;

// Cartons on wide, flat ground, `altitude` below a camera that's tipped by `tilt` radians.
typedef struct {
  double altitude, tilt;
  size_t count;
  Carton cartons[6];
} Scene;

enum { BENCH_ALTITUDE = 1200 };

// A bare bench.
Scene bench(double degrees_tipped);

Scene with_carton(Scene scene, Carton carton);

// These cartons on `bench(0)`.
#define ON_BENCH(...) \
  ((Scene){.altitude = BENCH_ALTITUDE, .count = sizeof(Carton[]){__VA_ARGS__} / sizeof(Carton), \
           .cartons = {__VA_ARGS__}})

// Its focal length is 0.9 times its width. Each depth is rounded to a multiple of `rounding` steps.
// Unless `rough_seed` is 0, a shot has up to 2 mm of noise, lost and wild readings, and a fringe at each edge.
typedef struct {
  uint32_t width, height, steps_per_millimeter, rounding;
  uint64_t rough_seed;
} Camera;

// These give whole millimeters, and quarters.
static const Camera PLAIN = {.width = 640, .height = 480, .steps_per_millimeter = 1, .rounding = 1};
static const Camera FINE = {.width = 640, .height = 480, .steps_per_millimeter = 4, .rounding = 1};

Camera sized(Camera camera, uint32_t width, uint32_t height);
Camera coarse(Camera camera, uint32_t rounding);
Camera rough(Camera camera, uint64_t seed);

// A shot owns its depths. A function that's passed a Shot uses it up, and one that's passed a pointer doesn't.
typedef struct {
  parcels_DepthImage image;
  parcels_Lens lens;
} Shot;

Shot take_shot(Camera camera, Scene scene);
Shot copy_of(const Shot *shot);
void free_shot(Shot shot);

// Gives one reading to each pixel that looks at the top of `patch`, as glare does. The scene has to be on `bench(0)`.
Shot with_glare(Shot shot, Carton patch, uint16_t reading);

// Makes each depth the rounded mean of the three by three around it.
Shot smoothed(Shot shot);

// Adds noise whose standard deviation is `sigma` millimeters.
Shot with_gaussian_noise(Shot shot, double sigma, uint64_t seed);

// Takes away that share of the readings.
Shot with_lost_readings(Shot shot, double share, uint64_t seed);

#endif
