// A pretend depth camera, 1.2 m above a table and tipped by 5 degrees. A real station would call
// its camera's own library here.
#ifndef CAMERA_H
#define CAMERA_H

#include <stdbool.h>
#include "parcels.h"

// A carton on the table, in millimeters from the spot below the camera. `base` is the height of
// whatever it stands on. Each side leans in by `inset` from its foot to its top.
typedef struct {
  double length, width, height, x, y, degrees, base, inset;
} Carton;

// Cartons on wide, flat ground, below a camera that's tipped by `tilt` radians.
typedef struct {
  double altitude, tilt;
  size_t count;
  Carton cartons[6];
} Scene;

Scene with_carton(Scene scene, Carton carton);

typedef struct {
  parcels_DepthImage image;
  parcels_Lens lens;
} Shot;

// A rough shot has up to 2 mm of noise, lost and wild readings, and a fringe at the carton's edges.
Shot take_shot(uint32_t width, uint32_t height, Carton carton, bool is_rough);

// The same for a scene. It's rough unless `seed` is 0.
Shot take_scene_shot(uint32_t width, uint32_t height, Scene scene, uint64_t seed);

// A shot of 640 x 480 with no noise, whose depths are rounded to multiples of `step` millimeters.
Shot take_stepped_shot(Scene scene, int step);

// Looks straight down at several cartons, with no noise. It's 640 x 480, in whole millimeters.
Shot take_overhead_shot(const Carton *cartons, size_t count);

// Gives one reading to each pixel of an overhead shot that looks at the top of `patch`, as glare does.
Shot with_glare(Shot shot, Carton patch, uint16_t reading);

// Makes each depth the rounded mean of the three by three around it. This frees the old shot.
Shot smoothed(Shot shot);

// Returns a new shot, with noise whose standard deviation is `sigma` millimeters.
Shot with_gaussian_noise(Shot shot, double sigma, uint64_t seed);

// Takes away that share of a shot's readings.
void lose_readings(Shot *shot, double share, uint64_t seed);

void free_shot(Shot *shot);

#endif
