#include "camera.h"

#include <math.h>
#include <stdlib.h>
#include <string.h>

// Narrows the depths between which a ray is inside the carton, by one pair of its faces.
static void clip(double start, double rate, double low, double high, double *enters, double *leaves) {
  double at_low = (low - start) / rate, at_high = (high - start) / rate;
  *enters = fmax(*enters, fmin(at_low, at_high));
  *leaves = fmin(*leaves, fmax(at_low, at_high));
}

// The same for a pair of sides that are `half` from the middle at depth 0, and `spread` more for each millimeter deeper.
static void clip_sides(double start, double rate, double half, double spread, double *enters, double *leaves) {
  clip(start, rate - spread, -INFINITY, half, enters, leaves);
  clip(start, rate + spread, -half, INFINITY, enters, leaves);
}

static double depth_at(parcels_Lens lens, const Scene *scene, double column, double row) {
  double x = (column - lens.center_x) / lens.focal_x, down = (row - lens.center_y) / lens.focal_y;
  double y = sin(scene->tilt) - down * cos(scene->tilt), z = -cos(scene->tilt) - down * sin(scene->tilt);

  double depth = scene->altitude / -z;
  for (size_t i = 0; i < scene->count; i++) {
    Carton carton = scene->cartons[i];
    double c = cos(carton.degrees * M_PI / 180), s = sin(carton.degrees * M_PI / 180);
    double enters = 0, leaves = INFINITY;
    double lean = carton.inset ? carton.inset / carton.height : 0, lost = lean * (scene->altitude - carton.base);
    clip_sides(-carton.x * c - carton.y * s, x * c + y * s, carton.length / 2 - lost, -lean * z, &enters, &leaves);
    clip_sides(carton.x * s - carton.y * c, y * c - x * s, carton.width / 2 - lost, -lean * z, &enters, &leaves);
    clip(scene->altitude, z, carton.base, carton.base + carton.height, &enters, &leaves);
    if (enters <= leaves) depth = fmin(depth, enters);
  }
  return depth;
}

Scene bench(double degrees_tipped) { return (Scene){.altitude = BENCH_ALTITUDE, .tilt = degrees_tipped * M_PI / 180}; }

Scene with_carton(Scene scene, Carton carton) {
  if (scene.count == sizeof scene.cartons / sizeof *scene.cartons) abort();
  scene.cartons[scene.count++] = carton;
  return scene;
}

// From 0 up to 1, and the same on every machine.
static double next_random(uint64_t *state) {
  *state = *state * 6364136223846793005u + 1442695040888963407u;
  return (double)(*state >> 11) / 0x1p53;
}

Camera sized(Camera camera, uint32_t width, uint32_t height) {
  camera.width = width;
  camera.height = height;
  return camera;
}

Camera coarse(Camera camera, uint32_t rounding) {
  camera.rounding = rounding;
  return camera;
}

Camera rough(Camera camera, uint64_t seed) {
  camera.rough_seed = seed;
  return camera;
}

static uint16_t *new_depths(size_t size) {
  uint16_t *depths = malloc(size * sizeof *depths);
  if (!depths) abort();
  return depths;
}

static uint16_t *depths_of(Shot *shot) { return (uint16_t *)shot->image.depths.data; }

Shot take_shot(Camera camera, Scene scene) {
  uint32_t width = camera.width, height = camera.height;
  parcels_Lens lens = {
      .focal_x = 0.9 * width, .focal_y = 0.9 * width, .center_x = width / 2.0, .center_y = height / 2.0};
  size_t size = (size_t)width * height;
  uint16_t *depths = new_depths(size);

  uint64_t state = camera.rough_seed;
  for (size_t pixel = 0; pixel < size; pixel++) {
    double column = pixel % width, row = pixel / width;
    double depth = depth_at(lens, &scene, column, row);
    if (camera.rough_seed) {
      // A pixel on an edge sees some of each surface, and reads somewhere between them.
      double beside = depth_at(lens, &scene, column + 1, row);
      if (fabs(beside - depth) > 30) depth += (beside - depth) * next_random(&state);

      double luck = next_random(&state);
      if (luck < 0.02) depth = 0;
      else if (luck < 0.022) depth = 300 + 2000 * next_random(&state);
      else depth += 4 * next_random(&state) - 2;
    }
    depths[pixel] = (uint16_t)(camera.rounding * lround(depth * camera.steps_per_millimeter / camera.rounding));
  }

  uint32_t step = 1000 / camera.steps_per_millimeter;
  return (Shot){{.width = width, .height = height, .depths = {depths, size}, .micrometers_per_step = step}, lens};
}

Shot copy_of(const Shot *shot) {
  Shot copy = *shot;
  size_t size = shot->image.depths.size;
  copy.image.depths.data = memcpy(new_depths(size), shot->image.depths.data, size * sizeof(uint16_t));
  return copy;
}

void free_shot(Shot shot) { free(depths_of(&shot)); }

Shot with_glare(Shot shot, Carton patch, uint16_t reading) {
  uint16_t *depths = depths_of(&shot);
  double depth = BENCH_ALTITUDE - patch.base - patch.height;
  for (size_t pixel = 0; pixel < shot.image.depths.size; pixel++) {
    double x = (pixel % shot.image.width - shot.lens.center_x) / shot.lens.focal_x * depth;
    double y = (shot.lens.center_y - pixel / shot.image.width) / shot.lens.focal_y * depth;
    if (fabs(x - patch.x) <= patch.length / 2 && fabs(y - patch.y) <= patch.width / 2) depths[pixel] = reading;
  }
  return shot;
}

Shot smoothed(Shot shot) {
  Shot sharp = copy_of(&shot);
  uint16_t *depths = depths_of(&shot);
  int width = shot.image.width, height = shot.image.height;
  for (int pixel = 0; pixel < width * height; pixel++) {
    double total = 0, count = 0;
    for (int row = pixel / width - 1; row <= pixel / width + 1; row++) {
      for (int column = pixel % width - 1; column <= pixel % width + 1; column++) {
        if (row < 0 || row >= height || column < 0 || column >= width) continue;
        total += sharp.image.depths.data[row * width + column];
        count++;
      }
    }
    depths[pixel] = (uint16_t)lround(total / count);
  }

  free_shot(sharp);
  return shot;
}

Shot with_gaussian_noise(Shot shot, double sigma, uint64_t seed) {
  uint16_t *depths = depths_of(&shot);
  double steps = sigma * 1000 / shot.image.micrometers_per_step;
  for (size_t pixel = 0; pixel < shot.image.depths.size; pixel++) {
    double radius = sqrt(-2 * log(1 - next_random(&seed))), angle = 2 * M_PI * next_random(&seed);
    depths[pixel] = (uint16_t)lround(depths[pixel] + steps * radius * cos(angle));
  }
  return shot;
}

Shot with_lost_readings(Shot shot, double share, uint64_t seed) {
  uint16_t *depths = depths_of(&shot);
  for (size_t pixel = 0; pixel < shot.image.depths.size; pixel++) {
    if (next_random(&seed) < share) depths[pixel] = 0;
  }
  return shot;
}
