#include "camera.h"

#include <math.h>
#include <stdlib.h>

static const double ALTITUDE = 1200, TILT = 5 * M_PI / 180;
enum { STEPS_PER_MILLIMETER = 4 };

// Narrows the depths between which a ray is inside the carton, by one pair of its faces.
static void clip(double start, double rate, double low, double high, double *enters, double *leaves) {
  double at_low = (low - start) / rate, at_high = (high - start) / rate;
  *enters = fmax(*enters, fmin(at_low, at_high));
  *leaves = fmin(*leaves, fmax(at_low, at_high));
}

// The same for a pair of sides that are `half` from the middle at depth 0, and `spread` more for each millimeter deeper.
static void clip_sides(double start, double rate, double half, double spread, double *enters, double *leaves) {
  clip(start, rate - spread, -INFINITY, half, enters, leaves);
  clip(start, rate + spread, -half, INFINITY, enters, leaves);
}

static double depth_at(parcels_Lens lens, const Scene *scene, double column, double row) {
  double x = (column - lens.center_x) / lens.focal_x, down = (row - lens.center_y) / lens.focal_y;
  double y = sin(scene->tilt) - down * cos(scene->tilt), z = -cos(scene->tilt) - down * sin(scene->tilt);

  double depth = scene->altitude / -z;
  for (size_t i = 0; i < scene->count; i++) {
    Carton carton = scene->cartons[i];
    double c = cos(carton.degrees * M_PI / 180), s = sin(carton.degrees * M_PI / 180);
    double enters = 0, leaves = INFINITY;
    double lean = carton.inset ? carton.inset / carton.height : 0, lost = lean * (scene->altitude - carton.base);
    clip_sides(-carton.x * c - carton.y * s, x * c + y * s, carton.length / 2 - lost, -lean * z, &enters, &leaves);
    clip_sides(carton.x * s - carton.y * c, y * c - x * s, carton.width / 2 - lost, -lean * z, &enters, &leaves);
    clip(scene->altitude, z, carton.base, carton.base + carton.height, &enters, &leaves);
    if (enters <= leaves) depth = fmin(depth, enters);
  }
  return depth;
}

Scene with_carton(Scene scene, Carton carton) {
  if (scene.count == sizeof scene.cartons / sizeof *scene.cartons) abort();
  scene.cartons[scene.count++] = carton;
  return scene;
}

// From 0 up to 1, and the same on every machine.
static double next_random(uint64_t *state) {
  *state = *state * 6364136223846793005u + 1442695040888963407u;
  return (double)(*state >> 11) / 0x1p53;
}

Shot take_shot(uint32_t width, uint32_t height, Carton carton, bool is_rough) {
  return take_scene_shot(width, height, with_carton((Scene){.altitude = ALTITUDE, .tilt = TILT}, carton), is_rough);
}

Shot take_scene_shot(uint32_t width, uint32_t height, Scene scene, uint64_t seed) {
  parcels_Lens lens = {
      .focal_x = 0.9 * width, .focal_y = 0.9 * width, .center_x = width / 2.0, .center_y = height / 2.0};
  size_t size = (size_t)width * height;
  uint16_t *depths = malloc(size * sizeof *depths);
  if (!depths) abort();

  uint64_t state = seed;
  for (size_t pixel = 0; pixel < size; pixel++) {
    double column = pixel % width, row = pixel / width;
    double depth = depth_at(lens, &scene, column, row);
    if (seed) {
      // A pixel on an edge sees some of each surface, and reads somewhere between them.
      double beside = depth_at(lens, &scene, column + 1, row);
      if (fabs(beside - depth) > 30) depth += (beside - depth) * next_random(&state);

      double luck = next_random(&state);
      if (luck < 0.02) depth = 0;
      else if (luck < 0.022) depth = 300 + 2000 * next_random(&state);
      else depth += 4 * next_random(&state) - 2;
    }
    depths[pixel] = (uint16_t)lround(depth * STEPS_PER_MILLIMETER);
  }

  parcels_DepthImage image = {
      .width = width, .height = height, .depths = {depths, size}, .micrometers_per_step = 1000 / STEPS_PER_MILLIMETER};
  return (Shot){image, lens};
}

Shot take_stepped_shot(Scene scene, int step) {
  enum { WIDTH = 640, HEIGHT = 480, SIZE = WIDTH * HEIGHT };
  parcels_Lens lens = {.focal_x = 576, .focal_y = 576, .center_x = WIDTH / 2, .center_y = HEIGHT / 2};
  uint16_t *depths = malloc(SIZE * sizeof *depths);
  if (!depths) abort();

  for (size_t pixel = 0; pixel < SIZE; pixel++) {
    depths[pixel] = (uint16_t)(step * lround(depth_at(lens, &scene, pixel % WIDTH, pixel / WIDTH) / step));
  }

  return (Shot){{.width = WIDTH, .height = HEIGHT, .depths = {depths, SIZE}, .micrometers_per_step = 1000}, lens};
}

Shot take_overhead_shot(const Carton *cartons, size_t count) {
  Scene scene = {.altitude = ALTITUDE};
  for (size_t i = 0; i < count; i++) scene = with_carton(scene, cartons[i]);
  return take_stepped_shot(scene, 1);
}

Shot with_glare(Shot shot, Carton patch, uint16_t reading) {
  uint16_t *depths = (uint16_t *)shot.image.depths.data;
  double depth = ALTITUDE - patch.base - patch.height;
  for (size_t pixel = 0; pixel < shot.image.depths.size; pixel++) {
    double x = (pixel % shot.image.width - shot.lens.center_x) / shot.lens.focal_x * depth;
    double y = (shot.lens.center_y - pixel / shot.image.width) / shot.lens.focal_y * depth;
    if (fabs(x - patch.x) <= patch.length / 2 && fabs(y - patch.y) <= patch.width / 2) depths[pixel] = reading;
  }
  return shot;
}

Shot smoothed(Shot shot) {
  uint16_t *depths = malloc(shot.image.depths.size * sizeof *depths);
  if (!depths) abort();

  int width = shot.image.width, height = shot.image.height;
  for (int pixel = 0; pixel < width * height; pixel++) {
    double total = 0, count = 0;
    for (int row = pixel / width - 1; row <= pixel / width + 1; row++) {
      for (int column = pixel % width - 1; column <= pixel % width + 1; column++) {
        if (row < 0 || row >= height || column < 0 || column >= width) continue;
        total += shot.image.depths.data[row * width + column];
        count++;
      }
    }
    depths[pixel] = (uint16_t)lround(total / count);
  }

  free_shot(&shot);
  shot.image.depths.data = depths;
  return shot;
}

Shot with_gaussian_noise(Shot shot, double sigma, uint64_t seed) {
  uint16_t *depths = malloc(shot.image.depths.size * sizeof *depths);
  if (!depths) abort();

  double steps = sigma * 1000 / shot.image.micrometers_per_step;
  for (size_t pixel = 0; pixel < shot.image.depths.size; pixel++) {
    double radius = sqrt(-2 * log(1 - next_random(&seed))), angle = 2 * M_PI * next_random(&seed);
    depths[pixel] = (uint16_t)lround(shot.image.depths.data[pixel] + steps * radius * cos(angle));
  }

  shot.image.depths.data = depths;
  return shot;
}

void lose_readings(Shot *shot, double share, uint64_t seed) {
  uint16_t *depths = (uint16_t *)shot->image.depths.data;
  for (size_t pixel = 0; pixel < shot->image.depths.size; pixel++) {
    if (next_random(&seed) < share) depths[pixel] = 0;
  }
}

void free_shot(Shot *shot) { free((void *)shot->image.depths.data); }
