#!/bin/sh
# Builds the library for C, and runs the C tests of a work area.
set -eu

stet build --lib c parcels.stet -o dist/areas
cc -O2 -Wall -Wextra -Werror -iquote dist/areas hosts/c/area_tests.c hosts/c/camera.c hosts/c/checks.c \
  dist/areas/parcels_rt.c dist/areas/libparcels.a -pthread -lm -o dist/area_tests
dist/area_tests
