#!/bin/sh
# Builds the library for C, and runs the C tests of other kinds of camera.
set -eu

stet build --lib c parcels.stet -o dist/cameras
cc -O2 -Wall -Wextra -Werror -iquote dist/cameras hosts/c/camera_tests.c hosts/c/camera.c hosts/c/checks.c \
  dist/cameras/parcels_rt.c dist/cameras/libparcels.a -pthread -lm -o dist/camera_tests
dist/camera_tests
