#!/bin/sh
# Builds the library for C, and runs the C tests of a learned station.
set -eu

stet build --lib c parcels.stet -o dist/learned
cc -O2 -Wall -Wextra -Werror -iquote dist/learned hosts/c/learned_tests.c hosts/c/camera.c hosts/c/checks.c \
  dist/learned/parcels_rt.c dist/learned/libparcels.a -pthread -lm -o dist/learned_tests
dist/learned_tests
