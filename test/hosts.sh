#!/bin/sh
# Builds the library for C, and runs the C tests and the sample station.
set -eu

stet build --lib c parcels.stet -o dist/c
for program in tests station; do
  cc -O2 -Wall -Wextra -Werror -iquote dist/c hosts/c/$program.c hosts/c/camera.c hosts/c/checks.c \
    dist/c/parcels_rt.c dist/c/libparcels.a -pthread -lm -o dist/$program
done

dist/tests
dist/station
