#!/bin/sh
# Builds the library for C, and then builds and runs each program of this folder that's named.
# Run it from the project's top, as in `sh hosts/c/run.sh area_tests`.
set -eu

# The scripts in test/ run side by side, so each builds in a folder of its own.
folder=dist/c/$1
stet build --lib c parcels.stet -o "$folder"
for program in "$@"; do
  cc -O2 -Wall -Wextra -Werror -iquote "$folder" "hosts/c/$program.c" hosts/c/camera.c hosts/c/checks.c \
    "$folder/parcels_rt.c" "$folder/libparcels.a" -pthread -lm -o "$folder/$program"
  "$folder/$program"
done
