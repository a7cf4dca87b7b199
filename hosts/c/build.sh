#!/bin/sh
# Builds the library and the C programs in the folder that BUILD names, where the Python tests look for
# them. The scripts in test/ may run at the same time, so each has a folder of its own.
set -eu

stet build --lib c vocoder.stet -o "$BUILD"
for program in "$@"; do
  cc -O2 -Wall -Wextra -Werror -iquote "$BUILD" "hosts/c/$program.c" "$BUILD/libvocoder.a" -pthread -lm \
    -o "$BUILD/$program"
done
