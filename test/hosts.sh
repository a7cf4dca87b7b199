#!/bin/sh
# Builds the library for C, and runs the tests that call it from there.
set -eu

stet build --lib c vocoder.stet -o dist/c

compile() {
  cc -O2 -Wall -Wextra -Werror -iquote dist/c "hosts/c/$1.c" dist/c/libvocoder.a -pthread -lm -o "dist/$1"
}

compile test_library
dist/test_library
python3 -B hosts/c/test_header.py

compile make_stimulus
compile call_library
python3 -B hosts/c/test_options.py
python3 -B hosts/c/test_stimuli.py
python3 -B hosts/c/test_recordings.py
python3 -B hosts/c/test_outputs.py
python3 -B hosts/c/test_holes.py
python3 -B hosts/c/test_places.py
python3 -B hosts/c/test_emphasis.py
python3 -B hosts/c/test_readme.py
