#!/bin/sh
# Tests the library as C programs call it.
set -eu
export BUILD=tmp/library

hosts/c/build.sh test_library call_library
"$BUILD/test_library"
python3 -B hosts/c/test_header.py
python3 -B hosts/c/test_holes.py
python3 -B hosts/c/test_places.py
python3 -B hosts/c/test_emphasis.py
