#!/bin/sh
# Tests the caller's options and files.
set -eu
export BUILD=tmp/caller

hosts/c/build.sh make_stimulus call_library
python3 -B hosts/c/test_options.py
python3 -B hosts/c/test_recordings.py
python3 -B hosts/c/test_outputs.py
