#!/bin/sh
# Tests the stimuli that the caller makes, including one of two minutes at 48 kHz.
set -eu
export BUILD=tmp/stimuli

hosts/c/build.sh make_stimulus
python3 -B hosts/c/test_stimuli.py
