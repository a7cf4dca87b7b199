#!/bin/sh
# Runs README.md's examples, which build what they need.
set -eu

python3 -B hosts/c/test_readme.py
