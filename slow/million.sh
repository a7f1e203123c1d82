#!/bin/sh
# Makes a map of a million vertices clean, which is too slow for the gate. It runs in the package's folder.
set -eu

stet build --lib c cartogram.stet -o dist/c
cc -O2 -iquote dist/c hosts/c/test_resize.c dist/c/libcartogram.a -pthread -lm -o dist/test_resize
dist/test_resize --slow
