#!/bin/sh
# Builds the library for C, and runs the programs in hosts/c. It runs in the package's folder.
set -eu

stet build --lib c sewing.stet -o dist/c

compile() {
  cc -O2 -Wall -Wextra -Werror -Idist/c "hosts/c/$1.c" dist/c/libsewing.a -pthread -lm -o "dist/$1"
}

compile tests
dist/tests

compile conveyor
dist/conveyor >dist/shift.txt
grep -q "Bao moves to overlock" dist/shift.txt
grep -q "Of 720 pieces, 717 are finished, 3 scrapped and 0 in progress" dist/shift.txt

compile load
dist/load 5000

compile shapes
dist/shapes
