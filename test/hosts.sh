#!/bin/sh
# Builds the library for C, and runs the programs in hosts/c. It runs in the package's folder.
set -eu

stet build --lib c sewing.stet -o dist/c

compile() {
  cc -O2 -Wall -Wextra -Werror -Idist/c "hosts/c/$1.c" dist/c/libsewing.a -pthread -lm -o "dist/$1"
}

# Prints the block of README.md that's in one language.
shown() {
  sed -n "/^\`\`\`$1\$/,/^\`\`\`\$/p" README.md | sed '1d;$d'
}

# The first program is as README.md shows it, and so is what it prints.
shown c | diff - hosts/c/example.c
compile example
dist/example >dist/example.txt
shown text | diff - dist/example.txt

compile tests
dist/tests

compile conveyor
dist/conveyor >dist/shift.txt
grep -q "Bao moves to overlock" dist/shift.txt
grep -q "Order 4 is rushed" dist/shift.txt
grep -q "Order 4, size 38: 20 wanted, 0 finished, 19 coming, 1 short" dist/shift.txt
test "$(grep -c "Recut for order 4: 1 [a-z]* in size 38" dist/shift.txt)" = 3
test "$(tail -n 13 dist/shift.txt | grep -c "20 wanted, 20 finished, 0 coming, 0 short")" = 12
grep -q "Of 723 pieces, 720 are finished, 3 scrapped and 0 in progress" dist/shift.txt

compile load
dist/load 5000
dist/load 5000 1
dist/load 5000 100

compile shapes
dist/shapes
