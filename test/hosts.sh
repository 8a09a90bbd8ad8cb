#!/bin/sh
# Builds the library for C, and runs its callers. It runs in the package's folder.
set -eu

stet build --lib c relight.stet -o dist/c

compile() {
  cc -O2 -Wall -Wextra -Werror -Idist/c "hosts/c/$1.c" hosts/c/coin.c dist/c/librelight.a \
    -pthread -lm -o "dist/$1"
}

compile exhibit
dist/exhibit > dist/coin.ppm
test "$(wc -c < dist/coin.ppm)" -eq $((16 + 2048 * 512 * 3))

compile arcs
dist/arcs 128

compile checks
dist/checks

compile timing
dist/timing 1080 24
