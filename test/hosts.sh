#!/bin/sh
# Builds the library for C, and runs its callers. It runs in the package's folder.
set -eu

stet build --lib c relight.stet -o dist/c

# Takes the program's name, and then its source files.
compile() {
  program=$1
  shift
  cc -O2 -Wall -Wextra -Werror -Idist/c "$@" hosts/c/coin.c dist/c/librelight.a -pthread -lm \
    -o "dist/$program"
}

# Takes the name of a program in hosts/c/checks, and then its arguments.
check() {
  name=$1
  shift
  compile "$name" "hosts/c/checks/$name.c" hosts/c/checks/harness.c
  "dist/$name" "$@"
}

# This is README.md's example.
compile exhibit hosts/c/exhibit.c
dist/exhibit > dist/coin.ppm 2> dist/coin.log
test "$(cat dist/coin.log)" = "80962 of 262144 pixels are unknown."
test "$(head -n 2 dist/coin.ppm | tail -n 1)" = "2048 512"
test "$(wc -c < dist/coin.ppm)" -eq $((16 + 2048 * 512 * 3))

check accuracy
check memory
check threads
check refusals
check speed
check arcs 128

compile timing hosts/c/timing.c
dist/timing 1080 24
