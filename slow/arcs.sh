#!/bin/sh
# Times the arcs on a coin of 1024 × 1024, which takes minutes. Run it in the package's folder.
set -eu

stet build --lib c relight.stet -o dist/c
cc -O2 -Idist/c hosts/c/checks/arcs.c hosts/c/checks/harness.c hosts/c/coin.c \
  dist/c/librelight.a -pthread -lm -o dist/arcs
dist/arcs 1024
