#!/bin/sh
# Compares the memory that a wall takes along x, along y and both ways. Each call runs in a process
# of its own, since a peak never falls.
set -eu
built=$(mktemp -d)
trap 'rm -rf "$built"' EXIT

stet build test/memory/wall.stet -o "$built/wall"
for call in cubes blocks; do
  x=$("$built/wall" $call x)
  y=$("$built/wall" $call y)
  both=$("$built/wall" $call xy)
  echo "a wall's $call: $x bytes along x, $y along y and $both both ways"
  [ "$y" -le $((2 * x)) ]
  [ "$both" -le $((4 * x)) ]
done
