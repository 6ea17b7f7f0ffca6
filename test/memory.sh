#!/bin/sh
# Checks the memory that calls take. Each runs in a process of its own, since a peak never falls.
set -eu
built=$(mktemp -d)
trap 'rm -rf "$built"' EXIT

stet build test/memory/wall.stet -o "$built/wall"
for call in cubes blocks; do
  x=$("$built/wall" $call x)
  y=$("$built/wall" $call y)
  both=$("$built/wall" $call xy)
  echo "a wall's $call: $x bytes along x, $y along y and $both both ways"
  [ "$y" -le $((2 * x)) ]
  [ "$both" -le $((4 * x)) ]
done

stet build test/memory/bundle.stet -o "$built/bundle"
for call in cubes blocks; do
  for seed in 0 1 2 3 4 5 6 7 8 9 10 11 12 13; do "$built/bundle" $call $seed; done
done
