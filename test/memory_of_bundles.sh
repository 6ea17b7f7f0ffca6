#!/bin/sh
# Checks the memory that rods and plates take, whichever way they lie. Each call runs in a process
# of its own, since a peak never falls.
set -eu
built=$(mktemp -d)
trap 'rm -rf "$built"' EXIT

stet build test/memory/bundle.stet -o "$built/bundle"
for call in cubes blocks; do
  for seed in 0 1 2 3 4 5 6 7 8 9 10 11 12 13; do "$built/bundle" $call $seed; done
done
