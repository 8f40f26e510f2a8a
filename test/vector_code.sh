#!/bin/sh
# Checks the real vector instructions against scalar code. Nothing here is recorded, so it still
# holds after a change that's meant to alter the pictures.
set -e
mkdir -p tmp

# test/optimized_tests.sh only gets this processor's widest vectors. A development build uses none,
# so it says what both optimized builds have to draw.
stet build checksums/main.stet -o tmp/lane_by_lane --dev
tmp/lane_by_lane > tmp/lane_by_lane.txt
test -s tmp/lane_by_lane.txt
for flag in "" --no-avx512; do
  stet build checksums/main.stet -o tmp/in_vectors $flag
  tmp/in_vectors > tmp/in_vectors.txt
  diff tmp/lane_by_lane.txt tmp/in_vectors.txt
done
