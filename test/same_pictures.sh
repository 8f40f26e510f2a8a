#!/bin/sh
# Checks that optimized code on real threads, with and without AVX-512, draws the very pictures that
# were recorded. A change that's meant to alter them needs new checksums.
set -e
mkdir -p tmp
for flag in "" --no-avx512; do
  stet build bench/checksums.stet -o tmp/checksums $flag
  tmp/checksums > tmp/checksums.txt
  diff - tmp/checksums.txt <<END
chair: f69233ce
close-up: e9ebc708
jumbles: 1f73c051
32768 by 5: 9e7dd817
4096 by 33: 2a553386
1 by 32768: ccfff598
swatch of 32768 by 35: ed81340e
swatch of 35 by 32768: 9e80c40d
finishes: 2e22221b
heights: 0db2f5d0
END
done
