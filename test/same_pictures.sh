#!/bin/sh
# Checks that optimized code on real threads, with and without AVX-512, draws the very pictures that
# were recorded. A change that's meant to alter them needs new checksums.
set -e
mkdir -p tmp
for flag in "" --no-avx512; do
  stet build checksums/main.stet -o tmp/checksums $flag
  tmp/checksums > tmp/checksums.txt
  diff - tmp/checksums.txt <<END
chair: 6f7ee07d
close-up: 8a1a1802
jumbles: ac488787
32768 by 5: 9e7dd817
4096 by 33: 8ecc0c87
1 by 32768: ccfff598
swatch of 32768 by 35: ed81340e
swatch of 35 by 32768: 9e80c40d
finishes: 2e22221b
heights: 0db2f5d0
weaves: 98b51bc3
END
done
