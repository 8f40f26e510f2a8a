#!/bin/sh
# Checks that optimized code on real threads, with and without AVX-512, draws the very pictures that
# the package drew before it was tuned. A change that's meant to alter them needs new checksums.
set -e
mkdir -p tmp
for flag in "" --no-avx512; do
  stet build bench/checksums.stet -o tmp/checksums $flag
  tmp/checksums > tmp/checksums.txt
  diff - tmp/checksums.txt <<END
chair: 66f76961
close-up: 71fecf36
jumbles: 67134af1
32768 by 5: fda2b4d0
4096 by 33: a3811aec
1 by 32768: c81887de
swatch of 32768 by 35: 26965a61
swatch of 35 by 32768: a0d26066
END
done
