#!/bin/sh
# Checks that optimized code on real threads, with and without AVX-512, draws the very pictures that
# were recorded. A change that's meant to alter them needs new checksums.
set -e
mkdir -p tmp
for flag in "" --no-avx512; do
  stet build bench/checksums.stet -o tmp/checksums $flag
  tmp/checksums > tmp/checksums.txt
  diff - tmp/checksums.txt <<END
chair: adb31ee4
close-up: 01e547b2
jumbles: bc4237c2
32768 by 5: 6fa6a689
4096 by 33: 5d2c0c29
1 by 32768: 8e516279
swatch of 32768 by 35: ed81340e
swatch of 35 by 32768: 9e80c40d
END
done
