#!/bin/sh
# Checks that optimized code on real threads, with and without AVX-512, draws the very pictures that
# were recorded. A change that's meant to alter them needs new checksums.
set -e
mkdir -p tmp
for flag in "" --no-avx512; do
  stet build bench/checksums.stet -o tmp/checksums $flag
  tmp/checksums > tmp/checksums.txt
  diff - tmp/checksums.txt <<END
chair: 899b8210
close-up: a95c7aca
jumbles: 0f03fe39
32768 by 5: 86189a59
4096 by 33: f85d20a1
1 by 32768: 1d055b8d
swatch of 32768 by 35: ed81340e
swatch of 35 by 32768: 9e80c40d
END
done
