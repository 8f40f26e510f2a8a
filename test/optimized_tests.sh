#!/bin/sh
# The tests compare each vector routine with its scalar version, but usually run a lane at a time.
# This runs them on the real vector instructions.
set -e
stet test --optimized --fresh
