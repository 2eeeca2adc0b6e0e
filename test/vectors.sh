#!/bin/sh
# Builds tests/vectors.stet with optimizations, and runs it. The second build is for a machine with
# AVX-512, which wouldn't otherwise run the code for AVX2.
set -e
stet build tests/vectors.stet -o tmp/vectors
stet build tests/vectors.stet --no-avx512 -o tmp/vectors-avx2
tmp/vectors &
widest=$!
status=0
tmp/vectors-avx2 || status=$?
wait $widest
exit $status
