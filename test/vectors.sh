#!/bin/sh
# Builds tests/vectors.stet with optimizations, and runs it. The second build is for a machine with
# AVX-512, which wouldn't otherwise run the code for AVX2. mirror.sh passes the argument `mirrored`.
set -e
program=tmp/${1:-plain}-vectors
stet build tests/vectors.stet -o "$program"
stet build tests/vectors.stet --no-avx512 -o "$program-avx2"
"$program" "$@" &
widest=$!
status=0
"$program-avx2" "$@" || status=$?
wait $widest
exit $status
