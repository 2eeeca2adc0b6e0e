#!/bin/sh
# Builds tests/mirror.stet with optimizations, and runs it on one core and then on all of them.
# Then it checks the vector code for every mirrored pair.
set -e
stet build tests/mirror.stet -o tmp/mirror-test
STET_CORES=1 tmp/mirror-test
tmp/mirror-test
sh test/vectors.sh mirrored
