#!/bin/sh
# Builds tests/wall.stet with optimizations, and runs it on one core and then on all of them.
set -e
stet build tests/wall.stet -o tmp/wall-test
STET_CORES=1 tmp/wall-test
tmp/wall-test
