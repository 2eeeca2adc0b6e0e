#!/bin/sh
# Builds tests/vectors.stet with optimizations, and runs it.
set -e
stet build tests/vectors.stet -o tmp/vectors
tmp/vectors
