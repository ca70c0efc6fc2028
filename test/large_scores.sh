#!/bin/sh
# Lays out the benchmark's scores, which have up to a million symbols. They take a few seconds, so
# the limit only catches a change that makes long lines take quadratic time.
set -e
mkdir -p tmp
stet build bench/main.stet -o tmp/bench
timeout 60 tmp/bench
