#!/bin/sh
# Checks that a limit and blocked breaks add little to the time that a large piece takes.
set -e
mkdir -p tmp
stet build bench/waits.stet -o tmp/waits
timeout 120 tmp/waits
