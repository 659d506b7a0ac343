#!/bin/sh
# Runs test/speed_*.sh on the optimized build, and holds each solve to five seconds. Run it from the
# project's top.
set -eu

stet build
top=$PWD
mkdir -p tmp/five_seconds
cd tmp/five_seconds
for script in "$top"/test/speed_*.sh; do
  PROGRAM=$top/tmp/main SOLVE_SECONDS=5 sh "$script"
done
echo "solved in time"
