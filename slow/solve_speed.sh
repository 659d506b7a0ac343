#!/bin/sh
# Holds the optimized build to five seconds for the hardest solves. Run it from the project's top.
set -eu

stet build
top=$PWD
mkdir -p tmp/solve_speed
cd tmp/solve_speed
for script in solve_speed.sh locked_speed.sh; do
  PROGRAM=$top/tmp/main SOLVE_SECONDS=5 sh "$top/test/$script"
done
echo "solved in time"
