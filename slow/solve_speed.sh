#!/bin/sh
# Holds the optimized build to five seconds for the hardest solves. Run it from the project's top.
set -eu

stet build
top=$PWD
mkdir -p tmp/solve_speed
cd tmp/solve_speed
PROGRAM=$top/tmp/main SOLVE_SECONDS=5 sh "$top/test/solve_speed.sh"
echo "solved in time"
