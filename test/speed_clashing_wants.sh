#!/bin/sh
# Checks that $PROGRAM solves in time where wants clash, which is the hardest search that's known.
# The lights are much alike, and the last two wants pull the one reading both ways, so every setting
# along both edges of f/8 has to be ruled out.
set -eu
. "$(dirname "$0")/timed_solve.sh"

# Prints the fields of a strobe with the guide number $1.
strobe() {
  printf '"shape": {"type": "strobe", "diameter": 0.1}, '
  printf '"output": {"guide_number": %s}, "power": "1/8"' "$1"
}

# Solves six unlocked lights, with $1 locked ones after the first $2 of them.
expect_misses() {
  solve_in_time "$1 locked lights after $2 unlocked" \
    "$(lights "$(strobe 16)" "$2" "$1" "$(strobe 0.01)")" \
    "$(points f/8 f/8 f/8 f/8 f/8 f/8 f/64 f/1)"

  expect_last_rows \
    'p      f/8   f/8   none' \
    'p      f/64  f/8   6.0 stops under' \
    'p      f/1   f/8   6.0 stops over'
}

expect_misses 0 0
expect_misses 1000 3

# Locked lights cost the most just after the fourth unlocked one.
expect_misses 1000 4
