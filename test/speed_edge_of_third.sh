#!/bin/sh
# Checks that $PROGRAM solves in time where the reading is on the edge of a third, so that no
# estimate of it will do. Locked lights put it between f/8 and f/8+1/3, and the last want pulls
# against that edge.
set -eu
. "$(dirname "$0")/timed_solve.sh"

# Prints the fields of a small softbox with $1 candela.
softbox() {
  printf '"shape": {"type": "softbox", "width": 0.01, "height": 0.01}, '
  printf '"output": {"candela": %s}' "$1"
}

# Solves six unlocked lights of $1 candela, with $2 locked ones of $3 candela after the first $4 of
# them, and expects the powers $5.
expect_powers() {
  solve_in_time "$2 locked lights of $3 candela after $4 unlocked" \
    "$(lights "$(softbox "$1")" "$4" "$2" "$(softbox "$3")")" \
    "$(points f/8 f/8 f/8 f/8 f/8 f/8 f/8 f/64)"

  powers=$(awk '$1 == "unlocked" { print $2 }' out | paste -s -d ' ' -)
  [ "$powers" = "$5" ] || fail "the powers are $powers"

  expect_last_rows \
    'p      f/8   f/8   none' \
    'p      f/64  f/8   6.0 stops under'
}

expect_powers 0.018 100 897.97694 6 '1/8+1/3 1/8+2/3 1/8+1/3 1/8+1/3 1/8+2/3 1/8+2/3'
expect_powers 0.018 1000 89.797694 6 '1/8+1/3 1/8+2/3 1/8+1/3 1/8+1/3 1/8+2/3 1/8+2/3'

# These move the reading so little that rounding could matter at any setting, so a closer estimate
# wouldn't help. Nor may it matter where in the list the locked lights come.
for place in 0 1 2 3 4 5 6; do
  expect_powers 1.8e-8 1000 89.79771217245774 $place '1/16+2/3 1/8 1/8 1/8+1/3 1/8+1/3 1/8+2/3'
done
