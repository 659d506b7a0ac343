#!/bin/sh
# Checks that $PROGRAM solves in time where many locked lights put a reading on the edge of a third.
set -eu

# As in solve_speed.sh, this stands for five seconds in the optimized build.
seconds=${SOLVE_SECONDS:-50}

# Prints a small softbox named $1 at x = $2, with $3 candela, that's locked if $4 is true.
softbox() {
  printf '{"name": "%s", "position": [%s, 0, 2], "output": {"candela": %s}, "locked": %s,
    "shape": {"type": "softbox", "width": 0.01, "height": 0.01}}\n' "$1" "$2" "$3" "$4"
}

point() { printf '{"name": "p", "position": [0, 0], "want": "%s"}' "$1"; }

# Solves six unlocked lights of $1 candela, with $2 locked ones of $3 candela after the first $4 of
# them, and expects the powers $5. The last want pulls against the edge between f/8 and f/8+1/3.
expect_powers() {
  {
    echo '{"plane": {"left": -1, "right": 1, "bottom": -1, "top": 1}, "lights": ['
    listed=0
    for x in -0.5 -0.3 -0.1 0.1 0.3 0.5 end; do
      if [ $listed = "$4" ]; then
        for _ in $(seq "$2"); do softbox w 0 "$3" true; echo ,; done
      fi
      if [ $x != end ]; then softbox dim $x "$1" false; echo ,; fi
      listed=$((listed + 1))
    done | sed '$d'
    echo '], "points": ['
    for _ in 1 2 3 4 5 6 7; do point f/8; echo ,; done
    point f/64
    echo ']}'
  } > setup.json

  # The limit is on processor time, since other scripts run beside this one.
  (ulimit -t "$seconds"; exec "$PROGRAM" setup.json --solve > out) ||
    { echo "$*: --solve failed or took over $seconds s"; exit 1; }

  powers=$(awk '$1 == "dim" { print $2 }' out | paste -s -d ' ' -)
  [ "$powers" = "$5" ] || { echo "$*: the powers are $powers"; exit 1; }

  tail -n 2 out > last_rows
  diff - last_rows <<'END'
p      f/8   f/8   none
p      f/64  f/8   6.0 stops under
END
}

expect_powers 0.018 100 897.97694 6 '1/8+1/3 1/8+2/3 1/8+1/3 1/8+1/3 1/8+2/3 1/8+2/3'
expect_powers 0.018 1000 89.797694 6 '1/8+1/3 1/8+2/3 1/8+1/3 1/8+1/3 1/8+2/3 1/8+2/3'

# These move the reading so little that rounding could matter at any setting, so a closer estimate
# wouldn't help. Nor may it matter where in the list the locked lights come.
for place in 0 1 2 3 4 5 6; do
  expect_powers 1.8e-8 1000 89.79771217245774 $place '1/16+2/3 1/8 1/8 1/8+1/3 1/8+1/3 1/8+2/3'
done
