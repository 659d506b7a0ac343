#!/bin/sh
# Checks that $PROGRAM solves six unlocked lights and eight wants in time.
set -eu

# A plain `stet test --scripts` gives a development build, whose search is about ten times slower.
# So this stands for the five seconds that slow/solve_speed.sh holds the optimized build to.
seconds=${SOLVE_SECONDS:-50}

# Prints a strobe at x = $1, with the guide number $2, that's locked if $3 is true.
strobe() {
  printf '{"name": "a", "position": [%s, 0, 2], "shape": {"type": "strobe", "diameter": 0.1},
    "output": {"guide_number": %s}, "power": "1/8", "locked": %s}' "$1" "$2" "$3"
}

point() { printf '{"name": "p", "position": [0, 0], "want": "%s"}' "$1"; }

# This is the hardest kind that's known. The lights are much alike, and the last two wants pull the
# one reading both ways, so every setting along both edges of f/8 has to be ruled out.
# Locked lights cost the most just after the fourth unlocked one, so they're tried there too.
for locked_counts in '0 0' '1000 0' '0 1000'; do
  set -- $locked_counts
  {
    echo '{"plane": {"left": -1, "right": 1, "bottom": -1, "top": 1}, "lights": ['
    for x in -0.5 -0.3 -0.1; do strobe $x 16 false; echo ,; done
    for _ in $(seq $1); do strobe 0 0.01 true; echo ,; done
    strobe 0.1 16 false; echo ,
    for _ in $(seq $2); do strobe 0 0.01 true; echo ,; done
    strobe 0.3 16 false; echo ,
    strobe 0.5 16 false
    echo '], "points": ['
    for _ in 1 2 3 4 5 6; do point f/8; echo ,; done
    point f/64; echo ,; point f/1
    echo ']}'
  } > setup.json

  # The limit is on processor time, since other scripts run beside this one.
  (ulimit -t "$seconds"; exec "$PROGRAM" setup.json --solve > out) ||
    { echo "with $1 and $2 locked lights, --solve failed or took over $seconds s"; exit 1; }

  tail -n 3 out > last_rows
  diff - last_rows <<'END'
p      f/8   f/8   none
p      f/64  f/8   6.0 stops under
p      f/1   f/8   6.0 stops over
END
done
