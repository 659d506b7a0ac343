# How the speed_*.sh scripts write, time and check a solve. It has no #!, so it isn't run by itself.

# A plain `stet test --scripts` gives a development build, whose search is about ten times slower.
# So this stands for the five seconds that slow/five_seconds.sh holds the optimized build to.
seconds=${SOLVE_SECONDS:-50}

# Prints a line of JSON for a light named $1 at x = $2, that's locked if $3 is true. $4 has its
# other fields.
light() { printf '{"name": "%s", "position": [%s, 0, 2], "locked": %s, %s}\n' "$1" "$2" "$3" "$4"; }

# Prints six unlocked lights in a row, with the fields $1. After the first $2 of them come $3 locked
# ones, with the fields $4.
lights() {
  listed=0
  for x in -0.5 -0.3 -0.1 0.1 0.3 0.5 end; do
    if [ $listed = "$2" ]; then
      for _ in $(seq "$3"); do light locked 0 true "$4"; done
    fi
    if [ $x != end ]; then light unlocked $x false "$1"; fi
    listed=$((listed + 1))
  done
}

# Prints a point for each want, all at one place.
points() { printf '{"name": "p", "position": [0, 0], "want": "%s"}\n' "$@"; }

# Solves the lights $2 for the points $3 in time, and saves the report in the file out. $1 names the
# case in a failure's message.
solve_in_time() {
  name=$1
  cat > setup.json <<END
{"plane": {"left": -1, "right": 1, "bottom": -1, "top": 1},
 "lights": [$(echo "$2" | paste -s -d , -)],
 "points": [$(echo "$3" | paste -s -d , -)]}
END

  # The limit is on processor time, since other scripts run beside this one.
  (ulimit -t "$seconds"; exec "$PROGRAM" setup.json --solve > out) ||
    fail "--solve failed or took over $seconds s"
}

# Expects the report to end with these rows.
expect_last_rows() {
  tail -n $# out > last_rows
  printf '%s\n' "$@" | diff - last_rows || fail "the misses are wrong"
}

fail() { echo "$name: $1"; exit 1; }
