#!/bin/sh
# Tests the output and exit codes of the built program, $PROGRAM. It runs in an empty folder.
set -eu

# Runs a command, saves what it prints in the files out and err, and checks its exit code.
expect_exit() {
  expected_code=$1
  shift
  code=0
  "$@" > out 2> err || code=$?
  if [ "$code" != "$expected_code" ]; then
    echo "$*: expected exit code $expected_code, but got $code: $(cat err)"
    exit 1
  fi
}

expect_text() {
  grep -qF -- "$2" "$1" || { echo "expected '$2' in $1, but got: $(cat "$1")"; exit 1; }
}

cat > setup.json <<'END'
{
  "plane": {"left": -1, "right": 1, "bottom": -1, "top": 1},
  "lights": [{"name": "key", "position": [0, 0, 2], "output": {"guide_number": 16},
              "shape": {"type": "strobe", "diameter": 0.1}}],
  "points": [{"name": "center", "position": [0, 0]}]
}
END

# Guide number 16 at two meters is f/8.
expect_exit 0 "$PROGRAM" setup.json
expect_text out ' f/8 '

expect_exit 2 "$PROGRAM" missing
expect_text err 'no such file or folder'

expect_exit 0 "$PROGRAM" --help
expect_text out usage

# The largest map is a whole PPM: its header, and then three bytes for each pixel.
expect_exit 0 "$PROGRAM" setup.json --map map.ppm --size 4000
head -n 3 map.ppm > header
set -- $(cat header)
[ "$1 $4" = "P6 255" ]
[ "$2" -gt 4000 ]
[ "$3" -gt 4000 ]
[ "$(wc -c < map.ppm)" -eq $(($(wc -c < header) + 3 * $2 * $3)) ]

expect_exit 2 "$PROGRAM" setup.json --map map.ppm --size 4001

# The setup file is safe under another name too.
cp setup.json original.json
ln -s setup.json soft.ppm
ln setup.json hard.ppm
for name in soft.ppm hard.ppm; do
  expect_exit 2 "$PROGRAM" setup.json --map $name --size 100
  expect_text err 'would overwrite the setup file'
done
cmp setup.json original.json

# A link goes by the file that it leads to.
ln -s original.json to_setup.ppm
expect_exit 2 "$PROGRAM" setup.json --map to_setup.ppm --size 100
expect_text err 'to_setup.ppm'
cmp setup.json original.json

expect_exit 0 "$PROGRAM" setup.json --map small.ppm --size 100
ln -s map.ppm to_map.json
ln -s unmade.ppm to_nothing.json
for name in to_map.json to_nothing.json; do
  expect_exit 0 "$PROGRAM" setup.json --map $name --size 100
  cmp small.ppm "$(readlink $name)"
done

# A device is written to, and a named pipe or a folder can't be. None of them is read.
expect_exit 0 "$PROGRAM" setup.json --map /dev/zero --size 100
expect_exit 0 "$PROGRAM" setup.json --map /dev/stdout --size 100
head -c "$(wc -c < small.ppm)" out | cmp - small.ppm
"$PROGRAM" setup.json --map /dev/stdout --size 100 | cmp - out
mkfifo pipe
mkdir folder
for name in pipe folder; do expect_exit 3 "$PROGRAM" setup.json --map $name --size 100; done

# A report that can't be written isn't a success.
if [ -w /dev/full ]; then
  expect_exit 3 sh -c '"$PROGRAM" setup.json > /dev/full'
  expect_text err 'the report is incomplete'
fi
