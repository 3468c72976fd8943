#!/bin/sh
# Tests the output and exit codes of the built program, $PROGRAM. It runs in an empty folder.
set -eu

# Runs a command, saves what it prints in the files out and err, and checks its exit code.
expect_exit() {
  expected_code=$1
  shift
  code=0
  "$@" > out 2> err || code=$?
  if [ "$code" != "$expected_code" ]; then
    echo "$*: expected exit code $expected_code, but got $code: $(cat err)"
    exit 1
  fi
}

expect_text() {
  grep -qF -- "$2" "$1" || { echo "expected '$2' in $1, but got: $(cat "$1")"; exit 1; }
}

echo '{"id":"a","width":40,"height":30,"segments":[[5,0,5,30],[20,0,20,30],[35,0,35,30]]}' > in
expect_exit 0 "$PROGRAM" in
expect_text out '"reason":"too_few_verticals"'

expect_exit 0 "$PROGRAM" --min-verticals 3 < in
expect_text out '"tilt_degrees":0,"roll_degrees":0'
expect_text out '"crop":{"left":0,"top":0,"right":40,"bottom":30}'

echo nonsense >> in
expect_exit 1 "$PROGRAM" in
expect_text err 'line 2: must be JSON'

expect_exit 2 "$PROGRAM" missing
expect_text err 'no such file or folder'

expect_exit 0 "$PROGRAM" --help
expect_text out usage
expect_text out '--aspect W:H'
