#!/bin/sh
# Tests the output and exit codes of the built program, $PROGRAM. It runs in an empty folder.
set -eu

# Runs a command, saves what it prints in the files out and err, and checks its exit code.
expect_exit() {
  expected_code=$1
  shift
  code=0
  "$@" > out 2> err || code=$?
  if [ "$code" != "$expected_code" ]; then
    echo "$*: expected exit code $expected_code, but got $code: $(cat err)"
    exit 1
  fi
}

expect_text() {
  grep -qF -- "$2" "$1" || { echo "expected '$2' in $1, but got: $(cat "$1")"; exit 1; }
}

examples=$(dirname "$0")/../examples
python3 "$examples/make_tones.py" tones

expect_exit 0 "$PROGRAM" cuts "$examples/hymn.txt" tones
expect_text out '4 notes cut short'

expect_exit 0 "$PROGRAM" render "$examples/hymn.txt" tones -o hymn.wav
expect_text err '4 notes cut short'
"$PROGRAM" render "$examples/hymn.txt" tones -o /dev/stdout 2> err | cmp - hymn.wav

expect_exit 0 "$PROGRAM" stagger "$examples/hymn.txt" tones -o staggered.txt
expect_exit 0 "$PROGRAM" render staggered.txt tones -o hymn.wav
expect_text err 'No notes cut short'

expect_exit 1 "$PROGRAM" cuts missing tones
expect_text err 'no such file or folder'

expect_exit 0 "$PROGRAM" --help
expect_text out usage
