#!/bin/sh
# Tests the output and exit codes of the built program, $PROGRAM. It runs in an empty folder.
set -eu

# Runs a command, saves what it prints in the files out and err, and checks its exit code.
expect_exit() {
  expected_code=$1
  shift
  code=0
  "$@" > out 2> err || code=$?
  if [ "$code" != "$expected_code" ]; then
    echo "$*: expected exit code $expected_code, but got $code: $(cat err)"
    exit 1
  fi
}

expect_text() {
  grep -qF -- "$2" "$1" || { echo "expected '$2' in $1, but got: $(cat "$1")"; exit 1; }
}

examples=$(dirname "$0")/../examples
python3 "$examples/make_tones.py" tones

expect_exit 0 "$PROGRAM" cuts "$examples/hymn.txt" tones
expect_text out '4 notes cut short'

expect_exit 0 "$PROGRAM" render "$examples/hymn.txt" tones -o hymn.wav
expect_text err '4 notes cut short'
"$PROGRAM" render "$examples/hymn.txt" tones -o /dev/stdout 2> err | cmp - hymn.wav

expect_exit 0 "$PROGRAM" stagger "$examples/hymn.txt" tones -o staggered.txt
expect_exit 0 "$PROGRAM" render staggered.txt tones -o hymn.wav
expect_text err 'No notes cut short'

"$PROGRAM" stagger "$examples/hymn.txt" tones -o /dev/stdout 2> err | cmp - staggered.txt
expect_text err '4 releases suggested'

expect_exit 1 "$PROGRAM" cuts missing tones
expect_text err 'no such file or folder'

expect_exit 0 "$PROGRAM" --help
expect_text out usage

# No link lets an output replace an input, or add to the tones.
cp "$examples/hymn.txt" piece.txt
ln -s piece.txt piece-link
ln piece.txt piece-hard-link
ln -s tones tones-link
ln -s tones/C4.wav tone-link
ln -s tones/D4.wav new-tone-link
ln -s new-tone-link link-to-link
ln -s later.out later-link
ln tones/C4.wav tone-hard-link
cksum piece.txt tones/* > before
for command in render stagger; do
  for output in piece-link piece-hard-link; do
    expect_exit 1 "$PROGRAM" $command piece.txt tones -o $output
    expect_text err "can't be the performance"
  done

  for output in tones-link/C4.wav tone-link new-tone-link link-to-link; do
    expect_exit 1 "$PROGRAM" $command piece.txt tones -o $output
    expect_text err "can't be in the folder of tones"
  done

  expect_exit 0 "$PROGRAM" $command piece.txt tones -o tone-hard-link
  expect_exit 0 "$PROGRAM" $command piece.txt tones -o later-link
  rm later.out
done

cksum piece.txt tones/* | cmp - before
