#!/bin/sh
# Holds a ten-note chord for the longest time that's allowed, staggers it, and renders the result.
set -e

echo '0 43200 C3 E3 G3 B3 C4 D4 E4 G4 A4 C5' > chord.txt
python3 "$(dirname "$0")/../examples/make_tones.py" tones
"$PROGRAM" stagger chord.txt tones -o staggered.txt > report
test "$(tail -n 1 report)" = 'No notes cut short.'

bytes=$("$PROGRAM" render staggered.txt tones --volume 10 -o /dev/stdout 2> summary | wc -c)
test "$bytes" -eq $((44 + 43200 * 48000 * 2))
test "$(cat summary)" = 'No notes cut short.'
