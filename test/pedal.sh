#!/bin/sh
# Pedals a ten-note chord for the longest time that's allowed, and staggers it.
set -e

python3 "$(dirname "$0")/../examples/make_tones.py" tones
keys='C3 E3 G3 B3 C4 D4 E4 G4 A4 C5'
printf '%s\n' "0 43200 $keys" > held.txt
printf '%s\n' "0 0.5 $keys" '0.1 43199.9 pedal' > pedalled.txt
"$PROGRAM" stagger held.txt tones -o wanted.txt > /dev/null
"$PROGRAM" stagger pedalled.txt tones --pedal -o got.txt > /dev/null
cmp got.txt wanted.txt

# A song that holds the chord, and has its pedal up for just the first 0.3 s of each second.
python3 - << 'END'
keys = [48, 52, 55, 59, 60, 62, 64, 67, 69, 72]
track = b"".join(bytes([0, 0x90, key, 64]) for key in keys)
track += 43200 * bytes.fromhex("1e b0407f  46 b04000")
chunk = b"MTrk" + len(track).to_bytes(4, "big") + track
open("pedalled.mid", "wb").write(b"MThd" + bytes.fromhex("00000006 0000 0001 0032") + chunk)
END

"$PROGRAM" stagger pedalled.mid tones --pedal -o pedalled2.mid > report
test "$(tail -n 1 report)" = 'No notes cut short.'
test "$("$PROGRAM" cuts pedalled2.mid tones --pedal)" = 'No notes cut short.'
