#!/bin/sh
# Holds a ten-note chord for the longest time that's allowed, staggers it, and renders the result.
set -e

echo '0 43200 C3 E3 G3 B3 C4 D4 E4 G4 A4 C5' > chord.txt
python3 "$(dirname "$0")/../examples/make_tones.py" tones
"$PROGRAM" stagger chord.txt tones -o staggered.txt > report
test "$(tail -n 1 report)" = 'No notes cut short.'

bytes=$("$PROGRAM" render staggered.txt tones --volume 10 -o /dev/stdout 2> summary | wc -c)
test "$bytes" -eq $((44 + 43200 * 48000 * 2))
test "$(cat summary)" = 'No notes cut short.'

# Saved as MIDI, it has the same notes.
"$PROGRAM" stagger chord.txt tones -o staggered.mid > midi-report
cmp midi-report report
"$PROGRAM" stagger staggered.mid tones -o again.txt > /dev/null
cmp again.txt staggered.txt

# A song that holds the chord in three tracks, and never releases it.
python3 - << 'END'
keys = [48, 52, 55, 59, 60, 62, 64, 67, 69, 72]
track = bytes.fromhex("00 ff5103 0f4240") + b"".join(bytes([0, 0x90, key, 64]) for key in keys)
track += bytes.fromhex("81fd9000 ff2f00")  # 43,200 beats of 96 ticks.
chunk = b"MTrk" + len(track).to_bytes(4, "big") + track
open("song.mid", "wb").write(b"MThd" + bytes.fromhex("00000006 0001 0003 0060") + 3 * chunk)
END

"$PROGRAM" stagger song.mid tones --track 1,3 -o song2.mid > report
test "$(tail -n 1 report)" = 'No notes cut short.'
test "$("$PROGRAM" cuts song2.mid tones --track 1,3)" = 'No notes cut short.'
test "$("$PROGRAM" cuts song2.mid tones --track 2 | head -n 1)" = '10 notes cut short:'

# A drone for as long, under a staccato run whose notes each give it less than a second.
python3 - > drone.txt << 'END'
print("0 43200 C3")
for at in range(43200 * 8):
    print(at / 8, 0.06, "CDEFG"[at % 5] + "4")
END

test "$("$PROGRAM" stagger drone.txt tones -o drone.mid | tail -n 1)" = 'No notes cut short.'
