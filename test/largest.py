#!/usr/bin/env python3
"""Runs performances that last the whole 12 hours: chords, held or pedalled, and a drone."""

import os
import subprocess
import sys
from pathlib import Path

SECONDS = 43200
CHORD = dict(C3=48, E3=52, G3=55, B3=59, C4=60, D4=62, E4=64, G4=67, A4=69, C5=72)
NAMES = " ".join(CHORD)
UNCUT = "No notes cut short."


def command(arguments):
    return [os.environ["PROGRAM"], *arguments.split()]


def run(arguments):
    """Returns the lines that the program printed."""
    return subprocess.check_output(command(arguments), text=True).splitlines()


def are_same(first, second):
    return Path(first).read_bytes() == Path(second).read_bytes()


def write_song(path, events, ticks_per_beat, tracks=1):
    """Each track strikes the chord, never releases it, and goes on with `events`, in hex."""
    track = b"".join(bytes([0, 0x90, key, 64]) for key in CHORD.values()) + bytes.fromhex(events)
    header = bytes([0, 0, 0, 6, 0, 1 if tracks > 1 else 0, 0, tracks, 0, ticks_per_beat])
    chunk = b"MTrk" + len(track).to_bytes(4, "big") + track
    Path(path).write_bytes(b"MThd" + header + tracks * chunk)


def check_render(score):
    """The sound is over 4 GB, so it's counted and not kept."""
    arguments = command(f"render {score} tones --volume 10 -o /dev/stdout")
    with subprocess.Popen(arguments, stdout=subprocess.PIPE, stderr=subprocess.PIPE) as render:
        size = int(subprocess.check_output(["wc", "-c"], stdin=render.stdout))
        assert render.stderr.read().decode() == UNCUT + "\n"
    assert size == 44 + SECONDS * 48000 * 2


def check_chord_in_a_score():
    Path("chord.txt").write_text(f"0 {SECONDS} {NAMES}\n")
    report = run("stagger chord.txt tones -o staggered.txt")
    assert report[-1] == UNCUT
    check_render("staggered.txt")

    # Saved as MIDI, it has the same notes.
    assert run("stagger chord.txt tones -o staggered.mid") == report
    run("stagger staggered.mid tones -o again.txt")
    assert are_same("again.txt", "staggered.txt")

    # Held by the pedal, it's staggered in the same way.
    Path("pedalled.txt").write_text(f"0 0.5 {NAMES}\n0.1 {SECONDS - 0.1} pedal\n")
    run("stagger pedalled.txt tones --pedal -o from-pedalled.txt")
    assert are_same("from-pedalled.txt", "staggered.txt")


def check_chord_in_three_tracks():
    # A beat lasts a second, and the track ends after 43,200 of them.
    write_song("song.mid", "00 ff5103 0f4240  81fd9000 ff2f00", ticks_per_beat=96, tracks=3)
    assert run("stagger song.mid tones --track 1,3 -o song2.mid")[-1] == UNCUT
    assert run("cuts song2.mid tones --track 1,3") == [UNCUT]
    assert run("cuts song2.mid tones --track 2")[0] == "10 notes cut short:"


def check_chord_in_a_pedalled_song():
    # A tick is 10 ms, and the pedal is up for just the first 0.3 s of each second.
    write_song("pedalled.mid", SECONDS * "1e b0407f  46 b04000 ", ticks_per_beat=50)
    assert run("stagger pedalled.mid tones --pedal -o pedalled2.mid")[-1] == UNCUT
    assert run("cuts pedalled2.mid tones --pedal") == [UNCUT]


def check_drone():
    # Each note of the staccato run above it gives it less than a second.
    tune = "".join(f"{at / 8} 0.06 {'CDEFG'[at % 5]}4\n" for at in range(SECONDS * 8))
    Path("drone.txt").write_text(f"0 {SECONDS} C3\n{tune}")
    assert run("stagger drone.txt tones -o drone.mid")[-1] == UNCUT


make_tones = Path(__file__).parent / "../examples/make_tones.py"
subprocess.run([sys.executable, make_tones, "tones"], check=True)
check_chord_in_a_score()
check_chord_in_three_tracks()
check_chord_in_a_pedalled_song()
check_drone()
