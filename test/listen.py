#!/usr/bin/env python3
"""Measures what the built program plays, reading its files with Python's own WAV library."""

import math
import os
import struct
import subprocess
import wave

from tones import write_tone


def write_sine(name, hertz):
    samples = [round(20000 * math.sin(math.tau * hertz * at / 44100)) for at in range(3 * 44100)]
    write_tone(f"tones/{name}.wav", samples, rate=44100, channels=2)


def play(score):
    with open("score.txt", "w") as file:
        file.write(score)
    arguments = "render score.txt tones -o out.wav --drag 5 --volume 100".split()
    subprocess.run([os.environ["PROGRAM"], *arguments], check=True)
    with wave.open("out.wav") as file:
        assert file.getparams()[:3] == (1, 2, 48000)
        return struct.unpack(f"={file.getnframes()}h", file.readframes(file.getnframes()))


def pitch(samples):
    """Counts cycles, leaving out the fade at each end."""
    rises = [at for at in range(480, len(samples) - 480) if samples[at - 1] < 0 <= samples[at]]
    return (len(rises) - 1) * 48000 / (rises[-1] - rises[0])


write_sine("A4", 440)
write_sine("C1", 0)  # The low keys are silent, and only load the shaft.

assert abs(pitch(play("0 2 A4")) - 440) < 0.1
assert abs(pitch(play("0 2 C5")) - 523.25) < 0.1
assert abs(pitch(play("0 2 A4 C1 D1")) - 440 / 1.1) < 0.1

# Stopping, starting in mid-tape and running out make no step much steeper than the sine's own.
samples = play("0 2.001 A4\n2.012 3 A4")
steepest = max(abs(after - before) for before, after in zip(samples, samples[1:]))
assert steepest < 1.1 * 20000 * math.tau * 440 / 48000
