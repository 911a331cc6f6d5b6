"""Writes a set of string-like tones to try the keyboard with: make_tones.py FOLDER"""

import math
import os
import struct
import sys
import wave

RATE = 44100
SECONDS = 9.5  # Still over eight seconds when it's played two semitones higher.
KEYS = {"C3": 48, "F#3": 54, "C4": 60, "F#4": 66, "C5": 72}
CYCLE = [
    sum(math.sin(math.tau * harmonic * at / 4096) / harmonic**1.4 for harmonic in range(1, 13))
    for at in range(4096)
]


def sample(hertz, time):
    """Three players, each a little out of tune and with a vibrato of their own."""
    level = 0
    for share, tuning, vibrato in [(0.6, 1, 5.1), (0.2, 0.998, 4.6), (0.2, 1.0023, 5.7)]:
        cycles = hertz * (tuning * time + 0.0001 * math.sin(math.tau * vibrato * time))
        level += share * CYCLE[int(cycles * len(CYCLE)) % len(CYCLE)]
    return round(16000 * min(time / 0.08, 1) * level)


folder = sys.argv[1]
os.makedirs(folder, exist_ok=True)
for name, key in KEYS.items():
    hertz = 440 * 2 ** ((key - 69) / 12)
    samples = [sample(hertz, at / RATE) for at in range(int(SECONDS * RATE))]
    with wave.open(os.path.join(folder, name + ".wav"), "wb") as file:
        file.setparams((1, 2, RATE, 0, "NONE", ""))
        file.writeframes(struct.pack(f"={len(samples)}h", *samples))
