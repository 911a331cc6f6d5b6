"""Writes tones for the scripts, with Python's own WAV library."""

import os
import struct
import wave


def write_tone(path, samples, rate=1000, channels=1):
    """Each channel gets the same 16-bit samples."""
    os.makedirs(os.path.dirname(path), exist_ok=True)
    with wave.open(path, "wb") as file:
        file.setparams((channels, 2, rate, 0, "NONE", ""))
        file.writeframes(b"".join(struct.pack("=h", sample) * channels for sample in samples))
