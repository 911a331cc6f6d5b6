#!/usr/bin/env python3
"""Stops a long render with each signal, which must leave the output's folder as it was."""

import os
import signal
import subprocess
import time
from pathlib import Path

from tones import write_tone

SIGNALS = [signal.SIGINT, signal.SIGTERM, signal.SIGHUP]


def start_render(ignoring=None):
    def set_signals():
        for each in SIGNALS:
            signal.signal(each, signal.SIG_IGN if each == ignoring else signal.SIG_DFL)

    arguments = "render score.txt tones -o out/sound.wav".split()
    render = subprocess.Popen([os.environ["PROGRAM"], *arguments], preexec_fn=set_signals)
    while len(os.listdir("out")) < 2:
        assert render.poll() is None
        time.sleep(0.005)
    return render


def stop(render, stopping):
    render.send_signal(stopping)
    assert render.wait() == -stopping
    assert os.listdir("out") == ["sound.wav"], f"{stopping.name} left {os.listdir('out')}"
    assert Path("out/sound.wav").read_text() == "an earlier sound"


write_tone("tones/C4.wav", [0] * 1000)
Path("score.txt").write_text("0 43200 C4")
os.mkdir("out")
Path("out/sound.wav").write_text("an earlier sound")

for stopping in SIGNALS:
    stop(start_render(), stopping)

# Under nohup, a hangup doesn't stop it.
render = start_render(ignoring=signal.SIGHUP)
render.send_signal(signal.SIGHUP)
time.sleep(0.1)
stop(render, signal.SIGINT)
