#!/usr/bin/env python3
"""However a tone is linked, it plays if it stays in its folder, and gets one line if it doesn't."""

import itertools
import os
import subprocess
import sys

from tones import write_tone

here = os.getcwd()
for path in ["tones/C3.wav", "tones/takes/a.wav", "away/tones/C3.wav", "away/alias/C4.wav"]:
    write_tone(path, [0] * 2000)

os.symlink("tones", "alias")
os.symlink("takes", "tones/near")
os.symlink("../away/tones", "tones/far")
os.symlink("../C3.wav", "tones/takes/back.wav")
os.symlink("../../away/tones/C3.wav", "tones/takes/out.wav")
with open("piece.txt", "w") as file:
    file.write("0 0.5 C4\n")

PLAYS = (0, "No notes cut short.\n", "")
LEADS_OUT = "tapestrip: {}/C4.wav: it's a link that leads out of the folder of tones\n"
MISSING = 'tapestrip: "{}/C4.wav": no such file or folder\n'
LOOPS = 'tapestrip: "{}/C4.wav": the path or the operation is invalid\n'

INSIDE = ["C3.wav", "takes/a.wav", "near/a.wav", "takes/back.wav", "near/../C3.wav"]
OUTSIDE = ["far/C3.wav", "takes/out.wav", "..", "../piece.txt", "../nothing", "../tones/C3.wav"]
ELSEWHERE = ["/dev/null", f"{here}/away/tones/C3.wav", f"{here}/away/alias/C4.wav"]


def check(folder, target, problem=None, command="cuts"):
    os.symlink(target, "tones/C4.wav")
    arguments = [os.environ["PROGRAM"], *command.split(), "piece.txt", folder]
    ran = subprocess.run(arguments, capture_output=True, text=True)
    os.remove("tones/C4.wav")
    got = (ran.returncode, ran.stdout, ran.stderr)
    if got != ((1, "", problem.format(folder)) if problem else PLAYS):
        sys.exit(f"{command}, with C4.wav linked to {target} in {folder}: {got}")


for folder in ["tones", "alias", f"{here}/tones", f"{here}/alias"]:
    openings = ["", "./", f"{here}/tones/", f"{here}/.//tones/", os.path.join(here, folder, "")]
    for opening, target in itertools.product(openings, INSIDE):
        check(folder, opening + target)
    for opening, target in itertools.product(openings, OUTSIDE):
        check(folder, opening + target, LEADS_OUT)
    for target in ELSEWHERE:
        check(folder, target, LEADS_OUT)
    check(folder, "nothing", MISSING)
    check(folder, "C4.wav", LOOPS)

# A command that has an output refuses such a tone in the same way, and writes nothing.
for command in ["cuts", "render -o unwritten", "stagger -o unwritten"]:
    check("tones", "../away/alias/C4.wav", LEADS_OUT, command)
    assert not os.path.exists("unwritten")
