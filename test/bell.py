#!/usr/bin/env python3
"""Runs the built program, $PROGRAM, on the example bell and on long recordings."""
import io
import os
import pathlib
import random
import subprocess
import sys
import wave

EXAMPLE = pathlib.Path(__file__).resolve().parent.parent / "examples" / "bell.py"
MODES_BY_ENERGY = [313.2, 524.0, 131.5, 259.0, 782.3, 1081.0, 402.6, 677.1, 1404.5, 1757.8]


def run(arguments, sound=None):
    """Returns the words of each line that the program prints."""
    command = [os.environ["PROGRAM"], *arguments.split()]
    output = subprocess.run(command, input=sound, stdout=subprocess.PIPE, check=True).stdout
    return [line.split() for line in output.decode().splitlines()]


def save(name, channels, samples):
    with wave.open(name, "wb") as out:
        out.setparams((channels, 2, 44100, 0, "NONE", ""))
        out.writeframes(samples)


def notes(chord):
    return sorted(row[1] for row in chord[2:])


bell = subprocess.run([sys.executable, EXAMPLE], stdout=subprocess.PIPE, check=True).stdout

# Every mode is found through a pipe, and neither the strike nor the hiss adds a partial.
found = [float(row[1]) for row in run("partials -", bell)[1:-1]]
assert len(found) == len(MODES_BY_ENERGY), found
assert all(abs(hz - mode) < 0.05 for hz, mode in zip(found, MODES_BY_ENERGY)), found

quartet = "--ensemble flute,clarinet,violin,cello"
assert notes(run(f"chords - --at 0s {quartet}", bell)) == ["C4", "C5", "D#4", "G5"]
assert notes(run(f"chords - --at 4.5s {quartet}", bell)) == ["C3", "C4", "D#4", "rest"]

# Output that can't be written is reported, and exits with 1.
if os.path.exists("/dev/full"):
    with open("/dev/full", "wb") as full:
        listing = [os.environ["PROGRAM"], "instruments"]
        lost = subprocess.run(listing, stdout=full, stderr=subprocess.PIPE)
    assert lost.returncode == 1 and b"the output is incomplete" in lost.stderr, lost

# After ten minutes of tolling, the last stroke gives the same chord as the first.
save("tolling.wav", 1, wave.open(io.BytesIO(bell)).readframes(5 * 44100) * 120)
first, last = (run(f"chords tolling.wav --at {time} {quartet}") for time in ["1s", "596s"])
assert [row[:6] for row in first[1:]] == [row[:6] for row in last[1:]], (first, last)

# Noise has the most peaks. A large orchestra plays it with no pitch doubled.
save("noise.wav", 2, random.Random(1).randbytes(30 * 44100 * 4))
orchestra = ",".join(["piccolo", "clarinet", "horn", "violin", "cello"] * 20)
chord = run(f"chords noise.wav --at 15s --ensemble {orchestra}")
played = [note for note in notes(chord) if note != "rest"]
assert len(notes(chord)) == 100 and len(set(played)) == len(played) > 50, played
