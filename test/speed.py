#!/usr/bin/env python3
"""Checks how the time that the built program takes grows with its input.

Each check compares the processor times of two runs, so that it doesn't depend on how fast or how
busy the machine is.
"""
import os
import subprocess

from helpers import run, write_noise


def cost(arguments, seconds):
    """Returns the processor time that a command takes on this much noise."""
    write_noise("noise.wav", seconds)
    name, options = arguments.split(maxsplit=1)
    before = os.times().children_user
    run(f"{name} noise.wav {options}", stdout=subprocess.DEVNULL, timeout=120)
    return os.times().children_user - before


def moments(seconds):
    """Asks for a chord in the middle of each step of 20 ms."""
    return " ".join(f"--at {ms}ms" for ms in range(10, 1000 * seconds, 20))


# Chords take about as long as a passage that's heard in the same frames.
chords = cost(f"chords --ensemble flute,cello {moments(40)}", 40)
passage = cost("passage --ensemble flute,cello --step 20ms", 40)
assert chords < 2.5 * passage, (chords, passage)

# With no glide, each peak of noise is a partial of its own, and a long gap keeps them all waiting.
rigid, gliding = (cost(f"partials --gap 1h --glide {cents}", 10) for cents in [0, 50])
assert rigid < 10 * gliding, (rigid, gliding)


def check_growth(arguments, seconds, factor):
    """The time should grow by about the factor that the sound does, and not by its square."""
    short, long = (cost(arguments.format(at=moments(n)), n) for n in [seconds, factor * seconds])
    assert long < 3 * factor * short, (arguments, short, long)


# Every command keeps in step with the recording, even if it's asked about all of it.
for arguments in [
    "partials --top 1000000",
    "follow 1",
    "passage --ensemble flute,cello --step 20ms --min-steps 5",
    "passage --ensemble flute,cello --step 20ms --musicxml",
    "chords --ensemble flute,cello {at}",
]:
    check_growth(arguments, seconds=5, factor=16)

# So does linking, however many silent partials are waiting and however near a peak has to come.
for gap in ["200ms", "1h"]:
    for glide in [0, 0.01, 1, 50, 10000]:
        check_growth(f"partials --gap {gap} --glide {glide}", seconds=3, factor=6)
