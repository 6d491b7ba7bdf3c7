"""Runs the built program, $PROGRAM, and writes sounds for it. The scripts in this folder share it."""
import os
import pathlib
import random
import shlex
import subprocess
import sys
import wave

RATE = 44100
PROJECT = pathlib.Path(__file__).resolve().parent.parent


def run(arguments, stdout=subprocess.PIPE, check=True, **options):
    """Runs the program. The arguments are quoted as for a shell, and the rest is subprocess.run's."""
    command = [os.environ["PROGRAM"], *shlex.split(arguments)]
    return subprocess.run(command, stdout=stdout, check=check, **options)


def rows(arguments, **options):
    """Returns the words of each line that the program prints."""
    return [line.split() for line in run(arguments, **options).stdout.decode().splitlines()]


def chord_notes(arguments, **options):
    """Returns the notes and rests of the one chord that the program prints, sorted by name."""
    return sorted(row[1] for row in rows(arguments, **options)[2:])


def write_wav(name, samples, channels=1):
    """The samples are bytes, two for each."""
    with wave.open(name, "wb") as out:
        out.setparams((channels, 2, RATE, 0, "NONE", ""))
        out.writeframes(samples)


def write_noise(name, seconds, channels=1):
    """Noise has the most peaks and partials. It's the same on every run."""
    write_wav(name, random.Random(1).randbytes(seconds * RATE * channels * 2), channels)


def example_bell():
    """Returns the WAV file that examples/bell.py writes."""
    script = PROJECT / "examples" / "bell.py"
    return subprocess.run([sys.executable, script], stdout=subprocess.PIPE, check=True).stdout
