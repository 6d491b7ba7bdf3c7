#!/usr/bin/env python3
"""Runs the built program on the example bell, struck once and tolling for ten minutes."""
import io
import wave

from helpers import RATE, chord_notes, example_bell, rows, write_wav

MODES_BY_ENERGY = [313.2, 524.0, 131.5, 259.0, 782.3, 1081.0, 402.6, 677.1, 1404.5, 1757.8]

bell = example_bell()

# Every mode is found through a pipe, and neither the strike nor the hiss adds a partial.
found = [float(row[1]) for row in rows("partials -", input=bell)[1:-1]]
assert len(found) == len(MODES_BY_ENERGY), found
assert all(abs(hz - mode) < 0.05 for hz, mode in zip(found, MODES_BY_ENERGY)), found

quartet = "--ensemble flute,clarinet,violin,cello"
assert chord_notes(f"chords - --at 0s {quartet}", input=bell) == ["C4", "C5", "D#4", "G5"]
assert chord_notes(f"chords - --at 4.5s {quartet}", input=bell) == ["C3", "C4", "D#4", "rest"]

# After ten minutes of tolling, the last stroke gives the same chord as the first.
write_wav("tolling.wav", wave.open(io.BytesIO(bell)).readframes(5 * RATE) * 120)
first, last = (rows(f"chords tolling.wav --at {time} {quartet}") for time in ["1s", "596s"])
assert [row[:6] for row in first[1:]] == [row[:6] for row in last[1:]], (first, last)
