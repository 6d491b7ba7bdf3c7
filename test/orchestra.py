#!/usr/bin/env python3
"""Checks that the built program gives a chord of noise to a large orchestra, with no pitch doubled."""
from helpers import chord_notes, write_noise

write_noise("noise.wav", seconds=30, channels=2)
orchestra = ",".join(["piccolo", "clarinet", "horn", "violin", "cello"] * 20)
notes = chord_notes(f"chords noise.wav --at 15s --ensemble {orchestra}")
played = [note for note in notes if note != "rest"]
assert len(notes) == 100 and len(set(played)) == len(played) > 50, played
