#!/usr/bin/env python3
"""Runs the built program on ringing tones that a beat or a louder tone disturbs."""
import math
import struct

from helpers import RATE, rows, write_wav


def sine(hz, time):
    return math.sin(math.tau * hz * time)


def record(seconds, sound):
    samples = (round(32767 * sound(at / RATE)) for at in range(seconds * RATE))
    write_wav("sound.wav", b"".join(struct.pack("<h", sample) for sample in samples))


def notes(options):
    return [row[1] for row in rows(f"passage sound.wav {options}")[1:]]


modes = [(131, 0.2), (132.5, 0.19), (524, 0.2)]
record(5, lambda time: math.exp(-time / 4) * sum(level * sine(hz, time) for hz, level in modes))
listed = rows("partials sound.wav")[1:-1]
assert [row[2] for row in listed] == ["C3", "C5"], listed
assert round(float(listed[0][7].rstrip("%"))) == 66, listed
assert notes("--ensemble cello --from 500ms --min-steps 9") == ["C3"] + ["~C3"] * 8

for player, (held, held_hz, quiet), (entering, entering_hz, loud) in [
    ("cello", ("A3", 220, 0.05), ("C#4", 277.18, 0.5)),
    ("flute", ("A4", 440, 0.03), ("C5", 523.25, 0.8)),
]:
    for phase_origin in [0, 1]:
        record(3, lambda time: quiet * sine(held_hz, time)
               + (loud * sine(entering_hz, time - phase_origin) if time >= 1 else 0))
        listed = rows("partials sound.wav")[1:-1]
        assert [row[2] for row in listed] == [entering, held], listed
        assert notes(f"--ensemble {player} --min-steps 6") == [held] + [f"~{held}"] * 5
