#!/usr/bin/env python3
"""Reads the built program's scores with a real XML parser, and compares them with its tables."""
import pathlib
import re
import shlex
import wave
from xml.etree import ElementTree

from helpers import PROJECT, example_bell, run, write_noise

BEATS = {("quarter", 0): 1, ("half", 0): 2, ("half", 1): 3, ("whole", 0): 4}
ALTERS = {"natural": 0, "quarter-sharp": 0.5, "sharp": 1, "three-quarters-sharp": 1.5}
SIGNS = {0: "", 0.5: "+", 1: "#", 1.5: "#+"}


def ends(note, path):
    return {tie.get("type") for tie in note.findall(path)}


def read_pitch(note, in_force):
    """Returns the pitch that's played, which has to be the one that a musician would read."""
    letter, octave = note.findtext("pitch/step"), note.findtext("pitch/octave")
    if note.find("accidental") is not None:
        in_force[letter, octave] = ALTERS[note.findtext("accidental")]
    alter = float(note.findtext("pitch/alter", "0"))
    assert alter == in_force.get((letter, octave), 0)
    return letter + SIGNS[alter] + octave


def read_part(part):
    """Returns a cell for each beat, as the table would have it."""
    cells, dynamic, tied_pitch = [], None, None
    for number, bar in enumerate(part.findall("measure"), 1):
        in_force = {}
        for element in bar:
            mark = element.find("direction-type/dynamics/*")
            if mark is not None:
                assert mark.tag != dynamic, "a mark is repeated"
                dynamic = mark.tag
            if element.tag != "note":
                continue

            beats = BEATS[element.findtext("type"), len(element.findall("dot"))]
            ties = ends(element, "tie")
            assert beats == int(element.findtext("duration"))
            assert ties == ends(element, "notations/tied")
            name = read_pitch(element, in_force) if element.find("rest") is None else None
            assert tied_pitch == (name if "stop" in ties else None), "a tie has a loose end"
            tied_pitch = name if "start" in ties else None

            held = f"~{name} {dynamic}" if name else "rest"
            first = held if "stop" in ties else held.lstrip("~")
            assert not (len(cells) % 4 and first == held and cells[-1] in (held, held[1:])), "split"
            cells += [first] + [held] * (beats - 1)
        assert len(cells) == 4 * number and bar.get("number") == str(number)
    assert tied_pitch is None
    return cells


def compare(file, ensemble, step_ms, *options):
    """Returns the number of steps."""
    arguments = shlex.join(
        ["passage", str(file), "--ensemble", ensemble, "--step", f"{step_ms}ms", *options])
    table = run(arguments).stdout.decode()
    header, *rows = [re.split("  +", line.strip()) for line in table.splitlines()]
    score = ElementTree.fromstring(run(f"{arguments} --musicxml").stdout)
    listed, parts = score.findall("part-list/score-part"), score.findall("part")
    assert score.tag == "score-partwise"
    assert [entry.findtext("part-name") for entry in listed] == header[1:-1]
    assert [entry.get("id") for entry in listed] == [part.get("id") for part in parts]
    assert abs(float(score.find(".//sound").get("tempo")) * step_ms - 60_000) < 1e-6
    for column, part in enumerate(parts, 1):
        expected = [row[column] for row in rows] + ["rest"] * (-len(rows) % 4)
        assert read_part(part) == expected, (arguments, column)
    return len(rows)


for recording in sorted((PROJECT / "test" / "recordings").glob("*.wav")):
    with wave.open(str(recording)) as sound:
        length_ms = 1000 * sound.getnframes() // sound.getframerate()
    for step_ms in [20, 70, 300, min(1500, length_ms)]:
        compare(recording, "flute,<'Tom' & \"Zoë\">=G#4:A+4,cello", step_ms, "--floor", "46")
    compare(recording, "flute,clarinet", 250, "--floor", "30", "--min-steps", "3")

pathlib.Path("bell.wav").write_bytes(example_bell())
assert compare("bell.wav", "flute,clarinet,violin,cello", 130) == 38

# Noise gives every kind of note. These are its shortest steps.
write_noise("noise.wav", seconds=60)
assert compare("noise.wav", "piccolo,clarinet,horn,violin,cello", 20) == 3000
assert compare("noise.wav", "piccolo,clarinet,horn,violin,cello", 20, "--min-steps", "5") == 3000
orchestra = ",".join(["piccolo", "horn", "violin", "cello"] * 25)
assert compare("noise.wav", orchestra, 500) == 120
assert compare("noise.wav", orchestra, 20, "--to", "2s", "--min-steps", "1000") == 100
