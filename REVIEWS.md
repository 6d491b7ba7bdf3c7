# Reviews

## 2027-01-08, at acf7330

One bug was found. All the sounds were synthetic, and no score was opened in a notation program.

### Bug: a louder tone's entry ends a note before `--min-steps`

The input is a steady A3, which a C#4 that's 20 dB louder joins after a second:

    python3 - <<'END'
    import math, struct, wave
    def sample(t):
        loud = 0.5 * math.sin(math.tau * 277.18 * (t - 1)) if t >= 1 else 0
        return round(32767 * (0.05 * math.sin(math.tau * 220 * t) + loud))
    with wave.open("tmp/entry.wav", "wb") as out:
        out.setparams((1, 2, 44100, 0, "NONE", ""))
        out.writeframes(b"".join(struct.pack("<h", sample(n / 44100)) for n in range(3 * 44100)))
    END
    tmp/main passage tmp/entry.wav --ensemble cello --min-steps 6

**The right answer** is A3, held for all six steps. Rule 10 of NOTES.md says that a louder partial
never ends a note early. README.md says that the note lasts "however loud another partial gets",
unless its own partial falls silent or glides, and this tone never changes. Nor is this the open
question in NOTES.md: the program finds the A3 in every step's frame, and
`chords --at 1.25s --ensemble cello,cello` gives it as 220.00 Hz.

**The program** gives the cello the louder note after two steps, with no warning:

    time s  cello    captures
     0.000  A3 mp      100.0%
     0.500  ~A3 mp     100.0%
     1.000  C#4 ff      99.0%
     1.500  ~C#4 ff     99.0%
     2.000  ~C#4 ff     99.0%
     2.500  ~C#4 ff     99.0%

With `--ensemble cello,viola`, the cello strikes a new A3 at 1.000 s instead. `partials` lists the one
tone twice, from 0.000 to 1.000 s and from 1.010 to 3.000 s. A 5 ms attack, `--hold 100` and
`--gap 200ms` change nothing. `--window 200ms` and `--glide 200` each give the right answer here.

It also happens with:
- 440 Hz at an amplitude of 0.03, joined at 1 s by 523.25 Hz at 0.8, for a flute.
- Two bells with the modes of examples/bell.py, each at 0.8 of its level, at 22,050 Hz and without
  noise. The second is a fourth higher (4/3) and is struck at 2 s. With
  `--ensemble flute,clarinet,violin,cello --min-steps 8`, the cello leaves its ringing C3 for F5 after
  four steps.

### For the owner to decide

These follow the rules as they're written, but could hurt a user.
1. **Should vibrato defeat `--min-steps`?** This bears on the open question in NOTES.md. A lone A4 with
   a vibrato of 40 cents each way at 5.5 Hz, and `--min-steps 6`, gave
   `G#+4, A+4, ~A+4, G#+4, ~G#+4, A+4`. That's four notes in six steps, though the tone is never more
   than 40 cents from A4.
2. **Should one tone's attack change another's dynamic?** A steady 440 Hz at 0.01, joined at 1 s by
   660 Hz at 0.8, goes `ppp, pp, ppp` around the entry. With `--step 100ms` it goes `ppp, pp, p, ppp`.
   README.md warns of this for `peak dB` and energy, but not for dynamics.
3. **Should hiss be scored?** A 2,000 Hz tone at 0.3 pauses for a second, in white noise of ±0.03.
   The flute plays `F#+4 ppp, A#+5 ppp` in the pause, where without the hiss it rests.
4. **Should a second `--ensemble` be refused?** `--ensemble flute --ensemble cello` drops the flute
   without a word, though a repeated `--at` adds a moment.

### What else was tried, and held

- 600 passages of gliding, swelling and entering tones, with random ranges, steps, starts, holds and
  `--min-steps`, against a separate model fed from `follow`. Notes, voicing, holds and dynamics all
  agreed, to within the rounding of the printed levels.
- Zero, negative, huge and malformed values of the options, and steps of just two hops.
- Players' names with XML's own marks, control characters and bytes that aren't UTF-8. Every score
  parsed.
- WAV files that were empty, cut short, silent, doubled, inside another's chunk, of unknown size, in
  24 bits and opposite phase, or of huge or tiny floats. Also a link, a folder, the program's own
  output as input, and a full disk.
- A minute of noise for 81 players in 20 ms steps, which took 7 s. The slowest run on that noise,
  `partials --window 1s --hop 10ms`, took 19 s.
