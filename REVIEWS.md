# Reviews

The four bugs below have been fixed. The owner has settled the ten questions as the program answers
them.

## 2027-01-08, at acf7330

One bug was found. All the sounds were synthetic, and no score was opened in a notation program.

### Bug: a louder tone's entry ends a note before `--min-steps`

The input is a steady A3, which a C#4 that's 20 dB louder joins after a second:

    python3 - <<'END'
    import math, struct, wave
    def sample(t):
        loud = 0.5 * math.sin(math.tau * 277.18 * (t - 1)) if t >= 1 else 0
        return round(32767 * (0.05 * math.sin(math.tau * 220 * t) + loud))
    with wave.open("tmp/entry.wav", "wb") as out:
        out.setparams((1, 2, 44100, 0, "NONE", ""))
        out.writeframes(b"".join(struct.pack("<h", sample(n / 44100)) for n in range(3 * 44100)))
    END
    tmp/main passage tmp/entry.wav --ensemble cello --min-steps 6

**The right answer** is A3, held for all six steps. Rule 10 of NOTES.md says that a louder partial
never ends a note early. README.md says that the note lasts "however loud another partial gets",
unless its own partial falls silent or glides, and this tone never changes. Nor is this the open
question in NOTES.md: the program finds the A3 in every step's frame, and
`chords --at 1.25s --ensemble cello,cello` gives it as 220.00 Hz.

**The program** gives the cello the louder note after two steps, with no warning:

    time s  cello    captures
     0.000  A3 mp      100.0%
     0.500  ~A3 mp     100.0%
     1.000  C#4 ff      99.0%
     1.500  ~C#4 ff     99.0%
     2.000  ~C#4 ff     99.0%
     2.500  ~C#4 ff     99.0%

With `--ensemble cello,viola`, the cello strikes a new A3 at 1.000 s instead. `partials` lists the one
tone twice, from 0.000 to 1.000 s and from 1.010 to 3.000 s. A 5 ms attack, `--hold 100` and
`--gap 200ms` change nothing. `--window 200ms` and `--glide 200` each give the right answer here.

It also happens with:
- 440 Hz at an amplitude of 0.03, joined at 1 s by 523.25 Hz at 0.8, for a flute.
- Two bells with the modes of examples/bell.py, each at 0.8 of its level, at 22,050 Hz and without
  noise. The second is a fourth higher (4/3) and is struck at 2 s. With
  `--ensemble flute,clarinet,violin,cello --min-steps 8`, the cello leaves its ringing C3 for F5 after
  four steps.

### For the owner to decide

These follow the rules as they're written, but could hurt a user.
1. **Should vibrato defeat `--min-steps`?** This bears on the open question in NOTES.md. A lone A4 with
   a vibrato of 40 cents each way at 5.5 Hz, and `--min-steps 6`, gave
   `G#+4, A+4, ~A+4, G#+4, ~G#+4, A+4`. That's four notes in six steps, though the tone is never more
   than 40 cents from A4.
2. **Should one tone's attack change another's dynamic?** A steady 440 Hz at 0.01, joined at 1 s by
   660 Hz at 0.8, goes `ppp, pp, ppp` around the entry. With `--step 100ms` it goes `ppp, pp, p, ppp`.
   README.md warns of this for `peak dB` and energy, but not for dynamics.
3. **Should hiss be scored?** A 2,000 Hz tone at 0.3 pauses for a second, in white noise of ±0.03.
   The flute plays `F#+4 ppp, A#+5 ppp` in the pause, where without the hiss it rests.
4. **Should a second `--ensemble` be refused?** `--ensemble flute --ensemble cello` drops the flute
   without a word, though a repeated `--at` adds a moment.

### What else was tried, and held

- 600 passages of gliding, swelling and entering tones, with random ranges, steps, starts, holds and
  `--min-steps`, against a separate model fed from `follow`. Notes, voicing, holds and dynamics all
  agreed, to within the rounding of the printed levels.
- Zero, negative, huge and malformed values of the options, and steps of just two hops.
- Players' names with XML's own marks, control characters and bytes that aren't UTF-8. Every score
  parsed.
- WAV files that were empty, cut short, silent, doubled, inside another's chunk, of unknown size, in
  24 bits and opposite phase, or of huge or tiny floats. Also a link, a folder, the program's own
  output as input, and a full disk.
- A minute of noise for 81 players in 20 ms steps, which took 7 s. The slowest run on that noise,
  `partials --window 1s --hop 10ms`, took 19 s.

## 2027-01-08, a second review, at 3b21e48

This looked where the review above didn't: at beating and close tones, long recordings, streamed
headers and the smallest frames. Three more bugs were found, given worst first. The bug above is still
open. Again, all the sounds were synthetic, and no score was opened in a notation program.

### Bug 1: a bell's beating hum is cut into pieces, so it's ranked wrong and its note isn't held

A bell's partials often beat, since each is a pair of close modes. Here the hum is 131 and 132.5 Hz,
which both round to C3, under a plain C5. There's one strike, no noise, and no later entry:

    python3 - <<'END'
    import math, struct, wave
    def sample(t):
        modes = [(131, 0.2), (132.5, 0.19), (524, 0.2)]
        return round(32767 * math.exp(-t / 4) * sum(a * math.sin(math.tau * hz * t) for hz, a in modes))
    with wave.open("tmp/beat.wav", "wb") as out:
        out.setparams((1, 2, 44100, 0, "NONE", ""))
        out.writeframes(b"".join(struct.pack("<h", sample(n / 44100)) for n in range(5 * 44100)))
    END
    tmp/main partials tmp/beat.wav
    tmp/main passage tmp/beat.wav --ensemble cello --from 500ms --min-steps 9

**The right answer** is two partials, of which the hum is first, since it has 65.6% of the samples'
energy. The cello should hold C3 for all nine steps, by rule 10 of NOTES.md. The hum is never silent
for as long as the gap, and `chords` finds it within 12 cents of C3 in every step's frame, so this
isn't the open question in NOTES.md.

**The program** ranks the C5 first, and lists the hum six times at one frequency. Each piece begins in
the very frame after the last one ends:

    rank      Hz  note  cents  from s   to s  peak dB  energy
       1  524.00  C5       +2   0.000  5.000    -14.1   34.4%
       2  131.71  C3      +12   0.320  1.680     -9.6   29.3%
       3  131.71  C3      +12   0.000  0.310     -8.5   11.2%
       4  131.71  C3      +12   2.320  3.680    -14.0   10.8%
       5  131.71  C3      +12   1.690  2.310    -12.5    8.7%
       6  131.71  C3      +12   3.690  4.310    -16.9    3.2%
       7  131.71  C3      +12   4.320  5.000    -18.3    2.3%

The cello leaves C3 for the C5 after two steps, at 1.500 s, where the C5 is louder. With
`--ensemble flute,cello --min-steps 10` and no `--from`, it strikes C3 six times in ten steps.

`--gap 500ms` and `--hold 100` don't help. `--glide 100`, `--hop 5ms` and `--window 200ms` each give the
right answer here, but `--window 400ms` splits the hum again. It takes a deep beat. Among lone pairs
from 65 to 524 Hz that beat at 0.5 to 3 Hz, none split if the weaker mode had 0.7 of the other's
amplitude or less. Splits began at 0.8 for 65 Hz, 0.9 for 131 Hz and 0.98 for 524 Hz.

### Bug 2: `chords` takes minutes for many moments of a long, noisy recording

    python3 - <<'END'
    import random, wave
    with wave.open("tmp/noise.wav", "wb") as out:
        out.setparams((1, 2, 44100, 0, "NONE", ""))
        out.writeframes(random.Random(1).randbytes(2 * 44100 * 600))
    END
    time tmp/main chords tmp/noise.wav --ensemble flute,cello $(seq -f "--at %gs" 0.25 0.5 600) >/dev/null

**The right time** is about 17 s, which is what `passage` takes to choose chords in the same 1,200
frames. `chords` takes 15 s for one moment.

**The program** took 228 s. On ten minutes of a gong with 150 modes, in hiss of ±0.02, 600 moments took
86 s, where `partials` took 12 s. Ten minutes of the clean bell in examples/ showed no such cost.

### Bug 3, a small one: a header whose data size is 0 is blamed on `--window`

    python3 examples/bell.py > tmp/zero.wav
    head -c 4 /dev/zero | dd of=tmp/zero.wav bs=1 seek=40 conv=notrunc status=none
    tmp/main partials tmp/zero.wav

**The right answer** is "the file is cut short". NOTES.md says that a header with any stand-in for the
size but 0xFFFFFFFF is refused that way.

**The program** says of these five seconds of samples, "the recording is shorter than one frame, so try
a shorter --window". It says the same with `--window 1ms`. The exit code of 2 is right.

### For the owner to decide

These follow the rules, or fall in gaps that README.md names, but could hurt a user.
1. **Should tones that are too close for the window bring a warning?** Steady C3 and D3, each at 0.3,
   are scored for two cellos as one held C#3 that "captures 100.0%". A2 and C3 give all rests in three
   steps of six, and neither note in any. `--window 200ms` gets both right, but nothing in the output
   suggests it. The example bell, an octave lower, has 21 partials for its 10 modes.
2. **Should a second strike be a new note?** With the example bell twice in a row, three of a quartet
   are tied across the second strike, as in `~D#4 mp, ~D#4 ff`. So a tolling bell is scored as a swell.
3. **Should `--min-steps` hold a note that a louder tone hides?** A steady 440 Hz at 0.05 is crossed at
   2 s by a tone at 0.5 that rises 120 Hz a second. With `--ensemble flute --step 1s --min-steps 4`,
   the flute plays `A4, ~A4, B4, D#5`. This is near the first review's bug, but here the A4 goes unseen
   from 1.90 to 2.16 s, so rules 3 and 10 pull against each other.
4. **Should the ends of a file change the ranks?** Three tones last all of two seconds: 440 Hz at 0.8,
   523.25 Hz at 0.002 and 3,000 Hz at 0.006. The second is ranked above the third, which has nine times
   its energy, though they're rightly listed at -54.0 and -44.4 dB.
5. **Should a slurred semitone be one partial?** A second of A4 that steps to a second of A#4 is listed
   as one partial at A+4, a pitch that's never played.
6. **Should a chunk after data of unknown size be skipped?** Two seconds of 440 Hz at 0.5, in 32-bit
   floats, with the size 0xFFFFFFFF and then the 12 bytes `LIST\x04\0\0\0INFO`, give "No partials were
   found." and exit with 0. The tone is found if the size is given, or if the chunk is left off.

### What else was tried, and held

- 3,000 random runs of the four commands that read a sound, at rates from 1 Hz to 4 MHz, with windows
  of 2 to 300 samples, hops from one sample to nearly a window, and up to five channels. None panicked,
  or printed a share above 100% or a number that wasn't finite, and every score parsed.
- A vibrato of about 50 cents each way, at 880 and at 2,640 Hz, stayed one partial.
- `partials` on 1, 10 and 30 minutes of the noisy gong, at 48,000 Hz. Time and memory grew in step with
  the length, up to 33 s and 4.3 GB.
- A minute of that gong for orchestras of 60, 90 and 130 players, which took under 2 s each.
