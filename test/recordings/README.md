# The owner's recordings

These sounds came with the owner's cases. The tests of each command, in src/, read them by name, and
test/score.py scores them all. Their samples have 8 bits, so most tests give a `--floor` that leaves out
the noise of rounding. All but stereo.wav have one channel at 2,400 Hz.

| File | Seconds | What it holds |
|-|-|-|
| beat.wav | 3 | A fading bell. Its hum, a C3, beats deeply under a plain C5 |
| chime.wav | 1.5 | A bell's five fading partials: C3, C4, D#+4, C5 and G5 |
| duet.wav | 1.5 | A quiet C5, joined by a G3 at 0.25 s, and by a louder G5 and E+4 at 0.5 s |
| entry.wav | 1.5 | A C5, joined at 0.5 s by a quieter E+4 that's too far off to disturb it |
| fade.wav | 3 | A G3 that fades by about 18 dB a second, with a short pause near 1.1 s |
| glide.wav | 1.5 | One tone that rises unevenly from A4 (440 Hz) to 477 Hz |
| joined.wav | 3 | An A3, joined at 1 s by a C#4 that's 21 dB louder, and near enough to disturb it |
| nudged.wav | 0.45 | The tones of joined.wav, with the C#4 at 0.2 s. The A3 strays and returns home |
| one_pitch.wav | 1.5 | A B5 that rises 40 cents. A louder tone enters at 0.5 s, and rounds to B5 too |
| pause.wav | 3 | A beating C3 that's silent from about 1.4 to 1.7 s |
| stereo.wav | 1 | Two channels at 2,080 Hz, with an A4 in opposite phase, an A2 on the left, and from 0.5 s an E+5 on the right |
| takeover.wav | 1.5 | A steady A4, and an E5 that's 7 dB quieter, then 3 dB louder from 0.5 s and 10 dB louder from 1 s |
| tolls.wav | 1.5 | An E4 that stops at 0.5 s, and comes back a little louder at 0.8 s |
| trade.wav | 3 | An A4 and an E5 that trade places in loudness every one to three steps of 250 ms |
| turn.wav | 1.5 | An A4 that leaps to C5 at 0.5 s, and back at 1 s |

entry.wav tests who plays a tone that enters, and joined.wav tests that the tone which was already
sounding stays one partial.
