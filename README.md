# overtones

`overtones` is a command for composers who want to orchestrate a recorded sound, such as a bell. It
reads a WAV file, follows the sound's overtones through time, and reduces them to chords or to a score
that your ensemble could play.

It cuts the sound into short, overlapping *frames*, and finds the *peaks* in each frame's spectrum. It
then links the peaks into *partials*, which are single tones that are born, glide and fade, and ranks
those by energy. Every note that it prints comes from one of them.

## Try it

From the top of the project, build the program and make a bell to try it on:

    stet build -o tmp/overtones
    python3 examples/bell.py > tmp/bell.wav    # or use a WAV file of your own

`chords` scores the moments that you choose, here for a quartet. Each chord is the one that captures
the most of the sound:

    $ tmp/overtones chords tmp/bell.wav --at 0.2s --at 4.5s --ensemble flute,clarinet,violin,cello
    At 0.200 s, the chord captures 88.2% of the sound
    instrument  note  cents      Hz     dB  share  partial
    flute       C5       +2  524.01  -16.4  37.4%        2
    clarinet    C4      -17  259.00  -20.9  13.3%        4
    violin      D#4     +12  313.20  -17.4  29.7%        1
    cello       C3       +9  131.50  -23.1   7.9%        3

    At 4.500 s, the chord captures 99.9% of the sound
    instrument  note  cents      Hz     dB  share  partial
    flute       rest
    clarinet    C4      -17  259.01  -41.6  10.2%        4
    violin      D#4     +11  313.19  -44.0   5.9%        1
    cello       C3       +9  131.50  -32.5  83.8%        3

Notes are at sounding pitch, with A4 at 440 Hz and middle C as C4. A `+` raises a note by a quarter
tone, so the scale runs C4, C+4, C#4, C#+4, D4. `cents` is how far the partial lies above that note,
and a full-scale sine is 0 dB. The last column is the partial's rank.

`partials` lists the partials by rank, the strongest first:

    $ tmp/overtones partials tmp/bell.wav --top 5
    rank      Hz  note  cents  from s   to s  peak dB  energy
       1  313.20  D#4     +12   0.000  5.000    -16.5   31.0%
       2  524.00  C5       +2   0.000  3.960    -14.5   26.0%
       3  131.50  C3       +9   0.000  5.000    -22.8   18.1%
       4  259.00  C4      -17   0.000  5.000    -20.2   16.7%
       5  782.30  G5       -4   0.000  2.010    -20.3    4.4%
    5 of 10 partials, with 96.2% of the sound's energy

You can also follow the partial of rank 2 frame by frame, list the standard instruments, or give your
own ranges:

    tmp/overtones follow tmp/bell.wav 2
    tmp/overtones instruments
    tmp/overtones chords tmp/bell.wav --at 1s --ensemble 'violin,violin,tuba,saw=Bb4:F#+6'

## Score a passage

`passage` scores a whole stretch in equal steps, and leaves a ringing partial with its player:

    $ tmp/overtones passage tmp/bell.wav --ensemble flute,clarinet,violin,cello --to 2s
    time s  flute   clarinet  violin   cello  captures
     0.000  C5 ff   C4 ff     D#4 ff   C3 f      89.9%
     0.500  ~C5 f   ~C4 f     ~D#4 ff  ~C3 f     97.3%
     1.000  ~C5 mf  ~C4 f     ~D#4 f   ~C3 f     99.0%
     1.500  ~C5 mp  ~C4 f     ~D#4 f   ~C3 f     99.5%

A `~` marks a held note. A partial keeps its written pitch while it's within 50 cents of it. A level
less than 6 dB below the highest that's played is ff. Each further 6 dB gives f, mf, mp, p and pp, and
anything lower is ppp.

| Option | Default | What it sets |
|-|-|-|
| `--from` | 0s | Where the first step starts |
| `--to` | the recording's end | When the last whole step has to end by |
| `--step` | 500ms | The length of a step, which is at least two hops |
| `--hold` | 6 | How many dB louder a partial counts, when notes are chosen, if it was played in the step before |
| `--min-steps` | 1 | How many steps a note lasts before a louder partial may end it. It's a whole number, at least 1 |
| `--musicxml` | | Prints a score in place of the table |

If a player darts between partials that trade places in loudness, try `--min-steps 3`. Each new note
then keeps its player and its pitch for three steps, whatever `--hold` is and however loud another
partial gets. It only ends sooner if the passage does, or if its own partial falls silent or glides
more than 50 cents from it.

The score is at sounding pitch, with a quarter note for each step. Open it in a notation program:

    tmp/overtones passage tmp/bell.wav --ensemble flute,cello --musicxml > tmp/bell.musicxml

## Settings

`partials`, `follow`, `chords` and `passage` all take these. Ranks agree between runs with the same
settings.

| Option | Default | What it sets |
|-|-|-|
| `--window` | 100ms | The length of a frame. Use a longer one for low or dense sounds |
| `--hop` | a tenth of the window | The time from one frame to the next |
| `--gap` | half the window | The longest silence that a partial survives |
| `--min-length` | the window | Partials that sound for less than this are dropped |
| `--glide` | 50 | How many cents a partial may move from one peak to its next, or from its home (below) |
| `--floor` | 60 | Peaks that are more than this many dB below the highest sample are ignored. It's at most 80 |

## Limits, and where a result can mislead

### When a tone stays one partial

The lull in a beat, or another tone's attack, can pull a steady tone's peak off its pitch for a few
frames. So **a partial that loses its way may return to its pitch of a window ago.** That pitch is
its *home*, and it has one if it has sounded for at least one of the last two windows. If it finds no
peak to go on to, it takes one that's within both `--glide` and 10 Hz of its home, unless another
partial with a home has that peak. The 10 Hz is one cycle a frame, so it's 5 Hz with `--window 200ms`.

The gap is the limit. With the defaults, a tone that has been steady for 100 ms stays one partial
through a disturbance of under 100 ms, if at most five frames in a row have no such peak for it. If
it's silent, or a louder tone hides it, for longer than that, it may come back as a new partial. Its
note may then end early, even with `--min-steps`, or be struck again. That's likeliest under about
200 Hz, where 50 cents are only a few Hz, and `--gap 100ms` may then help.

### Leaps, vibrato and second strikes

- A leap to another note starts a new partial, with two exceptions. A slurred semitone, or any step of
  under 25 Hz, may be listed as one partial, since the frames can blur it into a glide. And a note
  that's left and taken up again within the limit above is tied over.
- A wide vibrato may be scored as several notes, even with `--min-steps`.
- A second strike of a ringing tone is tied over, and only its dynamic shows it.

### Attacks, pauses and the recording's ends

- A frame blurs time by up to half a window each way, and one that straddles a sudden attack blurs
  pitch too. So for the chord of a strike in the middle of a recording, ask for half a window after it.
- Frames reach into a pause from both sides, so a partial may cross one that's longer than `--gap`. If
  nothing else sounds in it, it's at most a window and a hop longer. With the defaults, a pause of
  140 ms may be bridged, and a loud blip of 30 ms passes for 100 ms.
- One tone's attack can raise another's dynamic. The click of a sudden start or stop can also add to
  the `peak dB` and the energy of a faint partial that's near a loud one.
- Frames within half a window of an end aren't centered on their times, but repeat the first or last
  whole frame. So the chord at 0s is really that of half a window in, and can have a note that only
  begins at 80 ms.

### Close, low and high tones

- The default window tells apart equally loud tones that differ by 40 Hz. Tones that are too close for
  the window can come out as one note between them, or as rests. For example, C3 with D3 is scored as a
  C#3 that captures all of the sound. Try a longer `--window`.
- A frame has to hold four cycles of a tone, so the default window is good down to 40 Hz, just below a
  double bass's lowest E. Lower tones drift, so that 27.5 Hz is listed as 27.56. `--window 200ms` is
  good down to 20 Hz.
- Tones of under 2.7 cycles a frame, or 27 Hz, can't be measured and are left out, as are those within
  27 Hz of half the sample rate. They still count as sound that isn't captured.

### Noisy or piped recordings

- Hiss that reaches above the floor makes partials of its own, which are scored like any others. It can
  also prolong a real one, or carry it across a pause of any length. For a noisy recording, try
  `--floor 40`.
- Some programs give the data's size as unknown when they write a WAV file to a pipe. Such data runs to
  the file's end, so a chunk after it is read as samples, and can drown the sound.

## What's proved and what's tested

The proofs are about partials as the program finds them. How well those match the tones in the sound
is only tested. `stet prove` checks the proofs, and `stet test --scripts` runs the tests.

These rules are proved for any recording, settings and ensemble, of every run that finishes:
- A WAV file that gives no samples is never accepted.
- A recording is never refused for its settings if the frames overlap and fit in it. The window and
  the hop are those that were asked for, rounded down to whole samples.
- A peak belongs to at most one partial, and linking loses none. A partial is dropped afterward only
  if it sounds for less than `--min-length`.
- A partial has at most one peak per frame, and never resumes after a silence longer than `--gap`.
  Each frame in which it has no peak counts as one hop of silence. How long a pause in the sound itself
  it may cross is only tested.
- No partial has more energy than one that's ranked above it. Measuring its energy is only tested,
  against the samples.
- Every moment up to the recording's end has a chord, whose frame's time is within half a hop of that
  moment's sample. Each of its notes comes from a partial that has a peak in that frame. Which samples
  a frame holds is only tested, and so is rounding a peak to a quarter tone.
- A passage has all the whole steps that fit. Its times are refused exactly when `--to` is past the
  end, the step is under two hops or no step fits. A step is heard in the frame that a chord at its
  middle would be, which is proved for steps of an even number of microseconds.
- Each note of a passage comes from a partial that has a peak in its step's frame, and is either that
  peak's nearest quarter tone or within 50 cents of it. Measuring the cents is only tested.
- A partial that's played again in the next step keeps its written pitch if it's within 50 cents of
  it. A note is held exactly when its player had the same partial at the same pitch in the step before.
- A part's notes and rests fill whole bars, and each beat has the same pitch, hold, rest and dynamic
  as its step. Printing them as a table or as MusicXML, and where dynamics are marked, is only tested.

These rules are checked on every call, since they rest on a library that assigns notes to instruments.
It's proved that no chord or step which breaks one gets past the checks:
- Each instrument has a rest or one note, which is within its range.
- No partial and no pitch is given to two instruments at once.
- In `chords`, no instrument rests, or plays a quieter partial, while a pitch that's sounding within
  its range goes unplayed. So a chord is all rests only if nobody can reach any partial.
- In a passage, a partial never passes from one player to another between one step and the next.
- A new note is held until it has lasted `--min-steps` steps, unless the passage ends first, or its
  partial has no peak within 50 cents of it in a step's frame.

A note that would be out of range or with the wrong player is left out. One that's given out twice,
passed over or cut short would stop the program, and only tests show that this doesn't happen.

The rest is only tested:
- Reading the command line, ranges and WAV files, and the standard instruments' ranges.
- The Fourier transform (against its definition), the floor, and the frequencies and levels of peaks
  (against synthetic sounds). With the default window, at eight usual sample rates from 8,000 to
  96,000 Hz, a lone steady tone is found within 0.03 Hz if it's at least 40 Hz from both 0 and half
  the rate. A nearer one is found within 25 cents or not at all, which is tested at 8,000 Hz with
  windows from 3 to 200 ms.
- Which peak continues which partial, the limit on glides and the return home (against a plain model).
- That a tone stays one partial through a deep beat or a louder tone's entry, and that a leap of at
  least a whole tone and 25 Hz starts a new one (against synthetic sounds).
- That no playable chord captures more, and that no voicing is nearer the middles of the ranges
  (against trying them all), and that a share is never above 100%.
- Which partials a step plays, and who gets the new ones (against trying them all). The proofs alone
  would allow a passage of rests.
- That a note gives way as usual once it has lasted `--min-steps`, and that the default changes
  nothing.
- The levels and dynamics of a passage's notes.
- That the score and the table agree, by reading the score back with an XML parser. It hasn't been
  checked against the MusicXML schema, or opened in a notation program.
- That the time taken grows roughly in step with the recording, even with many moments or a long gap.
- All that's printed.
