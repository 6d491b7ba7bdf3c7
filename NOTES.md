# Notes

## Open questions about the spec
None.

## Rules that must always hold
1. A peak belongs to at most one partial.
2. A partial has at most one peak per frame.
3. A partial that's silent beyond the allowed gap never resumes.
4. Each note of a chord is the nearest quarter tone to a partial that's sounding at that moment. Each
   note of a passage is within 50 cents of a partial that's sounding in its step's frame. A partial is
   sounding only if it has a peak in the frame, so not during a gap that it resumes from.
5. In a chord or a step, no instrument is given more than one note, or a note outside its range. No
   partial and no pitch is given to two.
6. Partials are ranked by energy, the strongest first.
7. A chord or a step never claims more of the sound than there is.
8. A partial never passes from one player to another between one step and the next.
9. A passage's score and its table have the same notes, holds, rests and dynamics.
10. A louder partial never ends a note before it has lasted `--min-steps` steps, counting its first.
    Until then it keeps its player and wins its pitch, whatever `--hold` is, and the other notes are
    chosen and voiced around it. It ends sooner only if the passage does, or if its partial has no peak
    within 50 cents of it in a step's frame. Its player is then free in that step. A partial that has
    glided away competes for its new pitch with only `--hold` to help it, and starts a new count if
    it's played.
11. A steady tone stays one partial when a beat or another tone's entry disturbs it for a moment,
    within the limit that README.md gives.

## Other rules

### Input and options
- A WAV file is uncompressed. Its samples may be integers of 8, 16, 24 or 32 bits, or floats of 32 or
  64, in any number of channels. `-` reads standard input.
- A file that's cut short is refused. The data's size may be 0xFFFFFFFF, for unknown, but any other
  stand-in counts as cut short. So does a size of 0, even if the format is wrong too, and an unknown
  size with no data after it.
- The channels' powers are averaged, so tones in opposite phase don't cancel. A constant offset
  doesn't count as sound, so the floor's "highest sample" is measured from its channel's mean.
- A recording that's shorter than one window is refused. So are an `--at` or a `--to` past its end, a
  `--step` under two hops, a negative `--hold` and a count of 2^63 or more, each by the option's name.
- Times are rounded down to whole samples, and the gap down to whole hops. The edges of steps aren't
  rounded, so they don't drift from the tempo.
- `--at` may be repeated. Any other option that's given twice, even `--ensemble`, takes its last value.
- Bad input or options exit with 2, and print no results. Output that can't be written exits with 1.

### Partials
- A partial goes on only to the peak just below or just above its last one, and returns only to the
  peak just below or just above its home. A home is counted back in the partial's own peaks, with the
  window rounded up to whole hops.
- When partials compete for a peak, the one heard most recently wins, and then the nearest in pitch.
  Those that got none then return home, in the same order. One that loses its peak to that is silent
  in the frame.
- A partial's length is one hop for each of its peaks, so its gaps don't count. Its listed frequency is
  a mean that's weighted by power, so a chord's note may differ from the listed one if it glides.
- Energy counts the first and last samples like any others. Where an end cuts off a tone, the click is
  part of the sound but mostly in no partial, so a steady second of one tone is listed with 99.8%.
- Partials of equal energy are ranked by birth.

### Chords
- Chords come in the order that they were asked for, and each is headed by the time of its frame.
- What a chord captures is the share of its frame's power that lies in the partials its notes come
  from. Rounding a note to a quarter tone doesn't lower the share.
- A note is never moved by an octave to fit an instrument. A partial that nobody can reach is left out,
  and spare instruments rest.
- If two partials want one pitch, only the louder is played and counted. In a passage the loser isn't
  played even if the winner can't be.
- Notes go to the instruments that have them nearest the middle of their ranges. Instruments with the
  same range get theirs in no particular order.

### Passages
- A step is chosen and voiced as a chord is, except for a partial that was played in the step before.
  `--hold` helps that one in a contest for one pitch too, but changes no dynamic or share. While it's
  within 50 cents of its written pitch it wants no other, and after that it wants its nearest. A
  partial that's unplayed for one step is free.
- A note's level is the mean power of its partial's peaks in the frames whose times lie in the step,
  its end excluded. A frame in which the partial has no peak doesn't lower the mean.

### The score
- Each player has a named part, in the ensemble's order. Its clef is bass if the middle of the range is
  below C4, and otherwise treble.
- The time is 4/4, at the recording's tempo, which is marked on the top part. Rests fill the last bar.
- Within a bar, a run of rests is one symbol, and so is a note while it's held at one dynamic. A held
  note is tied over bar lines and changes of dynamic.
- A dynamic is marked on a part's first note, and wherever it differs from that part's last mark.
- The score spells notes as the table does, and every raised note shows its accidental, even if it's
  tied. A natural is shown after an accidental on the same line or space in that bar. MusicXML has only
  the octaves 0 to 9, so a note just outside them is spelled from C0 or B9.
