# Notes

## Open questions about the spec
None.

## Rules that must always hold
1. A peak belongs to at most one partial.
2. A partial has at most one peak per frame.
3. A partial that's silent beyond the allowed gap never resumes.
4. Each note of a chord is the nearest quarter tone to a partial that's sounding at that moment. Each
   note of a passage is within 50 cents of a partial that's sounding in its step's frame.
5. In a chord or a step, no instrument is given more than one note, or a note outside its range. No
   partial and no pitch is given to two.
6. Partials are ranked by energy, the strongest first.
7. A chord or a step never claims more of the sound than there is.
8. A partial never passes from one player to another between one step and the next.
9. A passage's score and its table have the same notes, holds, rests and dynamics.
10. A louder partial never ends a note before it has lasted `--min-steps` steps.
11. `--min-steps 1`, the default, has no effect on any result.
12. A steady tone stays one partial when a beat or another tone's entry disturbs it for a moment,
    within the limit that README.md gives.
13. A note ends before `--min-steps` if its own partial stops, or glides more than 50 cents away. Its
    player is free in that step.

## Other rules
- The samples arrive as an uncompressed WAV file. Its header may give the data's size as 0xFFFFFFFF,
  for unknown. One with another stand-in, as some programs write to a pipe, is refused as cut short.
  So is any data size of 0, even if the format is wrong too, and an unknown size with no data after it.
- A partial is sounding only if it has a peak in the frame, so not during a gap that it resumes from.
- The gap and `--min-length` are counted in frames, each of which is one hop of silence or of sound.
  Frames reach into a pause from both sides, so with the defaults a pause of 140 ms may be bridged,
  and a loud blip of 30 ms passes for 100 ms.
- A tone isn't silent while hiss at its pitch has peaks above the floor, however long that lasts. The
  hiss's own partials are scored like any others.
- Within half a window of an end, a chord is that of the nearest whole frame, under the time that was
  asked for. So the chord at 0s can have a note that only begins at 80 ms.
- What a chord captures is the share of its frame's power that lies in the partials its notes come
  from. Rounding a note to a quarter tone doesn't lower the share.
- A note is never moved by an octave to fit an instrument. A partial that nobody can reach is left out.
- Samples may be integers of 8, 16, 24 or 32 bits, or floats of 32 or 64, in any number of channels.
  A file that's cut short is refused. `-` reads standard input.
- The channels' powers are averaged, so tones in opposite phase don't cancel. A constant offset
  doesn't count as sound, so the floor's "highest sample" is measured from its channel's mean.
- A recording that's shorter than one window is refused, and so is a moment past its end.
- Frames within half a window of an end repeat the nearest whole frame's pitches and levels. Energy
  counts the first and last samples like any others. Where an end cuts off a tone, the click is part
  of the sound but mostly in no partial, so a steady second of one tone is listed with 99.8%.
- Times are rounded down to whole samples, and the gap down to whole hops.
- A chord is headed by the time of its frame, which may be half a hop from the moment asked for.
  Chords come in the order that they were asked for.
- A partial goes on only to the peak just below or just above its last one, and returns only to the
  peak just below or just above its home.
- When partials compete for a peak, the one heard most recently wins, and then the nearest in pitch.
  Those that got none then return home, in the same order. One that loses its peak to that is silent
  in the frame.
- A home is counted back in the partial's own peaks, with the window rounded up to whole hops.
- A partial's length is the time that it sounds, without its gaps. Its listed frequency is a mean
  that's weighted by power, so a chord's note may differ from the listed one if it glides.
- Partials of equal energy are ranked by birth.
- No pitch is doubled. If two partials round to one quarter tone, only the louder is played and
  counted. Spare instruments rest.
- Notes go to the instruments that have them nearest the middle of their ranges. Instruments with the
  same range get theirs in no particular order.
- `--at` may be repeated. Any other option that's given twice, even `--ensemble`, takes its last value.
- Bad input or options exit with 2, and print no results. Output that can't be written exits with 1.

### Passages
- A passage is the whole steps from `--from` that end by `--to`. Each is heard in the frame that
  `chords` uses for its middle.
- A `--to` past the end, a `--step` under two hops and a negative `--hold` are refused by name. A
  passage with no whole step is refused too. `--to` is past the end just when `--at` would be.
- The edges of steps aren't rounded to samples, so they don't drift from the tempo.
- A step is chosen and voiced as a chord is, except for a partial that was played in the step before.
  Only the same player may play it. It counts as `--hold` dB louder, in the choice of the chord and in
  a contest for one pitch, but not in a dynamic or a share. While it's within 50 cents of its written
  pitch it wants only that pitch, and is held if it's played. Otherwise it wants its nearest.
- Every other note is new, even if it repeats a pitch. A partial that's unplayed for one step is free.
- Of two partials that want one pitch, the loser isn't played, even if the winner can't be.
- Each new note has its own count of steps, which includes its first. Until it has lasted
  `--min-steps`, it keeps its player and wins its pitch, whatever `--hold` is, and the other notes are
  chosen and voiced around it.
- A note is shorter than that only if the passage ends, or its partial has no peak within 50 cents of
  it in a step's frame. A partial that has glided away competes for its new pitch with only `--hold` to
  help it, and starts a new count if it's played.
- Like any count, a `--min-steps` of 2^63 or more is refused as out of range.
- A note's level is the mean power of its partial's peaks in the frames whose times lie in the step,
  its end excluded. A frame in which the partial has no peak doesn't lower the mean.
- Less than 6 dB below the highest level that's played is ff. Each further 6 dB gives f, mf, mp, p and
  pp, and anything lower is ppp.
- The score has a named part for each player, in order and at sounding pitch. Its clef is bass if the
  middle of the range is below C4, and otherwise treble.
- A step is a quarter note in 4/4, at the recording's tempo, which is marked on the top part. Rests
  fill the last bar.
- Within a bar, a run of rests is one symbol, and so is a note while it's held at one dynamic. A held
  note is tied over bar lines and changes of dynamic.
- A dynamic is marked on a part's first note, and wherever it differs from that part's last mark.
- The score spells notes as the table does, and every raised note shows its accidental, even if it's
  tied. A natural is shown after an accidental on the same line or space in that bar. MusicXML has only
  the octaves 0 to 9, so a note just outside them is spelled from C0 or B9.
