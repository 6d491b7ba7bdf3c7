# Notes

## Open questions about the spec
- **How do the samples arrive?** The spec doesn't say. The command reads an uncompressed WAV file.
  A header may give the data's size as 0xFFFFFFFF, for unknown. One with another stand-in, as some
  programs write to a pipe, is refused as cut short. Reading on would also let damaged files through.
- **Is a partial "sounding" during a gap that it later resumes from?** Here it isn't. It needs a peak
  in the frame nearest the chosen moment.
- **Is the gap measured in the sound or in the frames?** Here it's in the frames: each one in which a
  partial has no peak is one hop of silence. Frames reach into a pause from both sides, so a real
  pause can be bridged if it's shorter than the gap, a window and a hop together. With the defaults,
  one of 140 ms may be, though the gap is 50 ms. `--min-length` is counted in the same way, so a loud
  blip of 30 ms passes for 100 ms. Measuring in the sound would need an envelope for each partial.
- **Is a tone silent when only hiss is left at its pitch?** Here it isn't, if the hiss has peaks above
  the floor. They can carry a partial through a pause of any length. The alternative is to end a
  partial when it falls to the level of the noise around it, which would also cut a bell's fade short.
- **What's the chord within half a window of an end?** Here it's that of the nearest whole frame, under
  the time that was asked for. So the chord at 0s can have a note that only begins at 80 ms. The
  alternative is a frame that hangs over the end, which blurs the pitches of a trimmed strike.
- **What does a chord "capture"?** Here it's the share of that frame's power that lies in the partials
  its notes come from. Rounding a note to a quarter tone doesn't lower the share.
- **May a note be moved by an octave to fit an instrument?** Here it may not, since the result would
  be a tone that isn't in the sound. A partial that nobody can reach is left out.

## Rules that must always hold
1. A peak belongs to at most one partial.
2. A partial has at most one peak per frame.
3. A partial that's silent beyond the allowed gap never resumes.
4. Each note of a chord is the nearest quarter tone to a partial that's sounding at that moment.
5. No instrument is given more than one note, or a note outside its range. No partial is given to two.
6. Partials are ranked by energy, the strongest first.
7. A chord never claims more of the sound than there is.

## Other rules
- Samples may be integers of 8, 16, 24 or 32 bits, or floats of 32 or 64, in any number of channels.
  A file that's cut short is refused. `-` reads standard input.
- The channels' powers are averaged, so tones in opposite phase don't cancel. A constant offset
  doesn't count as sound, so the floor's "highest sample" is measured from its channel's mean.
- A recording that's shorter than one window is refused, and so is a moment past its end.
- Frames within half a window of an end repeat the nearest whole frame's pitches and levels. Energy
  counts the first and last samples like any others. Where an end cuts off a tone, the click is part
  of the sound but mostly in no partial, so a steady second of one tone is listed with 99.8%.
- Times are rounded down to whole samples, and the gap down to whole hops.
- A chord is headed by the time of its frame, which may be half a hop from the moment asked for.
  Chords come in the order that they were asked for.
- A partial goes on only to the peak just below or just above its last one, and never jumps over one.
- When partials compete for a peak, the one heard most recently wins, and then the nearest in pitch.
- A partial's length is the time that it sounds, without its gaps. Its listed frequency is a mean
  that's weighted by power, so a chord's note may differ from the listed one if it glides.
- Partials of equal energy are ranked by birth.
- No pitch is doubled. If two partials round to one quarter tone, only the louder is played and
  counted. Spare instruments rest.
- Notes go to the instruments that have them nearest the middle of their ranges. Instruments with the
  same range get theirs in no particular order.
- `--at` may be repeated. Any other option that's given twice, even `--ensemble`, takes its last value.
- Bad input or options exit with 2, and print no results. Output that can't be written exits with 1.
