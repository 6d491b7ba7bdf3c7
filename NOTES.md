# Notes

## Open questions about the spec
- **How do the samples arrive?** The spec doesn't say. The command reads an uncompressed WAV file.
- **Is a partial "sounding" during a gap that it later resumes from?** Here it isn't. It needs a peak
  in the frame nearest the chosen moment.
- **What does a chord "capture"?** Here it's the share of that frame's power that lies in the partials
  its notes come from. Rounding a note to a quarter tone doesn't lower the share.
- **May a note be moved by an octave to fit an instrument?** Here it may not, since the result would
  be a tone that isn't in the sound. A partial that nobody can reach is left out.

## Rules that must always hold
1. A peak belongs to at most one partial.
2. A partial has at most one peak per frame.
3. A partial that's silent beyond the allowed gap never resumes.
4. Each note of a chord is the nearest quarter tone to a partial that's sounding at that moment.
5. No instrument is given more than one note, or a note outside its range.
6. Partials are ranked by energy, the strongest first.
7. A chord never claims more of the sound than there is.
