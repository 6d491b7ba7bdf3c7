// Chooses each step's chord so that a ringing partial stays with its player and keeps its pitch.
import ./analysis { Analysis }
import ./chords { Chord, doubles_no_partial, doubles_no_pitch, is_playable }
import ./instruments { Instrument }
import ./pitch
import ./sounding { IndexedAnalysis, Note, has_peak_in, is_sounding }

// How many decibels louder a partial counts as if it was played in the step before.
pub type Hold = F64 where it >= 0.0, "can't be negative"

// How firmly a note stays with its player.
pub data Holding {
  hold: Hold,
  min_steps: Int,  // a note is young until it has lasted this many steps
}

// How many steps a note has lasted, including the present one.
pub type Age = Int where it >= 1

// A step's chord, with the age of each player's note. A rest is never held, so its age is 1.
pub data AgedChord { chord: Chord, ages: List<Age> } where ages.size == chord.parts.size

// Returns what comes before a passage's first step.
pub fn AgedChord.empty() -> AgedChord {
  AgedChord { chord: Chord { frame: 0, parts: [] }, ages: [] }
}

// Returns whether the player's note goes on from the step before.
pub fn AgedChord.is_held(self, player: Size) -> Bool { @ages[player] > 1 }

// Says that the note comes from a peak in this frame, and is that peak's nearest pitch or another
// within 50 cents of it.
pub spec fn is_in_tune(analysis: Analysis, frame: Int, note: Note) -> Bool {
  has_peak_in(analysis, frame, note) and {
    hz = analysis.frames[frame].peaks[note.point.peak].hz
    note.pitch == pitch.nearest(hz) or pitch.is_within_50_cents(hz, note.pitch)
  }
}

// Says that no partial passes from one player to another.
pub spec fn keeps_players(before: [Note?], after: [Note?]) -> Bool {
  every i, one in before {
    every j, other in after {
      if one is some(a) and other is some(b) and a.partial_id == b.partial_id { i == j }
    }
  }
}

// Says that the note's partial has a peak in this frame, within 50 cents of the written pitch.
pub spec fn still_rings(analysis: Analysis, frame: Int, note: Note) -> Bool {
  opaque
  note.partial_id < analysis.partials.size
    and any point in analysis.partials[note.partial_id].points {
      point.frame == frame
        and pitch.is_within_50_cents(analysis.frames[frame].peaks[point.peak].hz, note.pitch)
    }
}

// Says that the player has this note's partial, at its pitch.
pub spec fn plays(parts: [Note?], player: Int, note: Note) -> Bool {
  0 <= player < parts.size
    and parts[player] is some(own)
    and own.partial_id == note.partial_id
    and own.pitch == note.pitch
}

// Says that a held note is a step older, and that any other is in its first step.
pub spec fn counts_ages(before: AgedChord, after: AgedChord) -> Bool {
  every player, part in after.chord.parts {
    if part is some(note) {
      after.ages[player]
        == if plays(before.chord.parts, player, note) { before.ages[player] + 1 } else { 1 }
    }
  }
}

// Says that every note that has lasted less than `min_steps` is held, if its partial still rings.
pub spec fn holds_young(
  analysis: Analysis,
  before: AgedChord,
  after: Chord,
  min_steps: Int,
) -> Bool {
  every player, part in before.chord.parts {
    if part is some(note) and before.ages[player] < min_steps {
      if still_rings(analysis, after.frame, note) { plays(after.parts, player, note) }
    }
  }
}

// Says that the note comes from a peak in this frame. If its partial was played in the step before,
// it's bound to that player, and keeps its written pitch within 50 cents.
spec fn is_carried_over(analysis: Analysis, frame: Int, before: [Note?], note: Note) -> Bool {
  has_peak_in(analysis, frame, note) and {
    hz = analysis.frames[frame].peaks[note.point.peak].hz
    if note.bound_to is some(player) {
      player < before.size
        and before[player] is some(written)
        and written.partial_id == note.partial_id
        and (every part in before[..player] { part?.partial_id != note.partial_id })
        and note.pitch
          == if pitch.is_within_50_cents(hz, written.pitch) {
            written.pitch
          } else {
            pitch.nearest(hz)
          }
    } else {
      note.pitch == pitch.nearest(hz)
        and every part in before { part?.partial_id != note.partial_id }
    }
  }
}

// If the note's partial was played in the step before, this binds it to that player, and keeps its
// written pitch while that's near enough.
fn carry_over(analysis: Analysis, note: Note, before: [Note?]) -> Note {
  claim if is_sounding(analysis, note.point.frame, note) and note.bound_to is none {
    is_carried_over(analysis, note.point.frame, before, result) and result.point == note.point
  }

  for player, part in before {
    if part is some(written) and written.partial_id == note.partial_id {
      is_near = pitch.is_within_50_cents(analysis.peak_at(note.point).hz, written.pitch)
      return Note {
        ..note,
        pitch: if is_near { written.pitch } else { note.pitch },
        bound_to: player,
      }
    }
  }

  note
}

// A note that's carried over at its written pitch is the same note, held. Returns how long that had
// lasted by the step before, or none if the note is new.
fn age_so_far(note: Note, before: AgedChord) -> Age? {
  player = try note.bound_to
  if before.chord.parts[player]?.pitch == note.pitch { before.ages[player] } else { none }
}

// Returns the notes that a step could play, in the order that they should be tried.
fn candidates_after(
  indexed: IndexedAnalysis,
  before: AgedChord,
  frame: Size,
  holding: Holding,
) -> List<Note> {
  claim every note in result {
    is_carried_over(indexed.analysis, frame, before.chord.parts, note)
  }

  var candidates = List<Note>()
  for note in indexed.sounding_notes(frame) {
    invariant every done in candidates {
      is_carried_over(indexed.analysis, frame, before.chord.parts, done)
    }

    candidates.push(carry_over(indexed.analysis, note, before.chord.parts))
  }

  // A young note that still rings comes first, so it gets both its player and its pitch.
  // The power alone still orders the bound notes if a huge gain overflows.
  gain = 10.0.pow(holding.hold / 10.0)
  candidates.sort_by(note => {
    is_young = age_so_far(note, before) is some(age) and age < holding.min_steps
    power = indexed.analysis.peak_at(note.point).power
    (not is_young, if note.bound_to is none { -power } else { -power * gain }, -power)
  })

  candidates
}

// Returns the age of each player's note, for parts that were drawn from `candidates_after`.
fn ages_after(before: AgedChord, parts: [Note?]) -> List<Age> {
  claim result.size == parts.size
  claim every player, part in parts {
    if part is some(note) {
      result[player]
        == if note.bound_to is some(own) and before.chord.parts[own]?.pitch == note.pitch {
          before.ages[own] + 1
        } else {
          1
        }
    }
  }

  var ages = List<Age>()
  for part in parts {
    ages.push(
      if part is some(note) and age_so_far(note, before) is some(age) { age + 1 } else { 1 }
    )
  }

  ages
}

// Returns whether the chord ends a note that's too young to end, though its partial still rings.
// It checks `chord_after`, so it uses neither the index nor any of the functions above.
fn cuts_short(analysis: Analysis, before: AgedChord, chord: Chord, min_steps: Int) -> Bool {
  claim result != holds_young(analysis, before, chord, min_steps)

  for player, part in before.chord.parts {
    // The claim can be proved without this, but only by a long search.
    invariant every seen in 0..player {
      if before.chord.parts[seen] is some(note) and before.ages[seen] < min_steps {
        if still_rings(analysis, chord.frame, note) { plays(chord.parts, seen, note) }
      }
    }

    written = part else continue
    if before.ages[player] >= min_steps { continue }
    now = sounding.note_in(analysis, written.partial_id, chord.frame) else continue
    if not pitch.is_within_50_cents(analysis.peak_at(now.point).hz, written.pitch) { continue }
    next = chord.parts[player] else return true
    if next.partial_id != written.partial_id or next.pitch != written.pitch { return true }
  }

  false
}

// Returns the chord for the step that follows `before`, and is heard in this frame.
pub fn chord_after(
  indexed: IndexedAnalysis,
  before: AgedChord,
  frame: Size,
  ensemble: [Instrument],
  holding: Holding,
) -> AgedChord {
  spec analysis = indexed.analysis
  spec had = before.chord.parts

  claim result.chord.frame == frame and is_playable(result.chord.parts, ensemble)
  claim doubles_no_partial(result.chord.parts) and doubles_no_pitch(result.chord.parts)
  claim if doubles_no_partial(had) { keeps_players(had, result.chord.parts) }
  claim every part in result.chord.parts {
    if part is some(note) { is_in_tune(analysis, frame, note) }
  }

  // A partial that goes on keeps its written pitch for as long as it's within 50 cents of it.
  claim if doubles_no_partial(had) {
    every part in result.chord.parts {
      every earlier in had {
        if part is some(note)
            and earlier is some(written)
            and written.partial_id == note.partial_id {
          hz = analysis.frames[frame].peaks[note.point.peak].hz
          note.pitch
            == if pitch.is_within_50_cents(hz, written.pitch) {
              written.pitch
            } else {
              pitch.nearest(hz)
            }
        }
      }
    }
  }

  claim if doubles_no_partial(had) { counts_ages(before, result) }
  claim holds_young(analysis, before, result.chord, holding.min_steps)

  candidates = candidates_after(indexed, before, frame, holding)
  chord = Chord { frame, parts: chords.orchestrate(candidates, ensemble) }

  // The assignment library claims nothing about its choices, so the last claim rests on this check.
  if cuts_short(indexed.analysis, before, chord, holding.min_steps) {
    panic("young notes can all be held at once")
  }

  AgedChord { chord, ages: ages_after(before, chord.parts) }
}
