// Chooses each step's chord so that a ringing partial stays with its player and keeps its pitch.
import ./analysis { Analysis }
import ./chords { Chord, doubles_no_partial, doubles_no_pitch, is_playable }
import ./instruments { Instrument }
import ./pitch
import ./sounding { IndexedAnalysis, Note, has_peak_in }

// How many decibels louder a partial counts as if it was played in the step before.
pub type Hold = F64 where it >= 0.0, "can't be negative"

// Says that the note comes from a peak in this frame, and is that peak's nearest pitch or another
// within 50 cents of it.
pub spec fn is_in_tune(analysis: Analysis, frame: Int, note: Note) -> Bool {
  has_peak_in(analysis, frame, note) and {
    hz = analysis.frames[frame].peaks[note.point.peak].hz
    note.pitch == pitch.nearest(hz) or pitch.is_within_50_cents(hz, note.pitch)
  }
}

// Says that no partial passes from one player to another.
pub spec fn keeps_players(before: [Note?], after: [Note?]) -> Bool {
  every i, one in before {
    every j, other in after {
      if one is some(a) and other is some(b) and a.partial_id == b.partial_id { i == j }
    }
  }
}

// Says that the note's partial has a peak in this frame, within 50 cents of the written pitch.
pub spec fn still_rings(analysis: Analysis, frame: Int, note: Note) -> Bool {
  opaque
  note.partial_id < analysis.partials.size
    and any point in analysis.partials[note.partial_id].points {
      point.frame == frame
        and pitch.is_within_50_cents(analysis.frames[frame].peaks[point.peak].hz, note.pitch)
    }
}

// Says that the player has this note's partial, at its pitch.
pub spec fn plays(parts: [Note?], player: Int, note: Note) -> Bool {
  0 <= player < parts.size
    and parts[player] is some(own)
    and own.partial_id == note.partial_id
    and own.pitch == note.pitch
}

// Says that a held note is a step older, and that any other is in its first step.
pub spec fn counts_ages(before: [Note?], after: [Note?]) -> Bool {
  every player, part in after {
    if part is some(note) {
      if plays(before, player, note) { before[player]?.age == note.age - 1 } else { note.age == 1 }
    }
  }
}

// Says that every note that has lasted less than `min_steps` is held, if its partial still rings.
pub spec fn holds_young(analysis: Analysis, before: [Note?], after: Chord, min_steps: Int) -> Bool {
  every player, part in before {
    if part is some(note) and note.age < min_steps and still_rings(analysis, after.frame, note) {
      plays(after.parts, player, note)
    }
  }
}

// If the note's partial was played in the step before, this binds it to that player, and keeps its
// written pitch while that's near enough. At that pitch it's the same note, a step older.
fn carry_over(analysis: Analysis, note: Note, before: [Note?]) -> Note {
  for player, part in before {
    if part is some(written) and written.partial_id == note.partial_id {
      is_near = pitch.is_within_50_cents(analysis.peak_at(note.point).hz, written.pitch)
      wanted = if is_near { written.pitch } else { note.pitch }
      age = if wanted == written.pitch { written.age + 1 } else { 1 }
      return Note { ..note, pitch: wanted, bound_to: player, age }
    }
  }

  note
}

// Returns whether the chord ends a note that's too young to end, though its partial still rings.
fn cuts_short(analysis: Analysis, before: [Note?], chord: Chord, min_steps: Int) -> Bool {
  claim result != holds_young(analysis, before, chord, min_steps)

  for player, part in before {
    written = part else continue
    if written.age >= min_steps { continue }
    now = sounding.note_in(analysis, written.partial_id, chord.frame) else continue
    if not pitch.is_within_50_cents(analysis.peak_at(now.point).hz, written.pitch) { continue }
    next = chord.parts[player] else return true
    if next.partial_id != written.partial_id or next.pitch != written.pitch { return true }
  }

  false
}

// `before` is what each player had in the step before, and is empty for the first step.
pub fn chord_after(
  indexed: IndexedAnalysis,
  before: [Note?],
  frame: Size,
  ensemble: [Instrument],
  hold: Hold,
  min_steps: Int,
) -> Chord {
  spec analysis = indexed.analysis

  claim result.frame == frame and is_playable(result.parts, ensemble)
  claim doubles_no_partial(result.parts) and doubles_no_pitch(result.parts)
  claim if doubles_no_partial(before) { keeps_players(before, result.parts) }
  claim every part in result.parts {
    if part is some(note) { is_in_tune(analysis, frame, note) }
  }

  // A partial that goes on keeps its written pitch for as long as it's within 50 cents of it.
  claim if doubles_no_partial(before) {
    every part in result.parts {
      every earlier in before {
        if part is some(note)
            and earlier is some(written)
            and written.partial_id == note.partial_id {
          hz = analysis.frames[frame].peaks[note.point.peak].hz
          note.pitch
            == if pitch.is_within_50_cents(hz, written.pitch) {
              written.pitch
            } else {
              pitch.nearest(hz)
            }
        }
      }
    }
  }

  claim if doubles_no_partial(before) { counts_ages(before, result.parts) }
  claim holds_young(analysis, before, result, min_steps)

  gain = 10.0.pow(hold / 10.0)
  var candidates =
    indexed.sounding_notes(frame).map(note => carry_over(indexed.analysis, note, before))

  // A note that's too young to end comes first, so it gets both its player and its pitch.
  // The power alone still orders the bound notes if a huge gain overflows.
  candidates.sort_by(note => {
    power = indexed.analysis.peak_at(note.point).power
    must_go_on = 1 < note.age <= min_steps
    (not must_go_on, if note.bound_to is none { -power } else { -power * gain }, -power)
  })

  chord = Chord { frame, parts: chords.orchestrate(candidates, ensemble) }

  // The assignment library claims nothing about its choices, so the last claim rests on this check.
  if cuts_short(indexed.analysis, before, chord, min_steps) {
    panic("young notes can all be held at once")
  }

  chord
}
