// Chooses each step's chord so that a ringing partial stays with its player and keeps its pitch.
import ./analysis { Analysis }
import ./chords { Chord, Note, doubles_no_partial, doubles_no_pitch, has_peak_in, is_playable }
import ./instruments { Instrument }
import ./pitch

// How many decibels louder a partial counts as if it was played in the step before.
pub type Hold = F64 where it >= 0.0, "can't be negative"

// Says that the note comes from a peak in this frame, and is that peak's nearest pitch or another
// within 50 cents of it.
pub spec fn is_in_tune(sound: Analysis, frame: Int, note: Note) -> Bool {
  has_peak_in(sound, frame, note) and {
    hz = sound.frames[frame].peaks[note.point.peak].hz
    note.pitch == pitch.nearest(hz) or pitch.is_within_50_cents(hz, note.pitch)
  }
}

// Says that no partial passes from one player to another.
pub spec fn keeps_players(before: [Note?], after: [Note?]) -> Bool {
  every i, one in before {
    every j, other in after {
      if one is some(a) and other is some(b) and a.partial == b.partial { i == j }
    }
  }
}

// If the note's partial was played in the step before, this binds it to that player, and keeps its
// written pitch while that's near enough. At that pitch it's the same note, a step older.
fn carry_over(sound: Analysis, note: Note, before: [Note?]) -> Note {
  for player, part in before {
    if part is some(written) and written.partial == note.partial {
      is_near = pitch.is_within_50_cents(sound.peak_at(note.point).hz, written.pitch)
      wanted = if is_near { written.pitch } else { note.pitch }
      age = if wanted == written.pitch { written.age + 1 } else { 1 }
      return Note { ..note, pitch: wanted, bound_to: player, age }
    }
  }

  note
}

// `before` is what each player had in the step before, and is empty for the first step.
// `sounding` is the partials that have a peak in the frame.
pub fn chord_after(
  sound: Analysis,
  before: [Note?],
  frame: Size,
  sounding: [Size],
  ensemble: [Instrument],
  hold: Hold,
  min_steps: Int,
) -> Chord {
  claim result.frame == frame and is_playable(result.parts, ensemble)
  claim doubles_no_partial(result.parts) and doubles_no_pitch(result.parts)
  claim if doubles_no_partial(before) { keeps_players(before, result.parts) }
  claim every part in result.parts {
    if part is some(note) { is_in_tune(sound, frame, note) }
  }

  // A partial that goes on keeps its written pitch for as long as it's within 50 cents of it.
  claim if doubles_no_partial(before) {
    every part in result.parts {
      every earlier in before {
        if part is some(note) and earlier is some(written) and written.partial == note.partial {
          hz = sound.frames[frame].peaks[note.point.peak].hz
          note.pitch
            == if pitch.is_within_50_cents(hz, written.pitch) {
              written.pitch
            } else {
              pitch.nearest(hz)
            }
        }
      }
    }
  }

  gain = 10.0.pow(hold / 10.0)
  var candidates = sounding.map(partial => {
    note = chords.note_in(sound, partial, frame) else panic("these partials are sounding")
    carry_over(sound, note, before)
  })

  // A note that's too young to end comes first, so it gets both its player and its pitch.
  // The power alone still orders the bound notes if a huge gain overflows.
  candidates.sort_by(note => {
    power = sound.peak_at(note.point).power
    must_go_on = 1 < note.age <= min_steps
    (not must_go_on, if note.bound_to is none { -power } else { -power * gain }, -power)
  })

  Chord { frame, parts: chords.orchestrate(candidates, ensemble) }
}
