// Reduces the partials that sound in one frame to a chord for an ensemble.
import graph
import ./analysis { Analysis }
import ./instruments { Instrument }
import ./pitch { Pitch }
import ./tracking { Point }

// `partial` is a position in the analysis's partials, and `point` is its peak in the chord's frame.
pub data Note { pitch: Pitch, partial: Size, point: Point }

// `parts` has an item for each instrument, in the ensemble's order, which is none if it rests.
// `captured` is the share of the frame's power that's in the notes' partials.
pub data Chord { parts: List<Note?>, captured: F64 }

// Returns a note for each partial that has a peak in this frame, the loudest first.
fn sounding_notes(sound: Analysis, frame: Size) -> List<Note> {
  var notes = List<Note>()
  for at, partial in sound.partials {
    next = partial.points.partition_point(point => point.frame < frame)
    if partial.points.get(next) is some(point) and point.frame == frame {
      notes.push(Note { pitch: pitch.nearest(sound.peak_at(point).hz), partial: at, point })
    }
  }

  notes.sort_by(note => -sound.peak_at(note.point).power)
  notes
}

// This is more than a whole chord's strain. A range is within 250 quarter tones, so a chord has at
// most that many notes, each of which costs under 250 * 250.
const out_of_range: u32 = 1 << 30

// Grows toward the ends of the range. Squaring it keeps the parts from crossing without need.
fn strain(instrument: Instrument, note: Pitch) -> u32 {
  if not instrument.can_play(note) { return out_of_range }
  u32((2 * note - instrument.lowest - instrument.highest).pow(2))
}

// Gives each note an instrument of its own, with the least strain, or returns none if it can't.
fn voice(notes: [Note], ensemble: [Instrument]) -> List<Note?>? {
  require notes.size <= ensemble.size

  costs = ensemble.flat_map(instrument => notes.map(note => strain(instrument, note.pitch)))
  var parts = List<Note?>()
  for at, choice in graph.min_cost_assignment(ensemble.size, notes.size, costs) {
    part = choice.map(column => notes[Int(column)])
    if part is some(note) and not ensemble[at].can_play(note.pitch) { return none }
    parts.push(part)
  }

  parts
}

// Takes each note in turn if it can be played along with those before it, moving them to other
// instruments if need be. The playable sets of notes form a matroid, so if the loudest come first,
// no other chord has more power. No pitch is doubled.
fn orchestrate(candidates: [Note], ensemble: [Instrument]) -> List<Note?> {
  var parts: List<Note?> = List.filled(ensemble.size, none)
  var chosen = List<Note>(), tried = Set<Pitch>()
  for note in candidates {
    if chosen.size == ensemble.size { break }
    if tried.has(note.pitch) { continue }
    tried.add(note.pitch)
    if voice(chosen + [note], ensemble) is some(voiced) {
      chosen.push(note)
      parts = voiced
    }
  }

  parts
}

pub fn chord_at(sound: Analysis, frame: Size, ensemble: [Instrument]) -> Chord {
  require frame < sound.frames.size

  parts = orchestrate(sounding_notes(sound, frame), ensemble)
  var captured = 0.0
  for part in parts {
    if part is some(note) {
      captured += sound.peak_at(note.point).power / sound.frames[frame].power
    }
  }

  Chord { parts, captured }
}
