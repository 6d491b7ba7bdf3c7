// Reduces the partials that sound in one frame to a chord for an ensemble.
import graph
import math
import ./analysis { Analysis }
import ./instruments { Instrument }
import ./partial { Point }
import ./pitch { Pitch }
import ./settings { Length }
import ./sounding { IndexedAnalysis, Note, is_sounding }

// `parts` has an item for each instrument, in the ensemble's order, which is none if it rests.
pub data Chord { frame: Size, parts: List<Note?> }

// Says that each instrument has either a rest or one note, which is within its range.
pub spec fn is_playable(parts: [Note?], ensemble: [Instrument]) -> Bool {
  parts.size == ensemble.size and every at, part in parts {
    if part is some(note) { ensemble[at].lowest <= note.pitch <= ensemble[at].highest }
  }
}

// Says that a note that's bound to one player isn't given to another.
pub spec fn keeps_bonds(parts: [Note?]) -> Bool {
  every at, part in parts {
    if part is some(note) and note.bound_to is some(player) { player == at }
  }
}

pub spec fn doubles_no_partial(parts: [Note?]) -> Bool {
  every i, one in parts {
    every j, other in parts {
      if i != j and one is some(a) and other is some(b) { a.partial_id != b.partial_id }
    }
  }
}

pub spec fn doubles_no_pitch(parts: [Note?]) -> Bool {
  every i, one in parts {
    every j, other in parts {
      if i != j and one is some(a) and other is some(b) { a.pitch != b.pitch }
    }
  }
}

spec fn has_distinct_pitches(notes: [Note]) -> Bool {
  every i, a in notes {
    every j, b in notes {
      if i != j { a.pitch != b.pitch }
    }
  }
}

spec fn is_as_loud(analysis: Analysis, note: Note, power: F64) -> Bool {
  Point { frame, peak } = note.point
  frame < analysis.frames.size
    and peak < analysis.frames[frame].peaks.size
    and analysis.frames[frame].peaks[peak].power >= power
}

// Says that this pitch is played from a peak with at least this power, or else that everyone who
// could reach it is playing something that loud.
pub spec fn makes_room_for(
  analysis: Analysis,
  parts: [Note?],
  ensemble: [Instrument],
  wanted: Pitch,
  power: F64,
) -> Bool {
  is_played = any part in parts {
    part is some(note) and note.pitch == wanted and is_as_loud(analysis, note, power)
  }

  is_played or every at, instrument in ensemble {
    if instrument.lowest <= wanted <= instrument.highest {
      at < parts.size and parts[at] is some(note) and is_as_loud(analysis, note, power)
    }
  }
}

spec fn is_drawn_from(parts: [Note?], notes: [Note]) -> Bool {
  every part in parts {
    if part is some(note) { notes.has(note) }
  }
}

// This is more than a whole chord's strain. A range is within 250 quarter tones, so a chord has at
// most that many notes, each of which costs under 250 * 250.
const forbidden: u32 = 1 << 30

fn can_go_to(note: Note, player: Size, ensemble: [Instrument]) -> Bool {
  ensemble[player].can_play(note.pitch) and (note.bound_to is none or note.bound_to == player)
}

// Grows toward the ends of the range. Squaring it keeps the parts from crossing without need.
fn strain(note: Note, player: Size, ensemble: [Instrument]) -> u32 {
  if not can_go_to(note, player, ensemble) { return forbidden }
  u32((2 * note.pitch - ensemble[player].lowest - ensemble[player].highest).pow(2))
}

// Gives each note an instrument of its own, with the least strain, or returns none if it can't.
fn voice(notes: [Note], ensemble: [Instrument]) -> List<Note?>? {
  require notes.size <= ensemble.size
  claim if result is some(voiced) {
    is_playable(voiced, ensemble) and keeps_bonds(voiced) and is_drawn_from(voiced, notes)
  }

  claim if has_distinct_pitches(notes) and result is some(voiced) { doubles_no_pitch(voiced) }

  var costs = List<u32>()
  for player in 0..ensemble.size {
    for note in notes { costs.push(strain(note, player, ensemble)) }
  }

  var parts = List<Note?>()
  for at, choice in graph.min_cost_assignment(ensemble.size, notes.size, costs) {
    part = choice.map(column => notes[Int(column)])
    if part is some(note) and not can_go_to(note, at, ensemble) { return none }
    if part is not none and parts.has(part) { panic("an assignment uses each note only once") }
    parts.push(part)
  }

  parts
}

// Takes each note in turn if it can be played along with those before it, moving them to other
// instruments if need be. The playable sets of notes form a matroid, so if the loudest come first,
// no other chord has more power. Only the first note on each pitch is tried, so none is doubled.
pub fn orchestrate(candidates: [Note], ensemble: [Instrument]) -> List<Note?> {
  claim is_playable(result, ensemble) and keeps_bonds(result) and is_drawn_from(result, candidates)
  claim doubles_no_pitch(result)

  var parts: List<Note?> = List.filled(ensemble.size, none)
  var chosen = List<Note>(), tried = Set<Pitch>()
  for note in candidates {
    invariant has_distinct_pitches(chosen)

    // This is why a pitch that hasn't been tried can't double one that's chosen.
    invariant every earlier in chosen { tried.has(earlier.pitch) }

    if chosen.size == ensemble.size { break }
    if tried.has(note.pitch) { continue }
    tried.add(note.pitch)
    chosen.push(note)
    if voice(chosen, ensemble) is some(voiced) { parts = voiced } else { _ = chosen.pop() }
  }

  parts
}

// Returns whether someone who could play this note rests or has a quieter one, though the note's
// pitch isn't played from a partial that's as loud.
fn passes_over(analysis: Analysis, parts: [Note?], ensemble: [Instrument], wanted: Note) -> Bool {
  require parts.size == ensemble.size
  claim result
    != makes_room_for(analysis, parts, ensemble, wanted.pitch, analysis.peak_at(wanted.point).power)

  power = analysis.peak_at(wanted.point).power
  var has_room = false
  for at, part in parts {
    // The claim can be proved without this, but only by a long search.
    invariant has_room == any seen in 0..at {
      ensemble[seen].can_play(wanted.pitch)
        and not (parts[seen] is some(note) and is_as_loud(analysis, note, power))
    }

    if part is some(note) and analysis.peak_at(note.point).power >= power {
      if note.pitch == wanted.pitch { return false }
    } else if ensemble[at].can_play(wanted.pitch) {
      has_room = true
    }
  }

  has_room
}

// Returns none if the recording has ended by then.
pub fn chord_at(indexed: IndexedAnalysis, moment: Length, ensemble: [Instrument]) -> Chord? {
  spec analysis = indexed.analysis

  claim (result is none) == analysis.times.has_ended_by(moment)
  claim if result is some(chord) { analysis.times.is_nearest_frame(chord.frame, moment) }
  claim if result is some(chord) { is_playable(chord.parts, ensemble) }
  claim if result is some(chord) {
    doubles_no_partial(chord.parts) and doubles_no_pitch(chord.parts)
  }

  claim if result is some(chord) {
    every part in chord.parts {
      if part is some(note) { is_sounding(analysis, chord.frame, note) }
    }
  }

  // No instrument rests, or plays a quieter partial, while one that it could reach goes unheard.
  claim if result is some(chord) {
    every partial in analysis.partials {
      every point in partial.points {
        if point.frame == chord.frame {
          peak = analysis.frames[point.frame].peaks[point.peak]
          makes_room_for(analysis, chord.parts, ensemble, pitch.nearest(peak.hz), peak.power)
        }
      }
    }
  }

  frame = try indexed.analysis.times.frame_at(moment)
  var candidates = indexed.sounding_notes(frame)
  candidates.sort_by(note => -indexed.analysis.peak_at(note.point).power)
  parts = orchestrate(candidates, ensemble)

  // The assignment library claims nothing about its choices, so the last claim rests on this check.
  if candidates.any(note => passes_over(indexed.analysis, parts, ensemble, note)) {
    panic("the chord with the most power passes over no partial")
  }

  Chord { frame, parts }
}

pub fn Chord.notes(self) -> List<Note> { @parts.filter_map(part => part) }

pub fn Chord.share_of(self, analysis: Analysis) -> F64 {
  math.sum_of(@notes(), note => note.share_of(analysis))
}
