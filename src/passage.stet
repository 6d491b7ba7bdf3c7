// Scores a run of steps, with held notes and dynamics.
import ./analysis { Analysis }
import ./chords { Chord, doubles_no_partial, doubles_no_pitch, is_playable }
import ./dynamics { Dynamic }
import ./holding { Hold, counts_ages, holds_young, is_in_tune, keeps_players, plays, still_rings }
import ./instruments { Instrument }
import ./pitch { Pitch }
import ./sounding { IndexedAnalysis, Note }
import ./steps { Step }

// A note as it's written. It's held if it goes on from the step before, and otherwise it's new.
pub data Written { pitch: Pitch, dynamic: Dynamic, is_held: Bool }

// `cells` has an item for each player, in the ensemble's order, which is none for a rest.
pub data Row { start: Duration, chord: Chord, cells: List<Written?> }

// Says that every note is in range and in tune with a partial in the step's frame, and that nothing
// is doubled.
spec fn is_valid(analysis: Analysis, step: Step, ensemble: [Instrument], chord: Chord) -> Bool {
  opaque
  is_playable(chord.parts, ensemble)
    and doubles_no_partial(chord.parts)
    and doubles_no_pitch(chord.parts)
    and every part in chord.parts {
      if part is some(note) { is_in_tune(analysis, step.frame, note) }
    }
}

// Says that the note's partial is within 50 cents of it in each step after `start`, up to `last`.
spec fn rings_until(
  analysis: Analysis,
  timeline: [Step],
  note: Note,
  start: Int,
  last: Int,
) -> Bool {
  every at, step in timeline {
    if start < at <= last { still_rings(analysis, step.frame, note) }
  }
}

// Says that each chord is in its step's frame, counts its notes' ages and holds the young ones.
spec fn heeds_ages(analysis: Analysis, timeline: [Step], played: [Chord], min_steps: Int) -> Bool {
  played.size <= timeline.size and every at, chord in played {
    chord.frame == timeline[at].frame
      and if at == 0 {
        counts_ages([], chord.parts)
      } else {
        counts_ages(played[at - 1].parts, chord.parts)
          and holds_young(analysis, played[at - 1].parts, chord, min_steps)
      }
  }
}

// A note that's new at `start` and rings until `last` is still with its player then, and its age is
// its true length.
proof fn new_note_lasts(
  analysis: Analysis,
  timeline: [Step],
  played: [Chord],
  min_steps: Int,
  player: Int,
  start: Int,
  last: Int,
) {
  require heeds_ages(analysis, timeline, played, min_steps)
  require 0 <= start <= last < min(start + min_steps, played.size)
  require 0 <= player < played[start].parts.size
  claim if played[start].parts[player] is some(note) and note.age == 1 {
    if rings_until(analysis, timeline, note, start, last) {
      plays(played[last].parts, player, note)
        and played[last].parts[player]?.age == last - start + 1
    }
  }

  if last > start {
    new_note_lasts(analysis, timeline, played, min_steps, player, start, last - 1)
  }
}

fn choose_chords(
  analysis: Analysis,
  timeline: [Step],
  ensemble: [Instrument],
  hold: Hold,
  min_steps: Int,
) -> List<Chord> {
  claim result.size == timeline.size
  claim every at, chord in result { is_valid(analysis, timeline[at], ensemble, chord) }
  claim every at in 1..result.size { keeps_players(result[at - 1].parts, result[at].parts) }
  claim every start, chord in result {
    every player, part in chord.parts {
      every at in start..min(start + min_steps, result.size) {
        if part is some(note) and (start == 0 or not plays(result[start - 1].parts, player, note)) {
          if rings_until(analysis, timeline, note, start, at) {
            plays(result[at].parts, player, note)
          }
        }
      }
    }
  } by {
    new_note_lasts(analysis, timeline, result, min_steps, player, start, at)
  }

  indexed = IndexedAnalysis(analysis)
  var chosen = List<Chord>(), before = List<Note?>()
  for at, step in timeline {
    invariant chosen.size == at and doubles_no_partial(before)
    invariant if at > 0 { before == chosen[at - 1].parts } else { before.is_empty() }
    invariant every done, chord in chosen { is_valid(analysis, timeline[done], ensemble, chord) }

    // Each step only looks one step back, and `new_note_lasts` joins those into a whole note.
    invariant heeds_ages(analysis, timeline, chosen, min_steps)

    chord = holding.chord_after(indexed, before, step.frame, ensemble, hold, min_steps)
    before = chord.parts
    chosen.push(chord)
  }

  chosen
}

// A partial only keeps its pitch from one step to the next while it's within 50 cents, since
// otherwise another pitch is nearer.
fn continues(note: Note, before: Note?) -> Bool {
  before is some(earlier) and earlier.partial_id == note.partial_id and earlier.pitch == note.pitch
}

fn level_of(analysis: Analysis, note: Note, step: Step) -> F64 {
  dynamics.level(analysis, analysis.partials[note.partial_id], step)
}

fn highest_level(analysis: Analysis, timeline: [Step], played: [Chord]) -> F64 {
  var highest = 0.0
  for at, chord in played {
    for note in chord.notes() {
      highest = max(highest, level_of(analysis, note, timeline[at]))
    }
  }

  highest
}

// Returns a row for each step.
pub fn arrange(
  analysis: Analysis,
  timeline: [Step],
  ensemble: [Instrument],
  hold: Hold,
  min_steps: Int,
) -> List<Row> {
  claim result.size == timeline.size
  claim every at, row in result { is_valid(analysis, timeline[at], ensemble, row.chord) }
  claim every at in 1..result.size {
    keeps_players(result[at - 1].chord.parts, result[at].chord.parts)
  }

  // The cells are those notes, and one is held just if its player had that partial at that pitch.
  claim every at, row in result {
    row.cells.size == ensemble.size and every player, cell in row.cells {
      part = row.chord.parts[player]
      cell?.pitch == part?.pitch
        and if cell is some(written) {
          written.is_held
            == (at > 0
              and result[at - 1].chord.parts[player] is some(earlier)
              and part?.partial_id == earlier.partial_id
              and written.pitch == earlier.pitch)
        }
    }
  }

  // A new note is held until it has lasted `min_steps`, unless the passage ends first, or its own
  // partial stops or glides away.
  claim every start, row in result {
    every player, cell in row.cells {
      if cell?.is_held == false and row.chord.parts[player] is some(note) {
        every at in start + 1..min(start + min_steps, result.size) {
          if rings_until(analysis, timeline, note, start, at) {
            result[at].cells[player]?.is_held == true
          }
        }
      }
    }
  }

  played = choose_chords(analysis, timeline, ensemble, hold, min_steps)
  highest = highest_level(analysis, timeline, played)
  List.filled_by(timeline.size, at => {
    cells = List.filled_by(ensemble.size, player => {
      played[at].parts[player].map(note => Written {
        pitch: note.pitch,
        dynamic: Dynamic.of(level_of(analysis, note, timeline[at]), highest),
        is_held: at > 0 and continues(note, played[at - 1].parts[player]),
      })
    })

    Row { start: timeline[at].start, chord: played[at], cells }
  })
}
