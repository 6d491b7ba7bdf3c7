// Scores a run of steps, with held notes and dynamics.
import ./analysis { Analysis }
import ./chords { Chord, doubles_no_partial, doubles_no_pitch, is_playable }
import ./dynamics { Dynamic }
import ./holding {
  AgedChord, Holding, chord_after, counts_ages, holds_young, is_in_tune, keeps_players, plays,
  still_rings,
}
import ./instruments { Instrument }
import ./pitch { Pitch }
import ./sounding { IndexedAnalysis, Note }
import ./steps { Step }

// A note as it's written. It's held if it goes on from the step before, and otherwise it's new.
pub data Written { pitch: Pitch, dynamic: Dynamic, is_held: Bool }

// `cells` has an item for each player, in the ensemble's order, which is none for a rest.
pub data Row { start: Duration, chord: Chord, cells: List<Written?> }

// Says that every note is in range and in tune with a partial in the step's frame, and that nothing
// is doubled.
spec fn is_valid(analysis: Analysis, step: Step, ensemble: [Instrument], chord: Chord) -> Bool {
  opaque
  is_playable(chord.parts, ensemble)
    and doubles_no_partial(chord.parts)
    and doubles_no_pitch(chord.parts)
    and every part in chord.parts {
      if part is some(note) { is_in_tune(analysis, step.frame, note) }
    }
}

// Says that the note's partial is within 50 cents of it in each step after `start`, up to `last`.
spec fn rings_until(
  analysis: Analysis,
  timeline: [Step],
  note: Note,
  start: Int,
  last: Int,
) -> Bool {
  every at, step in timeline {
    if start < at <= last { still_rings(analysis, step.frame, note) }
  }
}

// Says that each chord is in its step's frame, counts its notes' ages and holds the young ones.
spec fn heeds_ages(
  analysis: Analysis,
  timeline: [Step],
  played: [AgedChord],
  min_steps: Int,
) -> Bool {
  played.size <= timeline.size and every at, aged in played {
    aged.chord.frame == timeline[at].frame
      and if at == 0 {
        counts_ages(AgedChord.empty(), aged)
      } else {
        counts_ages(played[at - 1], aged)
          and holds_young(analysis, played[at - 1], aged.chord, min_steps)
      }
  }
}

// A note that's new at `start` and rings until `last` is still with its player then, and its age is
// its true length.
proof fn new_note_lasts(
  analysis: Analysis,
  timeline: [Step],
  played: [AgedChord],
  min_steps: Int,
  player: Int,
  start: Int,
  last: Int,
) {
  require heeds_ages(analysis, timeline, played, min_steps)
  require 0 <= start <= last < min(start + min_steps, played.size)
  require 0 <= player < played[start].chord.parts.size
  claim if played[start].chord.parts[player] is some(note) and played[start].ages[player] == 1 {
    if rings_until(analysis, timeline, note, start, last) {
      plays(played[last].chord.parts, player, note)
        and played[last].ages[player] == last - start + 1
    }
  }

  if last > start {
    new_note_lasts(analysis, timeline, played, min_steps, player, start, last - 1)

    // The player still had the note a step ago, and it still rings, so `holds_young` applies to it.
    prove if played[start].chord.parts[player] is some(note)
        and played[start].ages[player] == 1
        and rings_until(analysis, timeline, note, start, last) {
      rings_until(analysis, timeline, note, start, last - 1)
        and still_rings(analysis, played[last].chord.frame, note)
        and played[last - 1].chord.parts[player] is some(own)
        and own.partial_id == note.partial_id
        and own.pitch == note.pitch
    }
  }
}

fn choose_chords(
  analysis: Analysis,
  timeline: [Step],
  ensemble: [Instrument],
  holding: Holding,
) -> List<AgedChord> {
  claim result.size == timeline.size
  claim every at, aged in result { is_valid(analysis, timeline[at], ensemble, aged.chord) }
  claim every at in 1..result.size {
    keeps_players(result[at - 1].chord.parts, result[at].chord.parts)
  }

  claim heeds_ages(analysis, timeline, result, holding.min_steps)
  claim every start, aged in result {
    every player, part in aged.chord.parts {
      every at in start..min(start + holding.min_steps, result.size) {
        if part is some(note)
            and (start == 0 or not plays(result[start - 1].chord.parts, player, note)) {
          if rings_until(analysis, timeline, note, start, at) {
            plays(result[at].chord.parts, player, note)
          }
        }
      }
    }
  } by {
    new_note_lasts(analysis, timeline, result, holding.min_steps, player, start, at)
  }

  indexed = IndexedAnalysis(analysis)
  var chosen = List<AgedChord>(), before = AgedChord.empty()
  for at, step in timeline {
    invariant chosen.size == at and doubles_no_partial(before.chord.parts)
    invariant before == if at > 0 { chosen[at - 1] } else { AgedChord.empty() }
    invariant every done, aged in chosen {
      is_valid(analysis, timeline[done], ensemble, aged.chord)
    }

    // Each step only looks one step back, and `new_note_lasts` joins those into a whole note.
    invariant heeds_ages(analysis, timeline, chosen, holding.min_steps)

    aged = chord_after(indexed, before, step.frame, ensemble, holding)

    // `chord_after` speaks of the index's analysis, which is this one.
    prove is_valid(indexed.analysis, step, ensemble, aged.chord)
    prove is_valid(analysis, step, ensemble, aged.chord)
    before = aged
    chosen.push(aged)
  }

  chosen
}

fn level_of(analysis: Analysis, note: Note, step: Step) -> F64 {
  dynamics.level(analysis, analysis.partials[note.partial_id], step)
}

fn highest_level(analysis: Analysis, timeline: [Step], played: [AgedChord]) -> F64 {
  var highest = 0.0
  for at, aged in played {
    for note in aged.chord.notes() {
      highest = max(highest, level_of(analysis, note, timeline[at]))
    }
  }

  highest
}

// Returns a row for each step.
pub fn arrange(
  analysis: Analysis,
  timeline: [Step],
  ensemble: [Instrument],
  holding: Holding,
) -> List<Row> {
  claim result.size == timeline.size
  claim every at, row in result { is_valid(analysis, timeline[at], ensemble, row.chord) }
  claim every at in 1..result.size {
    keeps_players(result[at - 1].chord.parts, result[at].chord.parts)
  }

  // The cells are those notes, and one is held just if its player had that partial at that pitch.
  claim every at, row in result {
    row.cells.size == ensemble.size and every player, cell in row.cells {
      part = row.chord.parts[player]
      cell?.pitch == part?.pitch
        and if cell is some(written) {
          written.is_held
            == (at > 0
              and result[at - 1].chord.parts[player] is some(earlier)
              and part?.partial_id == earlier.partial_id
              and written.pitch == earlier.pitch)
        }
    }
  }

  // A new note is held until it has lasted `min_steps`, unless the passage ends first, or its own
  // partial stops or glides away.
  claim every start, row in result {
    every player, cell in row.cells {
      if cell?.is_held == false and row.chord.parts[player] is some(note) {
        every at in start + 1..min(start + holding.min_steps, result.size) {
          if rings_until(analysis, timeline, note, start, at) {
            result[at].cells[player]?.is_held == true
          }
        }
      }
    }
  }

  played = choose_chords(analysis, timeline, ensemble, holding)
  highest = highest_level(analysis, timeline, played)
  List.filled_by(timeline.size, at => {
    cells = List.filled_by(ensemble.size, player => {
      played[at].chord.parts[player].map(note => Written {
        pitch: note.pitch,
        dynamic: Dynamic.of(level_of(analysis, note, timeline[at]), highest),
        is_held: played[at].is_held(player),
      })
    })

    Row { start: timeline[at].start, chord: played[at].chord, cells }
  })
}
