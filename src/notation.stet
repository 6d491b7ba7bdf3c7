// Turns one player's steps into the symbols on a staff. Each step is a beat.
import ./dynamics { Dynamic }
import ./passage { Written }

pub const beats_per_bar = 4

pub type Beats = Int where 1 <= it <= beats_per_bar

// A note, or a rest if `note` is none. A held note is tied to the symbol before it.
pub data Symbol {
  start: Size,
  beats: Beats,
  note: Written?,
  is_tied_to_next: Bool,
  shows_dynamic: Bool,
}

// Returns what a musician reads from the symbol on one of its beats.
spec fn Symbol.reads_as(self, beat: Int) -> Written? {
  note = try @note
  Written { pitch: note.pitch, dynamic: note.dynamic, is_held: note.is_held or beat > @start }
}

// Rests fill the last bar.
spec fn due_at(cells: [Written?], beat: Int) -> Written? {
  if 0 <= beat < cells.size { cells[beat] } else { none }
}

// Says that the symbols follow one another from the first beat up to `end`.
spec fn fills(symbols: [Symbol], end: Int) -> Bool {
  last = symbols.last() else return end == 0
  symbols[0].start == 0 and last.start + last.beats == end and every at in 1..symbols.size {
    symbols[at].start == symbols[at - 1].start + symbols[at - 1].beats
  }
}

fn cell_at(cells: [Written?], beat: Size) -> Written? { try cells.get(beat) }

// Returns how many beats the symbol that begins at `start` lasts for.
fn run_at(cells: [Written?], start: Size) -> Beats {
  sustained = cell_at(cells, start).map(note => Written { ..note, is_held: true })
  var beats = 1
  while (start + beats) % beats_per_bar != 0 and cell_at(cells, start + beats) == sustained {
    beats += 1
  }

  beats
}

// `cells` is what the player has in each step.
pub fn symbols_for(cells: [Written?]) -> List<Symbol> {
  // The symbols fill whole bars, and none crosses a bar line.
  claim fills(result, (cells.size + 3) / 4 * 4)
  claim every symbol in result { symbol.start % 4 + symbol.beats <= 4 }

  // On every beat, they have the same note, hold, rest and dynamic as the table.
  claim every symbol in result {
    every beat in symbol.start..symbol.start + symbol.beats {
      symbol.reads_as(beat) == due_at(cells, beat)
    }
  }

  claim every symbol in result {
    symbol.is_tied_to_next
      == (due_at(cells, symbol.start + symbol.beats) is some(next) and next.is_held)
  }

  var symbols = List<Symbol>(), start = 0, last_mark: Dynamic? = none
  while start < cells.size.round_up(beats_per_bar) {
    (note, beats) = (cell_at(cells, start), run_at(cells, start))
    is_tied_to_next = cell_at(cells, start + beats) is some(next) and next.is_held
    shows_dynamic = note is not none and note?.dynamic != last_mark
    if shows_dynamic { last_mark = note?.dynamic }
    symbols.push(Symbol { start, beats, note, is_tied_to_next, shows_dynamic })
    start += beats
  }

  symbols
}
