import ./pitch

// Reads a cell as the table has it.
fn cell_of(text: Str) -> Written? {
  (name, dynamic) = text.trim_prefix("~").cut(' ')
  Written {
    pitch: try pitch.parse(name),
    dynamic: try Dynamic.from_name(try dynamic),
    is_held: text.starts_with("~"),
  }
}

fn shown(symbol: Symbol) -> Text {
  note = symbol.note else return "rest:{symbol.beats}"
  mark = if symbol.shows_dynamic { "({note.dynamic})" } else { "" }
  "{mark}{pitch.name(note.pitch)}:{symbol.beats}{if symbol.is_tied_to_next { "~" } else { "" }}"
}

// Gives each symbol's beats after a colon, with any mark before it and any tie after it.
fn staff(cells: Str) -> Text {
  symbols = symbols_for(cells.split(',').map(cell => cell_of(cell.trim())))
  bars = symbols.chunks_by(symbol => symbol.start / 4)
  bars.map(bar => bar.map(shown).join(" ")).join(" | ")
}

test "within a bar a run of rests is one symbol, with those that fill the last bar" {
  expect staff("rest") == "rest:4"
  expect staff("rest, rest, rest, A4 f") == "rest:3 (f)A4:1"
  expect staff("A4 f, rest, rest, rest, rest, A4 f, rest") == "(f)A4:1 rest:3 | rest:1 A4:1 rest:2"
}

test "a held note is one symbol, and a repeated one isn't" {
  expect staff("A4 f, ~A4 f, ~A4 f, ~A4 f") == "(f)A4:4"
  expect staff("A4 f, A4 f, ~A4 f, A4 f") == "(f)A4:1 A4:2 A4:1"
}

test "a held note is tied over bar lines and changes of dynamic" {
  expect staff("rest, A4 f, ~A4 f, ~A4 f, ~A4 f, ~A4 p, ~A4 p, ~A4 f, A4 f")
    == "rest:1 (f)A4:3~ | A4:1~ (p)A4:2~ (f)A4:1 | A4:1 rest:3"
}

test "a dynamic is marked only where it differs from the last mark, even after a rest" {
  expect staff("A4 ff, B4 ff, rest, C5 ff, rest, C5 p, D5 ff")
    == "(ff)A4:1 B4:1 rest:1 C5:1 | rest:1 (p)C5:1 (ff)D5:1 rest:1"
}
