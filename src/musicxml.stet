// Writes a passage as a partwise MusicXML score. The schema fixes the order of the elements.
import markup { Html }
import ./instruments { Instrument }
import ./notation { Beats, Symbol, beats_per_bar }
import ./passage { Row, Written }
import ./pitch { Spelling }

const preamble = """
  <?xml version="1.0" encoding="UTF-8"?>
  <!DOCTYPE score-partwise PUBLIC "-//Recordare//DTD MusicXML 4.0 Partwise//EN"
    "http://www.musicxml.org/dtds/partwise.dtd">
  """

table note_value(beats: Beats) -> Str {
  1 => "<type>quarter</type>"
  2 => "<type>half</type>"
  3 => "<type>half</type><dot/>"
  4 => "<type>whole</type>"
}

table accidental(raised_by: Int) -> Str? {
  -2   => "flat"
  -1   => "quarter-flat"
  0    => "natural"
  1    => "quarter-sharp"
  2    => "sharp"
  3    => "three-quarters-sharp"
  else => none
}

fn attributes(instrument: Instrument) -> Text {
  is_low = instrument.lowest + instrument.highest < 2 * pitch.middle_c
  clef = if is_low { "<sign>F</sign><line>4</line>" } else { "<sign>G</sign><line>2</line>" }
  time = "<time><beats>{beats_per_bar}</beats><beat-type>4</beat-type></time>"
  key = "<key><fifths>0</fifths></key>"
  "<attributes><divisions>1</divisions>{key}{time}<clef>{clef}</clef></attributes>"
}

// The mark is rounded for the reader, and the tempo that's played isn't.
fn tempo(step: Duration) -> Text {
  per_minute = 60_000_000.0 / F64(step.micros())
  shown = "<per-minute>{per_minute.round_to(3).without_exponent()}</per-minute>"
  mark = "<metronome><beat-unit>quarter</beat-unit>{shown}</metronome>"
  played = "<sound tempo=\"{per_minute.without_exponent()}\"/>"
  "<direction placement=\"above\"><direction-type>{mark}</direction-type>{played}</direction>"
}

fn dynamic_mark(note: Written) -> Text {
  mark = "<direction-type><dynamics><{note.dynamic}/></dynamics></direction-type>"
  "<direction placement=\"below\">{mark}</direction>"
}

fn rest(beats: Beats) -> Text {
  kind = if beats == beats_per_bar { `<rest measure="yes"/>` } else { "<rest/>" }
  "<note>{kind}<duration>{beats}</duration>{note_value(beats)}</note>"
}

// `earlier` is the symbols before this one in its bar.
fn shows_accidental(spelling: Spelling, earlier: [Symbol]) -> Bool {
  if spelling.raised_by != 0 { return true }
  spellings = earlier.filter_map(symbol => symbol.note.map(note => pitch.spell(note.pitch)))
  last = spellings.last_where(
    other => other.letter == spelling.letter and other.octave == spelling.octave
  )
  last is some(other) and other.raised_by != 0
}

// `alter` and `tie` are what's played, and `accidental` and `tied` are what's shown.
fn pitched(note: Written, symbol: Symbol, earlier: [Symbol]) -> Text {
  var ties = List<Str>()
  if note.is_held { ties.push("stop") }
  if symbol.is_tied_to_next { ties.push("start") }

  spelling = pitch.spell(note.pitch)
  var xml = "<note><pitch><step>{spelling.letter}</step>"
  if spelling.raised_by != 0 { xml.add("<alter>{F64(spelling.raised_by) / 2.0}</alter>") }
  xml.add("<octave>{spelling.octave}</octave></pitch><duration>{symbol.beats}</duration>")
  for end in ties { xml.add("<tie type=\"{end}\"/>") }
  xml.add(note_value(symbol.beats))
  if shows_accidental(spelling, earlier) {
    sign = accidental(spelling.raised_by) else panic("a note in a range has a spelling")
    xml.add("<accidental>{sign}</accidental>")
  }

  if not ties.is_empty() {
    xml.add("<notations>{ties.map(end => "<tied type=\"{end}\"/>").join("")}</notations>")
  }

  xml + "</note>"
}

fn bar_contents(bar: [Symbol]) -> List<Text> {
  var elements = List<Text>()
  for at, symbol in bar {
    if symbol.note is some(note) {
      if symbol.shows_dynamic { elements.push(dynamic_mark(note)) }
      elements.push(pitched(note, symbol, bar[..at]))
    } else {
      elements.push(rest(symbol.beats))
    }
  }

  elements
}

// `opening` is the elements that go before the first note.
fn measures(cells: [Written?], opening: [Text]) -> Text {
  symbols = notation.symbols_for(cells)
  bars = symbols.chunks_by(symbol => symbol.start / beats_per_bar)
  var xml = ""
  for at, bar in bars {
    var elements = bar_contents(bar)
    if at == 0 { elements = opening + elements }
    if at == bars.size - 1 {
      elements.push("<barline><bar-style>light-heavy</bar-style></barline>")
    }

    xml.add("    <measure number=\"{at + 1}\">\n")
    for element in elements { xml.add("      {element}\n") }
    xml.add("    </measure>\n")
  }

  xml
}

// Each row is a quarter note, which lasts for `step`.
pub fn score(rows: [Row], ensemble: [Instrument], step: Duration) -> Text {
  var xml = "{preamble}\n<score-partwise version=\"4.0\">\n  <part-list>\n"
  for player, instrument in ensemble {
    name: Html = "{instrument.name}"
    xml.add(
      "    <score-part id=\"P{player + 1}\"><part-name>{name.xml()}</part-name></score-part>\n"
    )
  }

  xml.add("  </part-list>\n")
  for player, instrument in ensemble {
    var opening: List<Text> = [attributes(instrument)]
    if player == 0 { opening.push(tempo(step)) }
    cells = rows.map(row => row.cells[player])
    xml.add("  <part id=\"P{player + 1}\">\n{measures(cells, opening)}  </part>\n")
  }

  xml + "</score-partwise>\n"
}
