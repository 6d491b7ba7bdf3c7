// Lays out the results as text.
import unicode
import ./analysis { Analysis }
import ./chords { Chord }
import ./instruments { Instrument }
import ./partial { Partial }
import ./passage { Row, Written }
import ./pitch

fn percent(share: F64) -> Text { "{(100.0 * share).to_fixed(1)}%" }

// Returns the number with this many decimal places, and without the minus of a "-0".
fn rounded(number: F64, places: Int) -> Text { (number.round_to(places) + 0.0).to_fixed(places) }

// A full-scale sine is 0 dB.
fn decibels(power: F64) -> Text { rounded(10.0 * (2.0 * power).log10(), 1) }

fn cents(hz: F64) -> Text {
  text = rounded(pitch.cents_off(hz), 0)
  if text == "0" or text.starts_with("-") { text } else { "+{text}" }
}

// `alignments` has a < or a > for each column, to put it on the left or the right.
fn aligned(rows: [List<Text>], alignments: Str) -> Text {
  unicode.format_table(rows, alignments.bytes.map(mark => if mark == '<' {
    unicode.Align.left
  } else {
    :right
  }))
}

fn partial_row(analysis: Analysis, rank: Int, partial: Partial) -> List<Text> {
  hz = analysis.mean_hz(partial)
  powers = partial.points.map(point => analysis.peak_at(point).power)
  loudest = powers.max() else panic("a partial has a peak")
  [
    "{rank}",
    hz.to_fixed(2),
    pitch.name(pitch.nearest(hz)),
    cents(hz),
    analysis.times.seconds_at(partial.first().frame).to_fixed(3),
    analysis.times.seconds_at(partial.last().frame).to_fixed(3),
    decibels(loudest),
    percent(analysis.energy_of(partial) / analysis.total_energy),
  ]
}

// Lists the `top` strongest partials.
pub fn partials(analysis: Analysis, top: Int) -> Text {
  if analysis.partials.is_empty() { return "No partials were found.\n" }

  shown = analysis.partials.first_items(top)
  var rows: List<List<Text>> = [
    ["rank", "Hz", "note", "cents", "from s", "to s", "peak dB", "energy"],
  ]
  var energy = 0.0
  for at, partial in shown {
    rows.push(partial_row(analysis, at + 1, partial))
    energy += analysis.energy_of(partial)
  }

  count = "{shown.size} of {analysis.partials.size.with_noun("partial", "partials")}"
  share = percent(energy / analysis.total_energy)
  "{aligned(rows, ">><>>>>>")}{count}, with {share} of the sound's energy\n"
}

// Lists each of a partial's peaks, to show how it glides and fades.
pub fn path(analysis: Analysis, partial: Partial) -> Text {
  var rows: List<List<Text>> = [["time s", "Hz", "note", "cents", "dB"]]
  for point in partial.points {
    peak = analysis.peak_at(point)
    rows.push([
      analysis.times.seconds_at(point.frame).to_fixed(3),
      peak.hz.to_fixed(2),
      pitch.name(pitch.nearest(peak.hz)),
      cents(peak.hz),
      decibels(peak.power),
    ])
  }

  aligned(rows, ">><>>")
}

pub fn chord(analysis: Analysis, played: Chord, ensemble: [Instrument]) -> Text {
  var rows: List<List<Text>> = [["instrument", "note", "cents", "Hz", "dB", "share", "partial"]]
  for at, instrument in ensemble {
    note = played.parts[at] else {
      rows.push([instrument.name, "rest"])
      continue
    }

    peak = analysis.peak_at(note.point)
    rows.push([
      instrument.name,
      pitch.name(note.pitch),
      cents(peak.hz),
      peak.hz.to_fixed(2),
      decibels(peak.power),
      percent(note.share_of(analysis)),
      "{note.partial_id + 1}",
    ])
  }

  time = analysis.times.seconds_at(played.frame).to_fixed(3)
  share = percent(played.share_of(analysis))
  "At {time} s, the chord captures {share} of the sound\n{aligned(rows, "<<>>>>>")}"
}

fn cell(written: Written?) -> Text {
  note = written else return "rest"
  tie = if note.is_held { "~" } else { "" }
  "{tie}{pitch.name(note.pitch)} {note.dynamic}"
}

// Lists what each player has in each step.
pub fn passage(analysis: Analysis, played: [Row], ensemble: [Instrument]) -> Text {
  names = ensemble.map(instrument => instrument.name)
  var rows: List<List<Text>> = [["time s"] + names + ["captures"]]
  for row in played {
    start = row.start.float_seconds().to_fixed(3)
    rows.push([start] + row.cells.map(cell) + [percent(row.chord.share_of(analysis))])
  }

  aligned(rows, ">{"<".repeat(ensemble.size)}>")
}

pub fn standard_instruments() -> Text {
  aligned(instruments.Standard.all.map(standard => ["{standard.name}", "{standard.range}"]), "<<")
}
