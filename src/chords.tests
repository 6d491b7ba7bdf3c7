import ./analysis { analyze }
import ./ensembles { Low, Ranges, ensemble_of, high_in_noise }
import ./settings { Settings }
import ./sounds { noise, sine, sound }
import ./spectrum { Peak }

fn chord_in(analysis: Analysis, moment: Length, ensemble: [Instrument]) -> Chord? {
  chord_at(IndexedAnalysis(analysis), moment, ensemble)
}

// Gives each instrument's note or a dash, and then the captured share in percent.
fn played(analysis: Analysis, moment: Length, ensemble: Str) -> Text {
  players = instruments.parse_ensemble(ensemble)
  chord = chord_in(analysis, moment, players) else return "ended"
  names = chord.parts.map(part => part.map(note => pitch.name(note.pitch)) else "-")
  "{names.join(" ")} {(100.0 * chord.share_of(analysis)).round()}"
}

// A4, A2 and E6 have powers in the ratio 9 : 4 : 1.
fn triad() -> Analysis {
  recording = sound(200ms, time => {
    0.3 * sine(440.0, time) + 0.2 * sine(110.0, time) + 0.1 * sine(1320.0, time)
  })

  analyze(recording, Settings {})
}

test "the loudest partials within reach are played, and spare instruments rest" {
  analysis = triad()
  expect played(analysis, 100ms, "cello") == "A4 64"
  expect played(analysis, 100ms, "tuba") == "A2 29"
  expect played(analysis, 100ms, "flute,cello") == "A4 A2 93"
  expect played(analysis, 100ms, "cello,flute,clarinet") == "A2 E6 A4 100"
  expect played(analysis, 100ms, "piccolo,whistle=C7:C8") == "E6 - 7"
}

test "a loud note moves to another instrument to make room for a quieter one" {
  expect played(triad(), 100ms, "low=A2:A5,high=A4:A#6") == "A2 A4 93"
  expect played(triad(), 100ms, "wide=A2:A6,one=A4:A4") == "A2 A4 93"
  expect played(triad(), 100ms, "fits=A2:A4,edge=A4:D6,top=E6:E6") == "A2 A4 E6 100"
}

test "two partials on one quarter tone make one note, from the louder" {
  recording = sound(200ms, time => 0.1 * sine(3490.0, time) + 0.2 * sine(3550.0, time))
  expect played(analyze(recording, Settings {}), 100ms, "piccolo,piccolo=A7:A7") == "- A7 80"
}

test "a partial gives no note before its birth, during a gap or after its end" {
  recording =
    sound(1s, time => if 0.2 <= time < 0.3 or 0.6 <= time < 0.7 { sine(440.0, time) } else { 0.0 })
  analysis = analyze(recording, Settings { gap: 1s })
  expect analysis.partials.size == 1
  expect [100ms, 250ms, 450ms, 650ms, 900ms].map(moment => played(analysis, moment, "flute"))
    == ["- 0", "A4 100", "- 0", "A4 100", "- 0"]
}

test "passes_over notices a needless rest, and a quieter note in place of a louder" {
  analysis = triad()
  [a4, a2, _] = IndexedAnalysis(analysis).sounding_notes(10) else panic("a triad has three notes")
  ensemble = instruments.parse_ensemble("cello,tuba")
  expect passes_over(analysis, [none, none], ensemble, a4)
  expect passes_over(analysis, [a2, none], ensemble, a4)
  expect passes_over(analysis, [a4, none], ensemble, a2)
  expect not passes_over(analysis, [a4, none], ensemble, a4)
  expect not passes_over(analysis, [a4, a2], ensemble, a2)
}

type HopMicros = Int where 2000 <= it < 30_000

// Each note lasts for 100 ms, and is asked for 30 ms from each end. A frame is 30 ms long, and may
// be 15 ms from the moment, so it hears that note alone.
test "a chord has the note of a melody that sounds at that moment" (hop: HopMicros) {
  melody = [440.0, 880.0, 659.3, 1760.0]
  recording = sound(400ms, time => sine(melody[(10.0 * time).to_int_clamped(0, 3)], time))
  analysis = analyze(recording, Settings { window: 30ms, hop: 1us * hop })
  for at, name in ["A4", "A5", "E5", "A6"] {
    expect played(analysis, 100ms * at + 30ms, "flute") == "{name} 100"
    expect played(analysis, 100ms * at + 70ms, "flute") == "{name} 100"
  }

  expect played(analysis, 0s, "flute") == "A4 100"
  expect played(analysis, 400ms, "flute") == "A6 100"
  expect played(analysis, 401ms, "flute") == "ended"
}

type Pitches = List<Low> where it.size <= 6

// Each note is quieter than the one before, by enough that no two chords tie.
fn power_of(note: Note) -> Int { 1 << (6 - note.partial_id) }

// Tries every way of giving each instrument a rest, or a note in its range on a pitch of its own.
fn most_power(notes: [Note], ensemble: [Instrument]) -> Int {
  first = ensemble.first() else return 0
  var best = most_power(notes, ensemble[1..])
  for note in notes {
    if first.lowest <= note.pitch <= first.highest {
      others = notes.filter(other => other.pitch != note.pitch)
      best = max(best, power_of(note) + most_power(others, ensemble[1..]))
    }
  }

  best
}

fn notes_of(pitches: [Pitch]) -> List<Note> {
  List.filled_by(pitches.size, at => {
    Note { pitch: pitches[at], partial_id: at, point: Point { frame: 0, peak: at } }
  })
}

test "no other chord has more power, and no pitch is doubled" (pitches: Pitches, ranges: Ranges) {
  (candidates, ensemble) = (notes_of(pitches), ensemble_of(ranges))
  notes = orchestrate(candidates, ensemble).filter_map(part => part)
  expect notes.sum(power_of) == most_power(candidates, ensemble)
  expect Set.of(notes.map(note => note.pitch)).size == notes.size
}

fn middle(instrument: Instrument) -> F64 { F64(instrument.lowest + instrument.highest) / 2.0 }

fn squared_distance(instrument: Instrument, note: Note) -> F64 {
  (F64(note.pitch) - middle(instrument)).powi(2)
}

// Tries every way of giving each note an instrument of its own.
fn least_distance(notes: [Note], ensemble: [Instrument]) -> F64 {
  first = notes.first() else return 0.0
  var least = F64.infinity()
  for at, instrument in ensemble {
    if instrument.lowest <= first.pitch <= instrument.highest {
      others = ensemble[..at] + ensemble[at + 1..]
      least = min(least, squared_distance(instrument, first) + least_distance(notes[1..], others))
    }
  }

  least
}

test "no other voicing is nearer the middles of the ranges" (pitches: Pitches, ranges: Ranges) {
  ensemble = ensemble_of(ranges)
  parts = orchestrate(notes_of(pitches), ensemble)
  var distance = 0.0
  for at, part in parts {
    if part is some(note) { distance += squared_distance(ensemble[at], note) }
  }

  expect distance == least_distance(parts.filter_map(part => part), ensemble)
}

fn pitches_played(candidates: [Note], ensemble: Str) -> List<Pitch> {
  orchestrate(candidates, instruments.parse_ensemble(ensemble)).filter_map(part => part?.pitch)
}

// The middles of the ranges are at 136 and 155. If both notes lie below them or both above, the
// plain distances add up to the same whichever instrument has which.
test "a viola stays below a violin, whichever is listed first and whichever note is louder" {
  (low, high) = each((112, 120), (140, 150), (160, 170))
  candidates = notes_of(each([low, high], [high, low]))
  expect pitches_played(candidates, "viola,violin") == [low, high]
  expect pitches_played(candidates, "violin,viola") == [high, low]
}

test "the ends of the widest range can be played, and nothing beyond" {
  widest = instruments.parse_ensemble("all=Cb0:B#+9")[0]
  candidates = [widest.lowest, widest.highest, widest.highest + 1].map(at => {
    Note { pitch: at, partial_id: 0, point: Point { frame: 0, peak: 0 } }
  })

  expect orchestrate(candidates, List.filled(3, widest)).count(part => part is not none) == 2
}

// Tries every way of giving each instrument a rest, or a peak in its range on a pitch of its own.
fn most_peak_power(peaks: [Peak], ensemble: [Instrument]) -> F64 {
  first = ensemble.first() else return 0.0
  var best = most_peak_power(peaks, ensemble[1..])
  for peak in peaks {
    if first.lowest <= pitch.nearest(peak.hz) <= first.highest {
      others = peaks.filter(other => pitch.nearest(other.hz) != pitch.nearest(peak.hz))
      best = max(best, peak.power + most_peak_power(others, ensemble[1..]))
    }
  }

  best
}

// This runs from real peaks to the share that's printed.
test "the chords of noise capture as much as any could" (seed: Int, ranges: Ranges) {
  analysis = analyze(noise(40ms, seed), Settings { window: 40ms, hop: 10ms, min_length: 0s })
  ensemble = ensemble_of(ranges, high_in_noise)
  chord = chord_in(analysis, 10ms, ensemble) else panic("this moment is in the recording")
  frame = analysis.frames[1]
  expect chord.share_of(analysis)
    .is_near(most_peak_power(frame.peaks, ensemble) / frame.power, 1e-12)
}

test "a note is played even if that pushes the others to the ends of the widest ranges" {
  ensemble = "all=Cb0:B#+9,upper=C5:B#+9,one=F#7:F#7"
  expect pitches_played(notes_of([204, 144, 22]), ensemble) == [22, 144, 204]
}

test "a chord never captures more than there is" (seed: Int) {
  analysis = analyze(noise(8ms, seed), Settings { window: 8ms, hop: 4ms, min_length: 0s })
  ensemble = List.filled(12, Instrument { name: "x", lowest: 24, highest: 263 })
  for frame in 0..analysis.frames.size {
    chord = chord_in(analysis, 4ms * frame, ensemble) else panic("each frame is at a moment")
    expect 0.0 < chord.share_of(analysis) <= 1.0 + 1e-12
  }
}

fn bound(note: Note, player: Size) -> Note { Note { ..note, bound_to: player } }

fn partials_played(candidates: [Note], ensemble: Str) -> List<Size?> {
  orchestrate(candidates, instruments.parse_ensemble(ensemble)).map(part => part?.partial_id)
}

test "a bound note goes to its own player or to nobody" {
  [high, low, lowest] = notes_of([160, 120, 100]) else panic("there's a note for each pitch")
  expect partials_played([high, low], "viola,violin") == [1, 0]
  expect partials_played([bound(high, 0), low], "viola,violin") == [0, 1]
  expect partials_played([high, bound(low, 1)], "viola,violin") == [0, 1]
  expect partials_played([bound(high, 0), bound(low, 0)], "viola,violin") == [0, none]
  expect partials_played([bound(lowest, 1)], "viola,violin") == [none, none]
  expect partials_played([lowest, bound(high, 0)], "viola,violin") == [2, none]
}

test "the louder of two notes on one pitch keeps the other out, even if it can't be played" {
  [louder, quieter] = notes_of([100, 100]) else panic("there's a note for each pitch")
  expect partials_played([bound(louder, 1), quieter], "viola,violin") == [none, none]
}
