import ./analysis { analyze }
import ./settings { Settings }
import ./sounds { gliding_sine, sine, sound }
import ./steps { Timing }
import ./wav { Recording }

fn spelled(cell: Written?) -> Text {
  note = cell else return "-"
  "{if note.is_held { "~" } else { "" }}{pitch.name(note.pitch)} {note.dynamic}"
}

fn scored(
  recording: Recording,
  ensemble: Str,
  timing: Timing = Timing {},
  min_steps: Int = 1,
) -> List<Text> {
  analysis = analyze(recording, Settings {})
  players = instruments.parse_ensemble(ensemble)
  arrange(analysis, steps.cut(analysis.times, timing), players, Holding { hold: 6.0, min_steps })
    .map(row => row.cells.map(spelled).join(", "))
}

test "a pitch that's struck again is a new note" {
  recording = sound(1500ms, time => if 0.9 <= time < 1.1 { 0.0 } else { sine(440.0, time) })
  expect scored(recording, "flute") == ["A4 ff", "~A4 ff", "A4 ff"]
}

// The tone rises by 20 cents in each step, from A4 in the middle of the first.
test "a slow glide is measured from the written pitch, and not from the last peak" {
  recording = sound(3500ms, time => gliding_sine(440.0, 40.0, time - 0.25))
  expect scored(recording, "flute")
    == ["A4 ff", "~A4 ff", "~A4 ff", "A+4 ff", "~A+4 ff", "~A+4 ff", "A#4 ff"]
}

// The A4 falls by 7 dB in each step. The louder A2 is out of the flute's reach.
test "dynamics are measured from the highest level that's played in the passage" {
  recording = sound(2s, time => sine(110.0, time) + 0.1 * 10.0.pow(-0.7 * time) * sine(440.0, time))
  expect scored(recording, "flute") == ["A4 ff", "~A4 f", "~A4 mf", "~A4 mp"]
  expect scored(recording, "flute", Timing { from: 1s }) == ["A4 ff", "~A4 f"]
  expect scored(recording, "flute,tuba", Timing { to: 1s }) == ["A4 mp, A2 ff", "~A4 p, ~A2 ff"]
}

test "silence is all rests" {
  expect scored(sound(1s, _ => 0.0), "flute,tuba") == ["-, -", "-, -"]
}

test "a young note ends when its partial stops, and its player is free at once" {
  recording = sound(1500ms, time => sine(if time < 0.5 { 440.0 } else { 660.0 }, time))
  expect scored(recording, "flute", min_steps: 3) == ["A4 ff", "E5 ff", "~E5 ff"]
}

// The lower tone rises by 20 cents in each step. The E5 is 14 dB louder.
fn glide_under_e5(entry: F64) -> Recording {
  sound(3500ms, time => {
    late = if time >= entry { 0.5 * sine(660.0, time) } else { 0.0 }
    0.1 * gliding_sine(440.0, 40.0, time - 0.25) + late
  })
}

test "a young note ends when its partial glides away, and the new pitch has to compete" {
  expect scored(glide_under_e5(0.5), "flute", min_steps: each(4, Int.max_value()))
    == ["A4 mf", "~A4 mf", "~A4 mf", "E5 ff", "~E5 ff", "~E5 ff", "~E5 ff"]
}

test "a partial that's played at a new pitch starts a new count" {
  expect scored(glide_under_e5(2.0), "flute", min_steps: 2)
    == ["A4 mf", "~A4 mf", "~A4 mf", "A+4 mf", "~A+4 mf", "E5 ff", "~E5 ff"]
}
