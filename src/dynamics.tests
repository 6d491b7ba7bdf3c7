import ./analysis { analyze }
import ./settings { Settings }
import ./sounds { sine, sound }

fn dynamic_at(below: F64) -> Text { Dynamic.of(0.03 * 10.0.pow(-below / 10.0), 0.03).name }

test "each 6 dB below the highest level is the next dynamic" {
  expect [0.0, 6.001, 12.001, 18.001, 24.001, 30.001, 36.001].map(dynamic_at).join(" ")
    == "ff f mf mp p pp ppp"
  expect [5.999, 11.999, 17.999, 23.999, 29.999, 35.999, 200.0].map(dynamic_at).join(" ")
    == "ff f mf mp p pp ppp"
}

test "a level is the mean power of the peaks in the step, and a gap doesn't lower it" {
  analysis = analyze(sound(400ms, time => time * sine(440.0, time)), Settings {})
  [partial] = analysis.partials else panic("there's one tone")
  powers = partial.points.map(point => analysis.peak_at(point).power)
  step = Step { start: 100ms, frame: 12, first_frame: 10, end_frame: 14 }
  expect level(analysis, partial, step).is_near(powers[10..14].sum() / 4.0, 1e-12)

  with_gap = Partial { points: partial.points.filter(point => point.frame != 11) }
  expect level(analysis, with_gap, step)
    .is_near((powers[10] + powers[12] + powers[13]) / 3.0, 1e-12)
}
