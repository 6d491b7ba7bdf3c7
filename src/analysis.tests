import ./sounds { gliding_sine, noise, sine, sound, steady_tone }

fn mean_frequencies(analysis: Analysis) -> List<F64> {
  analysis.partials.map(partial => analysis.mean_hz(partial).round())
}

test "a long quiet tone outranks a loud one that dies quickly" {
  recording = sound(1s, time => {
    0.5 * (-20.0 * time).exp() * sine(300.0, time)
      + 0.2 * sine(700.0, time)
      + 0.02 * sine(1500.0, time)
  })

  expect mean_frequencies(analyze(recording, Settings {})) == [700.0, 300.0, 1500.0]
}

// By integration, the knock has 79% of the energy.
test "a knock at the very start outranks a ring that has less energy" {
  recording = sound(2s, time => {
    0.8 * (-time / 0.03).exp() * sine(1200.0, time) + 0.1 * (-time / 0.5).exp() * sine(400.0, time)
  })

  expect mean_frequencies(analyze(recording, Settings {})) == [1200.0, 400.0]
}

type LeadMs = Int where 0 <= it <= 120
type DecayMs = Int where 20 <= it <= 400

// Played backward, the tone swells toward the recording's end. Its sudden edges are clicks, which
// count toward the total, but only in part toward the partial.
test "energy is that of the samples, wherever they lie" (lead: LeadMs, decay: DecayMs) {
  recording = sound(each(150ms, 307ms), time => {
    age = time - F64(lead) / 1000.0
    if age < 0.0 { 0.0 } else { (-1000.0 * age / F64(decay)).exp() * sine(1000.0, age) }
  })

  var samples = copy recording.channels[0]
  if each(false, true) { samples.reverse() }
  analysis = analyze(
    Recording { ..recording, channels: [samples] },
    Settings { hop: each(4ms, 10ms), min_length: 0s },
  )

  in_samples = math.sum_of(samples, sample => F64(sample).powi(2)) / F64(analysis.times.framing.hop)
  expect (analysis.total_energy / in_samples).is_near(1.0, 0.001)
  expect 0.85 < analysis.energy_of(analysis.partials[0]) / in_samples < 1.001
}

// The frequency is 400 + 100 * time, and the power falls as exp(-8 * time). With the first frames
// repeating the one at 50 ms, the power is centered on 0.136 s. A plain mean would be 450.
test "a partial's frequency is nearest to where it's loud" {
  recording = sound(1s, time => (-4.0 * time).exp() * sine(400.0 + 50.0 * time, time))
  analysis = analyze(recording, Settings {})
  expect analysis.mean_hz(analysis.partials[0]).is_near(413.6, 0.1)
}

// Expects a sine that lasts for one window to be one partial, within 0.03 Hz in every frame.
fn expect_true_pitch(window: Duration, rate: SampleRate, hz: F64, turns: F64) {
  analysis = analyze(steady_tone(window, rate, hz, turns), Settings { window, hop: window / 2 })
  expect analysis.partials.size == 1
  for point in analysis.partials[0].points { expect analysis.peak_at(point).hz.is_near(hz, 0.03) }
}

const usual_rates: List<SampleRate> = [8000, 11_025, 16_000, 22_050, 32_000, 44_100, 48_000, 96_000]

test "a steady tone from 40 Hz up is found within 0.03 Hz" (place: u16, phase: u8) {
  for rate in usual_rates {
    hz = 40.0 + (F64(rate) / 2.0 - 80.0) * F64(place) / 65_535.0
    expect_true_pitch(100ms, rate, hz, F64(phase) / 256.0)
  }
}

// Any nearer to 0 Hz or to half the rate, and a tone's peak runs into that of its mirror image.
test "a tone 40 Hz from 0 or from half the rate is found within 0.03 Hz, in any phase" {
  rate = each(usual_rates)
  hz = each(40.0, F64(rate) / 2.0 - 40.0)
  for eighths in 0..4 { expect_true_pitch(100ms, rate, hz, F64(eighths) / 8.0) }
}

test "a window of 200 ms reaches down to 20 Hz" {
  expect_true_pitch(200ms, 44_100, each(20.0, 27.5), F64(each(0..4)) / 8.0)
}

test "a glide of an octave is one partial, which is at the right pitch all along" {
  // The frequency is 400 + 400 * time.
  analysis = analyze(sound(1s, time => sine(400.0 + 200.0 * time, time)), Settings {})
  expect analysis.partials.size == 1
  expect analysis.partials[0].points.size == 101
  for point in analysis.partials[0].points[5..96] {
    expect analysis.peak_at(point).hz
      .is_near(400.0 + 400.0 * analysis.times.seconds_at(point.frame), 0.1)
  }

  for point in analysis.partials[0].points {
    expect analysis.peak_at(point).power > 0.999 * analysis.frames[point.frame].power
  }

  // The rest is in the clicks at the recording's ends.
  expect analysis.energy_of(analysis.partials[0]) > 0.998 * analysis.total_energy
}

test "a tone that pauses is one partial or two, as the allowed gap says" {
  // Frames reach into the pause from both sides, so fewer than 300 ms of them are silent.
  recording = sound(700ms, time => if 0.2 <= time < 0.5 { 0.0 } else { sine(440.0, time) })
  expect mean_frequencies(analyze(recording, Settings { gap: 200ms })) == [440.0, 440.0]
  expect mean_frequencies(analyze(recording, Settings { gap: 300ms })) == [440.0]
  expect mean_frequencies(analyze(recording, Settings { gap: 100_000_000h })) == [440.0]
}

type GapMs = Int where 0 <= it <= 200
type HopMs = Int where 5 <= it <= 30

// Frames hear a tone from up to half a window away, which is the most that they may add on each
// side.
test "a pause of the gap, a window and a hop always ends a partial" (gap: GapMs, hop: HopMs) {
  resumes_at = 0.1 + F64(gap + 50 + hop) / 1000.0
  recording = sound(500ms, time => if 0.1 <= time < resumes_at { 0.0 } else { sine(1000.0, time) })
  analysis = analyze(recording, Settings { window: 50ms, hop: 1ms * hop, gap: 1ms * gap })
  expect analysis.partials.size >= 2
  for partial in analysis.partials {
    expect analysis.times.seconds_at(partial.first().frame) >= resumes_at - 0.025
      or analysis.times.seconds_at(partial.last().frame) <= 0.125
  }
}

test "the allowed gap is never rounded up" {
  silence = sound(100ms, _ => 0.0)
  expect analyze(silence, Settings {}).max_gap == 5
  expect analyze(silence, Settings { window: 60ms, hop: 10ms }).max_gap == 3
  expect analyze(silence, Settings { gap: 29ms }).max_gap == 2
  expect analyze(silence, Settings { gap: 30ms }).max_gap == 3
  expect analyze(silence, Settings { gap: 0s }).max_gap == 0
}

// Counts the partials of a tone that rises by this many cents in each hop of 10 ms.
fn partials_in_sweep(cents: F64, settings: Settings) -> Int {
  recording = sound(120ms, time => gliding_sine(1000.0, 100.0 * cents, time))
  analyze(recording, Settings { ..settings, min_length: 0s }).partials.size
}

// There's room for three different frames, so a sweep that's too fast breaks into three.
test "a partial moves no faster than the glide allows, which is 50 cents by default" {
  expect partials_in_sweep(49.0, Settings {}) == 1
  expect partials_in_sweep(51.0, Settings {}) == 3
  expect partials_in_sweep(51.0, Settings { glide: 52.0 }) == 1
  expect partials_in_sweep(49.0, Settings { glide: 48.0 }) == 3
}

test "the floor decides which tones are partials, and is 60 dB by default" {
  // The three tones are at 0, -59 and -61 dB.
  recording = sound(200ms, time => {
    sine(300.0, time) + 0.00112 * sine(700.0, time) + 0.00089 * sine(1500.0, time)
  })

  expect mean_frequencies(analyze(recording, Settings { floor: 58.0 })) == [300.0]
  expect mean_frequencies(analyze(recording, Settings {})) == [300.0, 700.0]
  expect mean_frequencies(analyze(recording, Settings { floor: 62.0 })) == [300.0, 700.0, 1500.0]
}

test "a constant offset doesn't hide a quiet recording's partials" {
  recording = sound(200ms, time => 0.2 + 0.002 * sine(440.0, time) + 0.0001 * sine(1000.0, time))
  expect mean_frequencies(analyze(recording, Settings {})) == [440.0, 1000.0]
}

test "partials that sound for less than the minimum length are dropped" {
  recording = sound(200ms, time => sine(440.0, time))  // It has 21 frames.
  expect analyze(recording, Settings { min_length: 210ms }).partials.size == 1
  expect analyze(recording, Settings { min_length: 211ms }).partials.is_empty()
}

test "settings that give no overlapping frames are refused" {
  recording = sound(100ms, _ => 0.0)
  expect analyze(sound(0s, _ => 0.0), Settings {}) fails :too_short
  expect analyze(recording, Settings { window: 101ms }) fails :too_short
  expect analyze(recording, Settings { window: 100_000_000h }) fails :too_short
  expect analyze(recording, Settings { window: 0s }) fails :no_hop
  expect analyze(recording, Settings { hop: 124us }) fails :no_hop
  expect analyze(recording, Settings { hop: 100ms }) fails :no_overlap
}

test "the partials of noise are in order of energy, and hold no more than there is" (seed: Int) {
  analysis = analyze(noise(30ms, seed), Settings { window: 8ms, hop: 2ms, min_length: 0s })
  var previous = F64.infinity(), total = 0.0
  for partial in analysis.partials {
    var sum = 0.0
    for point in partial.points { sum += analysis.frames[point.frame].peaks[point.peak].energy }
    expect 0.0 < sum <= previous * (1.0 + 1e-12)
    previous = sum
    total += sum
  }

  expect 0.0 < total <= analysis.total_energy * (1.0 + 1e-12)
}

// Returns the position of the partial that's nearest to this frequency in a frame.
fn Analysis.partial_near(self, hz: F64, frame: Int) -> Int {
  var distances = List<(F64, Int)>()
  for at, partial in @partials {
    for point in partial.points {
      if point.frame == frame { distances.push(((@peak_at(point).hz - hz).abs(), at)) }
    }
  }

  (_, nearest) = distances.min_by(pair => pair.0) else panic("the tone sounds in this frame")
  nearest
}

// Spreads a generated number over a range, on a scale of ratios.
fn between(low: F64, high: F64, place: u8) -> F64 { low * (high / low).pow(F64(place) / 255.0) }

// The two modes are in opposite phase between two frames, where they may cancel altogether. That
// pulls low tones the most cents off their pitch.
test "a tone is one partial through a deep beat" (pitch: u8, speed: u8, depth: u8) {
  (hz, beats) = (between(100.0, 500.0, pitch), between(0.5, 4.0, speed))
  recording = sound(450ms, time => {
    sine(hz, time - 0.253) - between(1.0, 0.9, depth) * sine(hz + beats, time - 0.253)
  })

  analysis = analyze(recording, Settings {})
  expect analysis.partial_near(hz, 14) == analysis.partial_near(hz, 36)
}

// This is the limit in README.md: six frames in a row have no peak within 50 cents and 10 Hz of the
// partial's steady pitch. That's its pitch as measured, which may be 0.03 Hz from the true one.
fn Analysis.hides(self, id: Int) -> Bool {
  hz = @peak_at(@partials[id].first()).hz
  is_seen = @frames.map(frame => frame.peaks.any(peak => {
    (peak.hz - hz).abs() <= 10.0 and (peak.hz / hz).log2().abs() <= 50.0 / 1200.0
  }))

  is_seen.split_where(seen => seen).any(run => run.size >= 6)
}

test "a tone is one partial through a louder one's entry, and takes none of its peaks" (
  pitch: u8,
  distance: u8,
  level: u8,
  phase: u8,
) {
  hz = between(200.0, 3500.0, pitch)
  loud_hz = hz + each(-1.0, 1.0) * between(55.0, 150.0, distance)
  recording = sound(400ms, time => {
    loud = between(30.0, 2.0, level) * sine(loud_hz, time + F64(phase) / 256.0 / loud_hz)
    sine(hz, time) + if time >= 0.2 { loud } else { 0.0 }
  })

  analysis = analyze(recording, Settings {})
  steady = analysis.partial_near(hz, 10)
  expect analysis.partial_near(hz, 30) == steady or analysis.hides(steady)
  for point in analysis.partials[steady].points {
    expect not analysis.peak_at(point).hz.is_near(loud_hz, 10.0)
  }
}

type Semitones = Int where 2 <= it <= 12
type RestMs = Int where 0 <= it <= 100

// Frames can blur a step of under 25 Hz into a glide, as the next test shows.
test "a leap of a whole tone or more starts a new partial" (
  pitch: u8,
  leap: Semitones,
  rest: RestMs,
) {
  hz = between(110.0, 1900.0, pitch)
  next_hz = hz * 2.0.pow(each(-1.0, 1.0) * F64(leap) / 12.0)
  next_start = 0.2 + F64(rest) / 1000.0
  recording = sound(450ms, time => {
    if time < 0.2 { sine(hz, time) } else if time < next_start { 0.0 } else { sine(next_hz, time) }
  })

  analysis = analyze(recording, Settings {})
  expect analysis.partial_near(hz, 10) != analysis.partial_near(next_hz, 40)
    or hz.is_near(next_hz, 25.0)
}

test "a low whole tone can look like a glide, which a smaller --glide tells apart" {
  recording = sound(450ms, time => {
    if time < 0.2 { sine(117.63, time) } else if time < 0.212 { 0.0 } else { sine(132.03, time) }
  })

  expect analyze(recording, Settings {}).partials.size == 1
  expect mean_frequencies(analyze(recording, Settings { glide: 25.0 })) == [132.0, 118.0]
}

test "a home lies a whole window back, and reaches one cycle a frame" {
  usual = limits_of(Framing { window: 4410, hop: 441 }, 44_100, 5, 50.0)
  long = limits_of(Framing { window: 1600, hop: 240 }, 8000, 3, 50.0)
  expect (usual.window_frames, usual.max_home_hz) == (10, 10.0)
  expect (long.window_frames, long.max_home_hz) == (7, 5.0)
}
