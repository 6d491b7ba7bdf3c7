import ./sounds { noise, rate, samples_of, sine, sound, steady_tone }

// The bins are 7.8 Hz apart, and a sound of 200 ms has five frames.
const framing = Framing { window: 800, hop: 400 }

fn middle_frame(recording: Recording, floor_db: F64 = 60.0) -> Frame {
  find_frames(recording, framing, floor_db)[2]
}

type Tenths = Int where 600 <= it <= 39_000

test "a sine gives one peak, far finer than a bin, with all of its power" (tenths: Tenths) {
  hz = F64(tenths) / 10.0
  frame = middle_frame(sound(200ms, time => 0.5 * sine(hz, time)), floor_db: 80.0)
  expect frame.peaks.size == 1
  expect frame.peaks[0].hz.is_near(hz, 0.03)
  expect frame.peaks[0].power.is_near(0.125, 1e-5)
  expect frame.power.is_near(0.125, 1e-4)
}

type WindowMs = Int where 3 <= it <= 200
type Hundredths = Int where 1 <= it <= 800

// The tone is up to eight cycles a frame from 0 Hz or from half the rate. Near either, it runs into
// its mirror image.
test "a tone is found at its own pitch or not at all" (
  window_ms: WindowMs,
  distance: Hundredths,
  phase: u8,
) {
  window = window_ms * rate / 1000
  away = F64(distance) / 100.0 * F64(rate) / F64(window)
  hz = each(away, F64(rate) / 2.0 - away)
  recording = steady_tone(1ms * window_ms, rate, hz, F64(phase) / 256.0)
  peaks = find_frames(recording, Framing { window, hop: window / 2 }, 60.0)[0].peaks
  for peak in peaks { expect 1200.0 * (peak.hz / hz).log2().abs() < 25.0 }
  if distance >= 300 { expect peaks.size == 1 }
}

test "tones 40 Hz apart are told apart" {
  peaks = middle_frame(sound(200ms, time => sine(500.0, time) + sine(540.0, time))).peaks
  expect peaks.map(peak => peak.hz.round()) == [500.0, 540.0]
}

test "the first and last frames are as sharp as the others" {
  recording = sound(200ms, time => 0.6 * sine(259.0, time) + sine(313.0, time))
  for frame in find_frames(recording, framing, 60.0) {
    expect frame.peaks.map(peak => peak.hz.round()) == [259.0, 313.0]
  }
}

test "the floor is measured from the recording's own level" {
  gain = each(1.0, 1e-4, 1e30)
  recording = sound(200ms, time => gain * (sine(300.0, time) + 0.01 * sine(1100.0, time)))
  expect middle_frame(recording, floor_db: 41.0).peaks.size == 2
  expect middle_frame(recording, floor_db: 39.0).peaks.size == 1
}

test "the recording's level is its farthest sample from the mean, in any channel and either way" {
  var channels = List.filled(3, samples_of(8ms, _ => 0.25))
  channels[each(0..3)][each(0, 40, 63)] += each(0.5, -0.5)

  // The spike draws the mean of the 64 samples toward itself.
  expect highest_sample(Recording { rate, channels }) == 0.5 - 0.5 / 64.0
}

// Averaging over two channels takes 3 dB from each tone, so the quiet one is 43 dB down.
test "a loud channel sets the floor for a quiet one" {
  var channels: List<List<F32>> = [
    samples_of(200ms, time => sine(300.0, time)),
    samples_of(200ms, time => 0.01 * sine(1100.0, time)),
  ]

  if each(false, true) { channels.reverse() }
  expect middle_frame(Recording { rate, channels }, floor_db: 44.0).peaks.size == 2
  expect middle_frame(Recording { rate, channels }, floor_db: 42.0).peaks.size == 1
}

test "channels in opposite phase don't cancel" {
  left = samples_of(200ms, time => sine(440.0, time))
  frame = middle_frame(Recording { rate, channels: [left, left.map(sample => -sample)] })
  expect frame.peaks.size == 1
  expect frame.peaks[0].power.is_near(0.5, 1e-5)
}

test "every channel counts equally" {
  channels: List<List<F32>> =
    [300.0, 700.0, 1100.0].map(hz => { samples_of(200ms, time => sine(hz, time)) })

  peaks = middle_frame(Recording { rate, channels }).peaks
  expect peaks.map(peak => peak.hz.round()) == [300.0, 700.0, 1100.0]
  for peak in peaks { expect peak.power.is_near(0.5 / 3.0, 1e-5) }
}

// Shares are measured against this power. It's worked out here from the samples, with no transform.
test "a frame's power is the weighted mean square of the samples around its time" (
  seed: Int,
  extra: u8,
) {
  (window, recording) = (2 + Int(extra), noise(40ms, seed))
  (hop, weights) = (window / 2, window_weights(window))
  for at, frame in find_frames(recording, Framing { window, hop }, 80.0) {
    start = min(max(at * hop - window / 2, 0), 320 - window)
    samples = recording.channels[0][start..start + window].map(sample => F64(sample))
    mean = math.dot(samples, weights) / math.sum(weights)
    windowed = List.filled_by(window, k => (samples[k] - mean) * weights[k])
    expect frame.power.is_near(math.dot(windowed, windowed) / math.dot(weights, weights), 1e-12)
  }
}

test "silence has no peaks and no power, even with a constant offset" {
  offset = each(0.0, 0.3, -1.0 / 128.0, 0.7)
  frames = find_frames(sound(200ms, _ => offset), framing, 80.0)
  expect frames.size == 5
  for frame in frames { expect frame.peaks.is_empty() and frame.power == 0.0 }
}

// Returns a channel of noise for each offset, in steps that an F32 holds exactly.
fn shifted_noise(seed: Int, offsets: [i8]) -> Recording {
  channels = List.filled_by(offsets.size, at => {
    noise(40ms, seed ^ at).channels[0].map(sample => {
      (256.0 * sample).round() / 32_768.0 + F32(offsets[at]) / 128.0
    })
  })

  Recording { rate, channels }
}

// The floor is among the peaks of the noise, so any move of it gains or loses some.
test "constant offsets change no frame" (seed: Int, left: i8, right: i8) {
  short = Framing { window: 160, hop: 80 }
  centered = find_frames(shifted_noise(seed, [0, 0]), short, 15.0)
  expect centered.any(frame => not frame.peaks.is_empty())
  for at, frame in find_frames(shifted_noise(seed, [left, right]), short, 15.0) {
    expect frame.power.is_near(centered[at].power, 1e-15)
    expect frame.peaks.size == centered[at].peaks.size
    for k, peak in frame.peaks {
      expect peak.hz.is_near(centered[at].peaks[k].hz, 1e-6)
      expect peak.power.is_near(centered[at].peaks[k].power, 1e-15)
    }
  }
}

test "a tone's unfinished last cycle isn't taken for a rumble" {
  hz = each(60.1, 63.0, 102.5)
  expect middle_frame(sound(200ms, time => sine(hz, time)), floor_db: 80.0).peaks.size == 1
}

test "a frame is centered on its time" {
  click = sound(200ms, time => if time == 0.1 { 1.0 } else { 0.0 })
  expect find_frames(click, framing, 60.0).find_max_by(frame => frame.power) == 2
}

test "a peak with an empty bin beside it stays on its own bin" {
  expect find_peaks([0.0, 4.0, 1.0, 0.0], [1.0; 4], 10.0, 0.0)
    == [Peak { hz: 10.0, power: 5.0, energy: 4.0 }]
}

test "a flat top is one peak, half way along" {
  expect find_peaks([1.0, 4.0, 4.0, 1.0], [1.0; 4], 10.0, 0.0)
    == [Peak { hz: 15.0, power: 10.0, energy: 4.0 }]
}

test "peaks are in order, and never hold more power or energy than their frame" (
  seed: Int,
  extra: u8,
) {
  window = 2 + Int(extra)
  for frame in find_frames(noise(40ms, seed), Framing { window, hop: window - 1 }, 80.0) {
    expect frame.peaks.map(peak => peak.hz).is_sorted()
    expect math.sum_of(frame.peaks, peak => peak.power) <= frame.power * (1.0 + 1e-12)
    expect math.sum_of(frame.peaks, peak => peak.energy) <= frame.energy * (1.0 + 1e-12)
  }
}
