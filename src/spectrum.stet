// Cuts a recording into overlapping frames, and finds the peaks in each frame's spectrum.
import math { tau }
import parallel
import ./fourier { Transform }
import ./wav { Recording, SampleRate }

// Power is the mean square of the samples, so a full-scale sine has 0.5. Energy is in hops of that
// power, and is the same number except in a frame that's moved inward from an end.
pub data Peak { hz: F64, power: F64, energy: F64 } where hz > 0.0

// The peaks go from low to high. `power` and `energy` are those of the whole frame, including
// what's in no peak.
pub data Frame { peaks: List<Peak>, power: F64, energy: F64 }

// How far below the recording's level to look for peaks, in decibels. Much deeper, and a pure tone
// would sprout false ones, where the window's side lobes add to those of the tone's mirror image.
pub type Floor = F64 where 0.0 < it <= 80.0, "has to be above 0 and at most 80"

// Frame n is `window` samples long. Its time is sample n * hop, which is its center except near an
// end of the recording.
pub data Framing { window: Size, hop: Size } where 1 <= hop < window

pub fn Framing.nearest_frame(self, sample: Size) -> Int { (sample + @hop / 2) / @hop }

fn Framing.frame_count(self, sample_count: Size) -> Int { @nearest_frame(sample_count) + 1 }

// Says that this many frames are enough to include the one that's nearest to the sample.
pub spec fn Framing.reaches(self, frame_count: Int, sample: Int) -> Bool {
  sample + @hop / 2 < frame_count * @hop
}

fn Framing.unmoved_start_of(self, frame: Int) -> Int { frame * @hop - @window / 2 }

// A frame that would hang over an end of the recording is moved inward. Padding it with silence
// would smear its peaks, and give wrong notes just where a trimmed recording has its attack.
fn Framing.start_of(self, frame: Int, sample_count: Size) -> Int {
  @unmoved_start_of(frame).clamp(0, sample_count - @window)
}

// The four-term Blackman-Harris window. Its side lobes are 92 dB down, so the leakage from a loud
// tone isn't taken for a quiet one.
fn window_weights(size: Size) -> List<F64> {
  List.filled_by(size, at => {
    angle = tau * F64(at - size / 2) / F64(size)
    0.35875 + 0.48829 * angle.cos() + 0.14128 * (2.0 * angle).cos() + 0.01168 * (3.0 * angle).cos()
  })
}

// Writes each sample times its weight. A constant offset isn't sound, so that's taken out first. It
// has to be the weighted mean, since a plain mean is swayed by a tone's unfinished last cycle.
fn apply_window(samples: [F32], weights: [F64], edit windowed: [F64]) {
  require weights.size == samples.size, windowed.size == samples.size

  // Counting from the first sample makes this exact for silence, which has no floor to hide an
  // error in rounding.
  first = F64(samples[0])
  total = math.sum_of_pairs(samples, weights, (sample, weight) => (F64(sample) - first) * weight)
  offset = first + total / math.sum(weights)
  for at, sample in samples { windowed[at] = (F64(sample) - offset) * weights[at] }
}

// Returns the power in each bin of the frame that begins at this sample. Powers are averaged over
// the channels, since mixing their samples would cancel a tone that reaches two microphones in
// opposite phase.
fn power_spectrum(
  recording: Recording,
  start: Int,
  weights: [F64],
  transform: Transform,
) -> List<F64> {
  scale = 2.0 / (F64(transform.size * recording.channels.size) * math.dot(weights, weights))
  var powers = List.filled(transform.size / 2 + 1, 0.0)
  var windowed = List.filled(transform.size, 0.0)
  for channel in recording.channels {
    apply_window(channel[start..start + weights.size], weights, edit windowed[..weights.size])
    for bin, square in transform.squared_magnitudes(windowed) { powers[bin] += square * scale }
  }

  // Every other bin also stands for its twin at a negative frequency.
  powers[0] /= 2.0
  powers[powers.size - 1] /= 2.0
  powers
}

// Returns the energy in each bin of a frame that's moved to `start`, at an end of the recording.
// Its own window all but misses the outermost samples, which hold most of a trimmed strike. So this
// weighs them as unmoved frames would if those went on past the end, and shares the result evenly
// among the frames that repeat at `start`.
fn end_energies(
  recording: Recording,
  framing: Framing,
  start: Int,
  weights: [F64],
  transform: Transform,
) -> List<F64> {
  frame_count = framing.frame_count(recording.size())
  beyond = framing.window / framing.hop
  var squares = List.filled(framing.window, 0.0), repeats = 0
  for frame in -beyond..frame_count + beyond {
    if framing.start_of(frame, recording.size()) != start { continue }
    if 0 <= frame < frame_count { repeats += 1 }
    moved_by = start - framing.unmoved_start_of(frame)
    for at in max(-moved_by, 0)..min(framing.window - moved_by, framing.window) {
      squares[at] += weights[at + moved_by].powi(2)
    }
  }

  hops_each = math.sum(squares) / math.dot(weights, weights) / F64(repeats)
  powers = power_spectrum(recording, start, squares.map(square => square.sqrt()), transform)
  powers.map(power => power * hops_each)
}

// Returns how far the true peak lies above the highest bin, from -0.5 to 0.5 bins, by fitting a
// parabola to the logarithms of that bin's power and its neighbors'.
fn offset_between_bins(below: F64, top: F64, above: F64) -> F64 {
  (rise, fall) = ((top / below).ln(), (top / above).ln())
  offset = (rise - fall) / (2.0 * (rise + fall))
  if offset.is_finite() { offset } else { 0.0 }  // No parabola fits a neighbor with no power.
}

// Splits the spectrum at its valleys into hills. A peak's power is that of its whole hill, which is
// right even for a tone that's smeared by a glide, and never counts a bin toward two peaks.
fn find_peaks(powers: [F64], energies: [F64], hz_per_bin: F64, least_power: F64) -> List<Peak> {
  var peaks = List<Peak>(), start = 0
  while start < powers.size {
    var top = start
    while top + 1 < powers.size and powers[top + 1] > powers[top] { top += 1 }
    var end = top + 1
    while end < powers.size and powers[end] <= powers[end - 1] { end += 1 }

    power = math.sum(powers[start..end])
    if 0 < top < powers.size - 1 and power >= least_power {
      bin = F64(top) + offset_between_bins(powers[top - 1], powers[top], powers[top + 1])
      peaks.push(Peak { hz: bin * hz_per_bin, power, energy: math.sum(energies[start..end]) })
    }

    start = end
  }

  peaks
}

// A tone that's nearer to 0 Hz or to half the sample rate than this many cycles a frame runs into
// its mirror image, and their joint peak would pass for another note.
const least_cycles = 2.7

fn Framing.can_measure(self, hz: F64, rate: SampleRate) -> Bool {
  margin = least_cycles * F64(rate) / F64(@window)
  margin <= hz <= F64(rate) / 2.0 - margin
}

// Each sample is measured from its channel's mean, since a constant offset isn't sound.
fn highest_sample(recording: Recording) -> F64 {
  var highest = 0.0
  for channel in recording.channels {
    offset = math.sum_of(channel, sample => F64(sample)) / F64(channel.size)
    for sample in channel { highest = max(highest, (F64(sample) - offset).abs()) }
  }

  highest
}

// Returns a frame for every moment of the recording, including its very end. It leaves out peaks
// that are more than `floor_db` below a sine as tall as the recording's highest sample.
pub fn find_frames(recording: Recording, framing: Framing, floor_db: Floor) -> List<Frame> {
  require framing.window <= recording.size()
  claim framing.reaches(result.size, recording.size())

  least_power = highest_sample(recording).powi(2) / 2.0 * 10.0.pow(-floor_db / 10.0)
  weights = window_weights(framing.window)
  transform = Transform(1 << (framing.window - 1).bit_width())
  hz_per_bin = F64(recording.rate) / F64(transform.size)
  last_start = recording.size() - framing.window
  head = end_energies(recording, framing, 0, weights, transform)
  tail = end_energies(recording, framing, last_start, weights, transform)
  parallel.filled_by(framing.frame_count(recording.size()), frame => {
    start = framing.start_of(frame, recording.size())
    powers = power_spectrum(recording, start, weights, transform)
    energies = if start == 0 {
      head[..]
    } else if start == last_start {
      tail[..]
    } else {
      powers[..]
    }

    var peaks = find_peaks(powers, energies, hz_per_bin, least_power)
    peaks.retain(peak => framing.can_measure(peak.hz, recording.rate))
    Frame { peaks, power: math.sum(powers), energy: math.sum(energies) }
  })
}
