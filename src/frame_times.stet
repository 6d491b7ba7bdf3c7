// Converts between times, samples and frames.
import ./settings { Length }
import ./spectrum { Framing }
import ./wav { Recording, SampleRate }

// Returns the number of whole samples in a length of time.
pub fn samples_in(length: Length, rate: SampleRate) -> i128 {
  i128(length.micros()) * rate / 1_000_000
}

// Says that this many samples take no longer than `length`. Nothing is rounded.
pub spec fn fits_in(samples: Int, rate: Int, length: Duration) -> Bool {
  samples * 1_000_000 <= length.micros() * rate
}

// Returns the most samples that fit in `length`.
pub spec fn whole_samples(length: Length, rate: SampleRate) -> Int {
  claim fits_in(result, rate, length) and not fits_in(result + 1, rate, length)

  length.micros() * rate / 1_000_000
}

// Where the frames of one recording lie in time.
pub type FrameTimes {
  pub readonly rate: SampleRate,
  pub readonly sample_count: Size,
  pub readonly framing: Framing,
  pub readonly frame_count: Size,
}
  claim @framing.reaches(@frame_count, @sample_count)

pub fn FrameTimes.new(recording: Recording, framing: Framing, frame_count: Size) -> FrameTimes {
  proved require framing.reaches(frame_count, recording.size())

  FrameTimes { rate: recording.rate, sample_count: recording.size(), framing, frame_count }
}

pub fn FrameTimes.seconds_at(self, frame: Size) -> F64 { F64(frame * @framing.hop) / F64(@rate) }

pub fn FrameTimes.length(self) -> Duration { 1s * @sample_count / @rate }

pub spec fn FrameTimes.has_ended_by(self, moment: Length) -> Bool {
  whole_samples(moment, @rate) > @sample_count
}

// Says that there's such a frame, and that its time is within half a hop of the moment's sample.
pub spec fn FrameTimes.is_nearest_frame(self, frame: Int, moment: Length) -> Bool {
  distance = (frame * @framing.hop - whole_samples(moment, @rate)).abs()
  0 <= frame < @frame_count and 2 * distance <= @framing.hop
}

// Returns the frame that's nearest to the moment, or none if the recording has ended by then.
pub fn FrameTimes.frame_at(self, moment: Length) -> Size? {
  claim (result is none) == @has_ended_by(moment)
  claim if result is some(frame) { @is_nearest_frame(frame, moment) }

  sample = samples_in(moment, @rate)
  if sample > @sample_count { return none }
  @framing.nearest_frame(Int(sample))
}
