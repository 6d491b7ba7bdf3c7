// Turns a recording into its partials, ranked by energy.
import math
import ./contest { Limits }
import ./frame_times { FrameTimes, fits_in, samples_in, whole_samples }
import ./partial {
  Partial, Point, has_no_gap_beyond, has_one_peak_per_frame, has_real_peaks, peak_at,
  shares_no_peak,
}
import ./ranking
import ./settings { Settings }
import ./spectrum { Frame, Framing, Peak }
import ./tracking
import ./wav { Recording, SampleRate }

pub table Problem | message: Str {
  too_short       | "the recording is shorter than one frame, so try a shorter --window"
  no_hop          | "the hop is less than one sample, so try a longer --hop or --window"
  no_overlap      | "frames have to overlap, so --hop has to be shorter than --window"
}

// A partial's rank is its id, which is its position in `partials`, plus 1.
pub type Analysis {
  pub readonly times: FrameTimes,
  pub readonly max_gap: Size,
  pub readonly frames: List<Frame>,
  pub readonly partials: List<Partial>,
  pub readonly total_energy: F64,  // This includes what's in no partial.
}
  claim shares_no_peak(@partials)
  claim every partial in @partials { has_one_peak_per_frame(partial) }
  claim every partial in @partials { has_no_gap_beyond(partial, @max_gap) }
  claim every partial in @partials { has_real_peaks(partial, @frames) }
  claim @times.frame_count == @frames.size

// Says that no partial resumes after a silence that's longer than `gap`. Each frame in which it has
// no peak is one hop of silence.
spec fn Analysis.keeps_gap(self, gap: Duration) -> Bool {
  every partial in @partials {
    every at in 1..partial.points.size {
      silent_frames = partial.points[at].frame - partial.points[at - 1].frame - 1
      fits_in(silent_frames * @times.framing.hop, @times.rate, gap)
    }
  }
}

fn choose_framing(recording: Recording, settings: Settings) -> Framing {
  window = samples_in(settings.window, recording.rate)
  hop = samples_in(settings.hop_or_default(), recording.rate)
  if window > recording.size() { fail Problem.too_short }
  if hop == 0 { fail Problem.no_hop }
  if hop >= window { fail Problem.no_overlap }
  Framing { window: Int(window), hop: Int(hop) }
}

// A peak within one cycle a frame of a partial's home can't be another tone that sounded beside it,
// since a frame can't tell such close tones apart.
fn limits_of(framing: Framing, rate: SampleRate, max_gap: Size, max_glide: F64) -> Limits {
  claim result.max_gap == max_gap and identical(result.max_glide, max_glide)

  Limits {
    max_gap,
    max_glide,
    window_frames: framing.window.ceil_div(framing.hop),
    max_home_hz: F64(rate) / F64(framing.window),
  }
}

pub fn analyze(recording: Recording, settings: Settings) -> Analysis {
  // The defaults are spelled out again here, so that a slip in settings.stet breaks a claim.
  spec window_asked = whole_samples(settings.window, recording.rate)
  spec hop_asked = whole_samples(settings.hop else (settings.window / 10), recording.rate)
  spec gap_asked = settings.gap else (settings.window / 2)
  spec length_asked = whole_samples(settings.min_length else settings.window, recording.rate)

  // The frames have to fit in the recording and overlap, and nothing else is refused.
  claim succeeds == (1 <= hop_asked < window_asked <= recording.size())

  // The frames are those that the settings ask for.
  claim if succeeds {
    result.times.rate == recording.rate
      and result.times.sample_count == recording.size()
      and result.times.framing.window == window_asked
      and result.times.framing.hop == hop_asked
  }

  // A partial that's silent beyond the gap that was asked for never resumes.
  claim if succeeds { result.keeps_gap(gap_asked) }

  // Nor is the limit any stricter than was asked for.
  claim if succeeds and result.max_gap < result.frames.size {
    not fits_in((result.max_gap + 1) * result.times.framing.hop, recording.rate, gap_asked)
  }

  // The partials are all those that sound for long enough, at the floor and the glide that were
  // asked for.
  claim if succeeds {
    limits = limits_of(result.times.framing, recording.rate, result.max_gap, settings.glide)
    linked = tracking.link_peaks(result.frames, limits)
    identical(result.frames, spectrum.find_frames(recording, result.times.framing, settings.floor))
      and is_permutation(
        result.partials,
        linked.filter(partial => partial.points.size * hop_asked >= length_asked),
      )
  }

  // No partial has more energy than one that's ranked above it.
  claim if succeeds {
    every lower in 0..result.partials.size {
      every higher in 0..lower {
        not (result.energy_of(result.partials[lower]) > result.energy_of(result.partials[higher]))
      }
    }
  }

  framing = choose_framing(recording, settings)
  frames = spectrum.find_frames(recording, framing, settings.floor)

  // No gap can have more frames than the recording has.
  gap = samples_in(settings.gap_or_default(), recording.rate)
  max_gap = Int(min(gap / framing.hop, frames.size))
  limits = limits_of(framing, recording.rate, max_gap, settings.glide)
  var partials = tracking.link_peaks(frames, limits)

  min_length = samples_in(settings.min_length_or_default(), recording.rate)
  ranking.drop_short(edit partials, framing.hop, min_length)
  ranking.rank(edit partials, frames)
  Analysis {
    times: FrameTimes(recording, framing, frames.size),
    max_gap,
    total_energy: math.sum_of(frames, frame => frame.energy),
    frames,
    partials,
  }
}

pub fn Analysis.peak_at(self, point: Point) -> Peak { peak_at(@frames, point) }

pub fn Analysis.energy_of(self, partial: Partial) -> F64 { ranking.energy(@frames, partial) }

// Returns the partial's mean frequency, in which its loud peaks count for the most.
pub fn Analysis.mean_hz(self, partial: Partial) -> F64 {
  weighted = math.sum_of(partial.points, point => @peak_at(point).hz * @peak_at(point).power)
  weighted / math.sum_of(partial.points, point => @peak_at(point).power)
}
