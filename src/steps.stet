// Cuts a passage of a recording into steps of equal length.
import cli
import ./frame_times { FrameTimes, fits_in, samples_in }
import ./settings { Length }

pub data Timing {
  from: Length = 0s,     // where the passage starts
  to: Length? = none,    // where it ends (the recording's end by default)
  step: Length = 500ms,  // the length of a step, which is a quarter note in the score
}

pub Timing is cli.Cli

pub type Problem = past_end(to: Duration) | short_step | no_whole_step(to: Duration)

// A step is heard in `frame`. The frames whose times lie in it are `first_frame..end_frame`.
pub data Step { start: Length, frame: Size, first_frame: Int, end_frame: Int }

// A step has to be at least two hops long, so that the frame that's nearest to its middle always
// lies in it. Its notes' levels are measured in its own frames.
fn spans_two_hops(times: FrameTimes, length: Length) -> Bool {
  claim result == fits_in(2 * times.framing.hop, times.rate, length)

  samples_in(length, times.rate) >= 2 * times.framing.hop
}

// Says that the frame's time is earlier than the moment. Nothing is rounded.
spec fn is_before(times: FrameTimes, frame: Int, moment: Duration) -> Bool {
  frame * times.framing.hop * 1_000_000 < moment.micros() * times.rate
}

// Returns the first frame whose time is the moment or later, which may be past the last frame.
fn first_frame_from(times: FrameTimes, moment: Length) -> Int {
  claim is_before(times, result - 1, moment) and not is_before(times, result, moment)

  per_frame = i128(times.framing.hop) * 1_000_000
  Int((i128(moment.micros()) * times.rate + per_frame - 1) / per_frame)
}

// Returns the frame that's nearest to halfway between two moments. That may be on half a
// microsecond, which a Duration can't hold.
fn frame_between(times: FrameTimes, start: Length, end: Length) -> Size {
  claim every middle: Length {
    if middle - start == end - middle and not times.has_ended_by(middle) {
      result == times.frame_at(middle)
    }
  }

  times.framing.nearest_frame(Int((i128(start.micros()) + end.micros()) * times.rate / 2_000_000))
}

fn step_at(times: FrameTimes, start: Length, length: Length) -> Step {
  end = start + length
  Step {
    start,
    frame: frame_between(times, start, end),
    first_frame: first_frame_from(times, start),
    end_frame: first_frame_from(times, end),
  }
}

// Returns the whole steps that end by `timing.to`.
pub fn cut(times: FrameTimes, timing: Timing) -> List<Step> {
  spec from = timing.from.micros()
  spec length = timing.step.micros()
  spec end = timing.to else times.length()

  // Nothing else is refused.
  claim succeeds
    == (not times.has_ended_by(end)
      and spans_two_hops(times, timing.step)
      and from + length <= end.micros())

  // The steps follow one another from the start, and there's no room for another.
  claim if succeeds {
    every at, step in result { step.start.micros() == from + length * at }
  }

  claim if succeeds {
    from + length * result.size <= end.micros() < from + length * (result.size + 1)
  }

  // Each is heard in the frame that a chord at its middle would be.
  claim if succeeds and length % 2 == 0 {
    every step in result { step.frame == times.frame_at(step.start + timing.step / 2) }
  }

  to = timing.to else times.length()
  if times.frame_at(to) is none { fail Problem.past_end(to) }
  if not spans_two_hops(times, timing.step) { fail Problem.short_step }
  count = (to - timing.from) / timing.step
  if count < 1 { fail Problem.no_whole_step(to) }
  List.filled_by(count, at => step_at(times, timing.from + timing.step * at, timing.step))
}
