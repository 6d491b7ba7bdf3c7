// Cuts a passage of a recording into steps of equal length.
import cli
import ./analysis { Analysis }
import ./settings { Length }

pub data Timing {
  from: Length = 0s,     // where the passage starts
  to: Length? = none,    // where it ends (the recording's end by default)
  step: Length = 500ms,  // the length of a step, which is a quarter note in the score
}

pub Timing is cli.Cli

pub type Problem = past_end(to: Duration) | short_step | no_whole_step(to: Duration)

// A step is heard in `frame`. The frames whose times lie in it are `first_frame..end_frame`.
pub data Step { start: Length, frame: Size, first_frame: Int, end_frame: Int }

fn step_at(analysis: Analysis, start: Length, length: Length) -> Step {
  end = start + length
  Step {
    start,
    frame: analysis.frame_between(start, end),
    first_frame: analysis.first_frame_from(start),
    end_frame: analysis.first_frame_from(end),
  }
}

// Returns the whole steps that end by `timing.to`.
pub fn cut(analysis: Analysis, timing: Timing) -> List<Step> {
  spec from = timing.from.micros()
  spec length = timing.step.micros()
  spec end = timing.to else analysis.length()

  // Nothing else is refused.
  claim succeeds
    == (not analysis.has_ended_by(end)
      and analysis.spans_hops(timing.step, 2)
      and from + length <= end.micros())

  // The steps follow one another from the start, and there's no room for another.
  claim if succeeds {
    every at, step in result { step.start.micros() == from + length * at }
  }

  claim if succeeds {
    from + length * result.size <= end.micros() < from + length * (result.size + 1)
  }

  // Each is heard in the frame that a chord at its middle would be.
  claim if succeeds and length % 2 == 0 {
    every step in result {
      step.frame == analysis.frame_at(step.start + timing.step / 2)
    }
  }

  to = timing.to else analysis.length()
  if analysis.frame_at(to) is none { fail Problem.past_end(to) }
  if not analysis.spans_hops(timing.step, 2) { fail Problem.short_step }
  count = (to - timing.from) / timing.step
  if count < 1 { fail Problem.no_whole_step(to) }
  List.filled_by(count, at => step_at(analysis, timing.from + timing.step * at, timing.step))
}
