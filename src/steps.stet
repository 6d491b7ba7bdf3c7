// Cuts a passage of a recording into steps of equal length.
import cli
import ./analysis { Analysis, Length }

pub data Timing {
  from: Length = 0s,     // where the passage starts
  to: Length? = none,    // where it ends (the recording's end by default)
  step: Length = 500ms,  // the length of a step, which is a quarter note in the score
}

pub Timing is cli.Cli

pub type Problem = past_end(to: Duration) | short_step | no_whole_step(to: Duration)

// A step is heard in `frame`. The frames whose times lie in it are `first_frame..end_frame`.
pub data Step { start: Length, frame: Size, first_frame: Int, end_frame: Int }

fn step_at(sound: Analysis, start: Length, length: Length) -> Step {
  end = start + length
  Step {
    start,
    frame: sound.frame_between(start, end),
    first_frame: sound.first_frame_from(start),
    end_frame: sound.first_frame_from(end),
  }
}

// Returns the whole steps that end by `timing.to`.
pub fn cut(sound: Analysis, timing: Timing) -> List<Step> {
  to = timing.to else sound.length()
  if sound.frame_at(to) is none { fail Problem.past_end(to) }
  if not sound.spans_hops(timing.step, 2) { fail Problem.short_step }
  count = (to - timing.from) / timing.step
  if count < 1 { fail Problem.no_whole_step(to) }
  List.filled_by(count, at => step_at(sound, timing.from + timing.step * at, timing.step))
}
