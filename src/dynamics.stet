// Measures how loud a note is in a step, and names that as a dynamic.
import math
import ./analysis { Analysis }
import ./partial { Partial }
import ./steps { Step }

pub type Dynamic = ff | f | mf | mp | p | pp | ppp

const decibels_each = 6.0

// Returns the mean power of the partial's peaks in the step. It has to have one there.
pub fn level(analysis: Analysis, partial: Partial, step: Step) -> F64 {
  first = partial.points.partition_point(point => point.frame < step.first_frame)
  end = partial.points.partition_point(point => point.frame < step.end_frame)
  if first >= end { panic("a step is heard in one of its own frames") }
  math.sum_of(partial.points[first..end], point => analysis.peak_at(point).power) / F64(end - first)
}

// Both levels are powers.
pub fn Dynamic.of(power: F64, highest: F64) -> Dynamic {
  below = 10.0 * (highest / power).log10()
  Dynamic.all.first_where(dynamic => below < decibels_each * F64(Int(dynamic) + 1)) else :ppp
}
