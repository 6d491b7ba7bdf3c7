// Decides which partials are kept, and in what order.
import math
import ./partial { Partial, peak_at, shares_no_peak }
import ./spectrum { Frame }

pub fn energy(frames: [Frame], partial: Partial) -> F64 {
  math.sum_of(partial.points, point => peak_at(frames, point).energy)
}

// `min_length` is in samples, and each peak stands for one hop of sound.
pub fn drop_short(edit partials: List<Partial>, hop: Size, min_length: i128) {
  claim partials == (old partials).filter(partial => partial.points.size * hop >= min_length)
  claim if shares_no_peak(old partials) { shares_no_peak(partials) }

  partials.retain(partial => i128(partial.points.size) * hop >= min_length)
}

// Puts the strongest first.
pub fn rank(edit partials: List<Partial>, frames: [Frame]) {
  claim is_permutation(partials, old partials)
  claim if shares_no_peak(old partials) { shares_no_peak(partials) }
  claim every lower in 0..partials.size {
    every higher in 0..lower {
      not (energy(frames, partials[lower]) > energy(frames, partials[higher]))
    }
  }

  partials.sort_by(partial => -energy(frames, partial))
}
