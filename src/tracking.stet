// Links the peaks of successive frames into partials.
import ./contest { Contest, Limits }
import ./partial {
  Partial, PartialId, Point, has_no_gap_beyond, has_one_peak_per_frame, has_real_peaks,
  shares_no_peak,
}
import ./spectrum { Frame }
import ./waiting { Waiting }

pub spec fn peak_total(partials: [Partial]) -> Int { partials.sum(partial => partial.points.size) }

// Says that the partials keep every rule, and hold no peak from `frame_count` on.
spec fn is_valid_before(
  partials: [Partial],
  frames: [Frame],
  frame_count: Int,
  max_gap: Int,
) -> Bool {
  shares_no_peak(partials) and every partial in partials {
    has_one_peak_per_frame(partial)
      and has_no_gap_beyond(partial, max_gap)
      and has_real_peaks(partial, frames)
      and every point in partial.points { point.frame < frame_count }
  }
}

// Gives each of a frame's peaks to its owner, if that may take it, or else to a new partial. The
// rules are all kept here, so they hold whatever owners are chosen.
fn add_frame(
  edit partials: List<Partial>,
  frames: [Frame],
  frame: Size,
  owners: [PartialId?],
  max_gap: Size,
) {
  proved require is_valid_before(partials, frames, frame, max_gap)
  claim is_valid_before(partials, frames, frame + 1, max_gap)
  claim peak_total(partials) == peak_total(old partials) + frames[frame].peaks.size

  for peak in 0..frames[frame].peaks.size {
    invariant every partial in partials {
      every point in partial.points {
        if point.frame == frame { point.peak < peak }
      }
    }

    if owners[peak] is some(owner) and partials[owner].can_take_peak_in(frame, max_gap) {
      partials[owner].points.push(Point { frame, peak })
    } else {
      partials.push(Partial { points: [Point { frame, peak }] })
    }
  }
}

// Returns the partials in the order of their births.
pub fn link_peaks(frames: [Frame], limits: Limits) -> List<Partial> {
  claim shares_no_peak(result)
  claim every partial in result { has_one_peak_per_frame(partial) }
  claim every partial in result { has_no_gap_beyond(partial, limits.max_gap) }
  claim every partial in result { has_real_peaks(partial, frames) }

  // No peak is lost.
  claim peak_total(result) == frames.sum(frame => frame.peaks.size)

  var partials = List<Partial>(), waiting = Waiting()
  for frame in 0..frames.size {
    var contest = Contest(frames, frame, partials, limits)
    waiting.advance(contest)

    // Recent partials go on first, then faded ones resume, and then those that got lost go home.
    lost = contest.award(waiting.recent, :last_peak)
    waiting.revive(edit contest)
    _ = contest.award(lost, :home)
    owners = contest.owners

    first_born = partials.size
    add_frame(edit partials, frames, frame, owners, limits.max_gap)
    waiting.add_newborn(first_born, partials.size)
  }

  partials
}
