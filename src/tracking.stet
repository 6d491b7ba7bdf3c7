// Links the peaks of successive frames into partials.
import ./spectrum { Frame, Peak }

// Names a peak by its frame and its position among that frame's peaks.
pub data Point { frame: Size, peak: Size }

// One tone, from its birth to its last peak.
pub data Partial { points: List<Point> } where points.size > 0

pub fn Partial.first(self) -> Point { @points[0] }
pub fn Partial.last(self) -> Point { @points[@points.size - 1] }

pub fn peak_at(frames: [Frame], point: Point) -> Peak { frames[point.frame].peaks[point.peak] }

// `max_gap` is the most frames in a row that a partial may be silent for, and `max_glide` is the
// most cents that it may move from one of its peaks to the next.
pub data Limits { max_gap: Size, max_glide: F64 }

pub spec fn shares_no_peak(partials: [Partial]) -> Bool {
  every i, one in partials {
    every j, other in partials {
      if i != j {
        every point in one.points { not other.points.has(point) }
      }
    }
  }
}

pub spec fn has_one_peak_per_frame(partial: Partial) -> Bool {
  every later in 0..partial.points.size {
    every earlier in 0..later { partial.points[earlier].frame < partial.points[later].frame }
  }
}

pub spec fn has_no_gap_beyond(partial: Partial, max_gap: Int) -> Bool {
  every at in 1..partial.points.size {
    partial.points[at].frame - partial.points[at - 1].frame - 1 <= max_gap
  }
}

pub spec fn has_real_peaks(partial: Partial, frames: [Frame]) -> Bool {
  every point in partial.points {
    point.frame < frames.size and point.peak < frames[point.frame].peaks.size
  }
}

pub spec fn peak_total(partials: [Partial]) -> Int { partials.sum(partial => partial.points.size) }

// Says that the partials keep every rule, and hold no peak from `frame_count` on.
spec fn is_valid_before(
  partials: [Partial],
  frames: [Frame],
  frame_count: Int,
  max_gap: Int,
) -> Bool {
  shares_no_peak(partials) and every partial in partials {
    has_one_peak_per_frame(partial)
      and has_no_gap_beyond(partial, max_gap)
      and has_real_peaks(partial, frames)
      and every point in partial.points { point.frame < frame_count }
  }
}

// A way to continue a partial with one of the current frame's peaks.
type Link { partial: Size, peak: Size, silent_frames: Int, cents: F64 }

fn Partial.can_take_peak_in(self, frame: Size, max_gap: Size) -> Bool {
  0 <= frame - @last().frame - 1 <= max_gap
}

// Offers each open partial the peaks just below and just above it, and returns the best links
// first. Partials that were heard most recently go first, so that a faded one can't steal a peak
// from a tone that glides past it.
fn propose_links(
  frames: [Frame],
  frame: Size,
  partials: [Partial],
  open: [Size],
  max_glide: F64,
) -> List<Link> {
  peaks = frames[frame].peaks
  var links = List<Link>()
  for partial in open {
    last = partials[partial].last()
    hz = peak_at(frames, last).hz
    above = peaks.partition_point(peak => peak.hz < hz)
    for peak in max(above - 1, 0)..min(above + 1, peaks.size) {
      cents = 1200.0 * (peaks[peak].hz / hz).log2().abs()
      if cents <= max_glide {
        links.push(Link { partial, peak, silent_frames: frame - last.frame - 1, cents })
      }
    }
  }

  links.sort_by(link => (link.silent_frames, link.cents))
  links
}

// Gives each of a frame's peaks to the first partial in `links` that may take it, or else to a new
// one. The rules are all kept here, so they hold whatever links are proposed.
fn add_frame(
  edit partials: List<Partial>,
  frames: [Frame],
  frame: Size,
  links: [Link],
  max_gap: Size,
) {
  proved require is_valid_before(partials, frames, frame, max_gap)
  claim is_valid_before(partials, frames, frame + 1, max_gap)
  claim peak_total(partials) == peak_total(old partials) + frames[frame].peaks.size

  peak_count = frames[frame].peaks.size
  var is_taken = List.filled(peak_count, false)
  for link in links {
    invariant peak_total(partials) == peak_total(old partials) + is_taken.count_of(true)
    invariant is_valid_before(partials, frames, frame + 1, max_gap)
    invariant every partial in partials {
      every point in partial.points {
        if point.frame == frame { is_taken[point.peak] }
      }
    }

    if not is_taken[link.peak] and partials[link.partial].can_take_peak_in(frame, max_gap) {
      partials[link.partial].points.push(Point { frame, peak: link.peak })
      is_taken[link.peak] = true
    }
  }

  for peak in 0..peak_count {
    invariant peak_total(partials)
      == peak_total(old partials) + peak + is_taken[peak..].count_of(true)
    invariant is_valid_before(partials, frames, frame + 1, max_gap)
    invariant every partial in partials {
      every point in partial.points {
        if point.frame == frame { is_taken[point.peak] or point.peak < peak }
      }
    }

    if not is_taken[peak] { partials.push(Partial { points: [Point { frame, peak }] }) }
  }
}

// Returns the partials in the order of their births.
pub fn link_peaks(frames: [Frame], limits: Limits) -> List<Partial> {
  claim shares_no_peak(result)
  claim every partial in result { has_one_peak_per_frame(partial) }
  claim every partial in result { has_no_gap_beyond(partial, limits.max_gap) }
  claim every partial in result { has_real_peaks(partial, frames) }

  // No peak is lost.
  claim peak_total(result) == frames.sum(frame => frame.peaks.size)

  var partials = List<Partial>()
  var open = List<Size>()  // These are the partials that may still go on.
  for frame in 0..frames.size {
    open.retain(partial => partials[partial].can_take_peak_in(frame, limits.max_gap))
    links = propose_links(frames, frame, partials, open, limits.max_glide)
    first_born = partials.size
    add_frame(edit partials, frames, frame, links, limits.max_gap)
    for partial in first_born..partials.size { open.push(partial) }
  }

  partials
}
