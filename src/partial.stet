// What a partial is, and the rules that partials keep.
import ./spectrum { Frame, Peak }

// Names a peak by its frame and its position among that frame's peaks.
pub data Point { frame: Size, peak: Size }

// One tone, from its birth to its last peak.
pub data Partial { points: List<Point> } where points.size > 0

// A partial's position in the list that holds it. That's in the order of birth while peaks are
// linked, and in the order of rank in an analysis.
pub type PartialId = Size

pub fn Partial.first(self) -> Point { @points[0] }
pub fn Partial.last(self) -> Point { @points[@points.size - 1] }

pub fn peak_at(frames: [Frame], point: Point) -> Peak { frames[point.frame].peaks[point.peak] }

pub fn Partial.silence_before(self, frame: Size) -> Int { frame - @last().frame - 1 }

pub fn Partial.can_take_peak_in(self, frame: Size, max_gap: Size) -> Bool {
  0 <= @silence_before(frame) <= max_gap
}

// A partial that has sounded for one of the two windows before this frame has a home, which is its
// peak from a window's worth of peaks ago. A click or a beat's lull that disturbs this frame was
// too far off to disturb that one, and the stray peaks that it makes are too few to have a home.
pub fn Partial.home_at(self, frame: Size, window_frames: Size) -> Point? {
  home = try @points.get(@points.size - window_frames)
  if frame - home.frame <= 2 * window_frames { home } else { none }
}

// A partial has faded once it has been silent for over a window. It then has no home, and gets a
// peak only if no partial that's been heard since wants it.
pub fn Partial.has_faded_by(self, frame: Size, window_frames: Size) -> Bool {
  @silence_before(frame) > window_frames
}

pub fn Partial.last_hz(self, frames: [Frame]) -> F64 { peak_at(frames, @last()).hz }

pub spec fn shares_no_peak(partials: [Partial]) -> Bool {
  every i, one in partials {
    every j, other in partials {
      if i != j {
        every point in one.points { not other.points.has(point) }
      }
    }
  }
}

pub spec fn has_one_peak_per_frame(partial: Partial) -> Bool {
  every later in 0..partial.points.size {
    every earlier in 0..later { partial.points[earlier].frame < partial.points[later].frame }
  }
}

pub spec fn has_no_gap_beyond(partial: Partial, max_gap: Int) -> Bool {
  every at in 1..partial.points.size {
    partial.points[at].frame - partial.points[at - 1].frame - 1 <= max_gap
  }
}

pub spec fn has_real_peaks(partial: Partial, frames: [Frame]) -> Bool {
  every point in partial.points {
    point.frame < frames.size and point.peak < frames[point.frame].peaks.size
  }
}
