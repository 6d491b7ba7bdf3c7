// Decides which partial gets each of one frame's peaks.
import ./partial { Partial, PartialId, Point, peak_at }
import ./spectrum { Frame }

pub data Limits {
  max_gap: Size,  // the most frames in a row that a partial may be silent for
  max_glide: F64,  // the most cents from a partial's last peak, or from its home, to its next peak
  window_frames: Size,  // how many frames one instant of the sound can disturb
  max_home_hz: F64,  // the farthest from its home that a partial may return to
}

// Where a partial looks for its next peak.
pub type Aim = last_peak | home

// The contest for the peaks of `frames[frame]`, among the partials as they were before that frame.
pub type Contest {
  pub readonly frames: [Frame],
  pub readonly frame: Size,
  pub readonly partials: [Partial],
  pub readonly limits: Limits,
  pub readonly owners: List<PartialId?>,  // who has each peak so far
}

pub fn Contest.new(frames: [Frame], frame: Size, partials: [Partial], limits: Limits) -> Contest {
  Contest { frames, frame, partials, limits, owners: List.filled(frames[frame].peaks.size, none) }
}

pub fn Contest.free_peaks(self) -> List<Int> {
  List.filled_by(@owners.size, peak => peak).filter(peak => @owners[peak] is none)
}

fn Contest.home_of(self, id: PartialId) -> Point? {
  @partials[id].home_at(@frame, @limits.window_frames)
}

// A way to continue a partial with one of the frame's peaks. `seeker` is its position among the
// seekers.
type Link { seeker: Size, peak: Size, silent_frames: Int, cents: F64 }

// Offers each seeker the peaks just below and just above its aim, if they're near enough, and
// returns the best links first. Partials that were heard most recently go first, so that one which
// has missed a frame can't steal a peak from a tone that glides past it.
fn Contest.propose_links(self, seekers: [PartialId], aim: Aim) -> List<Link> {
  peaks = @frames[@frame].peaks
  var links = List<Link>()
  for seeker, id in seekers {
    (from, max_hz) = match aim {
      :last_peak => (@partials[id].last(), F64.infinity())
      :home => (@home_of(id) else continue, @limits.max_home_hz)
    }

    hz = peak_at(@frames, from).hz
    silent_frames = @partials[id].silence_before(@frame)
    above = peaks.partition_point(peak => peak.hz < hz)
    for peak in max(above - 1, 0)..min(above + 1, peaks.size) {
      if (peaks[peak].hz - hz).abs() > max_hz { continue }
      cents = 1200.0 * (peaks[peak].hz / hz).log2().abs()
      if cents <= @limits.max_glide { links.push(Link { seeker, peak, silent_frames, cents }) }
    }
  }

  // Two stable sorts by integers are faster than one by a pair. The cents' bits sort as they do.
  links.sort_by_int(link => Int(link.cents.bits()))
  links.sort_by_int(link => link.silent_frames)
  links
}

// Anyone may take a free peak. A partial that returns home may also take one from a partial that
// has no home.
fn Contest.can_take(self, peak: Size, aim: Aim) -> Bool {
  owner = @owners[peak] else return true
  aim is :home and @home_of(owner) is none
}

// Gives each seeker at most one peak that's near its aim, and returns those that got none.
pub fn Contest.award(edit self, seekers: [PartialId], aim: Aim) -> List<PartialId> {
  var unserved: List<PartialId?> = seekers.map(id => some(id))
  for link in @propose_links(seekers, aim) {
    if unserved[link.seeker] is not none and @can_take(link.peak, aim) {
      @owners[link.peak] = unserved[link.seeker].take()
    }
  }

  unserved.filter_map(id => id)
}
