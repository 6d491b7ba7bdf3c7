// Links the peaks of successive frames into partials.
import ./faded { Faded }
import ./spectrum { Frame, Peak }

// Names a peak by its frame and its position among that frame's peaks.
pub data Point { frame: Size, peak: Size }

// One tone, from its birth to its last peak.
pub data Partial { points: List<Point> } where points.size > 0

pub fn Partial.first(self) -> Point { @points[0] }
pub fn Partial.last(self) -> Point { @points[@points.size - 1] }

pub fn peak_at(frames: [Frame], point: Point) -> Peak { frames[point.frame].peaks[point.peak] }

pub data Limits {
  max_gap: Size,  // the most frames in a row that a partial may be silent for
  max_glide: F64,  // the most cents from a partial's last peak, or from its home, to its next peak
  window_frames: Size,  // how many frames one instant of the sound can disturb
  max_home_hz: F64,  // the farthest from its home that a partial may return to
}

pub spec fn shares_no_peak(partials: [Partial]) -> Bool {
  every i, one in partials {
    every j, other in partials {
      if i != j {
        every point in one.points { not other.points.has(point) }
      }
    }
  }
}

pub spec fn has_one_peak_per_frame(partial: Partial) -> Bool {
  every later in 0..partial.points.size {
    every earlier in 0..later { partial.points[earlier].frame < partial.points[later].frame }
  }
}

pub spec fn has_no_gap_beyond(partial: Partial, max_gap: Int) -> Bool {
  every at in 1..partial.points.size {
    partial.points[at].frame - partial.points[at - 1].frame - 1 <= max_gap
  }
}

pub spec fn has_real_peaks(partial: Partial, frames: [Frame]) -> Bool {
  every point in partial.points {
    point.frame < frames.size and point.peak < frames[point.frame].peaks.size
  }
}

pub spec fn peak_total(partials: [Partial]) -> Int { partials.sum(partial => partial.points.size) }

// Says that the partials keep every rule, and hold no peak from `frame_count` on.
spec fn is_valid_before(
  partials: [Partial],
  frames: [Frame],
  frame_count: Int,
  max_gap: Int,
) -> Bool {
  shares_no_peak(partials) and every partial in partials {
    has_one_peak_per_frame(partial)
      and has_no_gap_beyond(partial, max_gap)
      and has_real_peaks(partial, frames)
      and every point in partial.points { point.frame < frame_count }
  }
}

// A way to continue a partial with one of the current frame's peaks. `seeker` is the partial's
// position among those that seek a peak.
type Link { seeker: Size, peak: Size, silent_frames: Int, cents: F64 }

fn Partial.silence_before(self, frame: Size) -> Int { frame - @last().frame - 1 }

fn Partial.can_take_peak_in(self, frame: Size, max_gap: Size) -> Bool {
  0 <= @silence_before(frame) <= max_gap
}

// A partial that has sounded for one of the two windows before this frame has a home, which is its
// peak from a window's worth of peaks ago. A click or a beat's lull that disturbs this frame was
// too far off to disturb that one, and the stray peaks that it makes are too few to have a home.
fn Partial.home_at(self, frame: Size, window_frames: Size) -> Point? {
  home = try @points.get(@points.size - window_frames)
  if frame - home.frame <= 2 * window_frames { home } else { none }
}

// A partial that's been silent for this long has no home, and gets a peak only if no partial that's
// been heard since wants it.
fn Partial.has_faded_by(self, frame: Size, window_frames: Size) -> Bool {
  @silence_before(frame) > window_frames
}

fn Partial.last_hz(self, frames: [Frame]) -> F64 { peak_at(frames, @last()).hz }

// Offers each seeker the peaks just below and just above its `origin`, if they're near enough, and
// returns the best links first. Partials that were heard most recently go first, so that a faded
// one can't steal a peak from a tone that glides past it.
fn propose_links(
  frames: [Frame],
  frame: Size,
  partials: [Partial],
  seekers: [Size],
  max_cents: F64,
  max_hz: F64,
  origin: fn(Partial) -> Point?,
) -> List<Link> {
  peaks = frames[frame].peaks
  var links = List<Link>()
  for seeker, partial in seekers {
    from = origin(partials[partial]) else continue
    hz = peak_at(frames, from).hz
    silent_frames = partials[partial].silence_before(frame)
    above = peaks.partition_point(peak => peak.hz < hz)
    for peak in max(above - 1, 0)..min(above + 1, peaks.size) {
      if (peaks[peak].hz - hz).abs() > max_hz { continue }
      cents = 1200.0 * (peaks[peak].hz / hz).log2().abs()
      if cents <= max_cents { links.push(Link { seeker, peak, silent_frames, cents }) }
    }
  }

  // Two stable sorts by integers are faster than one by a pair. The cents' bits sort as they do.
  links.sort_by_int(link => Int(link.cents.bits()))
  links.sort_by_int(link => link.silent_frames)
  links
}

// Gives the seekers free peaks that are near their last ones, and returns those that got none.
// `owners` has the partial that each of the frame's peaks has been given to.
fn go_on(
  edit owners: [Size?],
  frames: [Frame],
  frame: Size,
  partials: [Partial],
  seekers: [Size],
  limits: Limits,
) -> List<Size> {
  links = propose_links(
    frames,
    frame,
    partials,
    seekers,
    limits.max_glide,
    F64.infinity(),
    partial => partial.last(),
  )

  var waiting: List<Size?> = seekers.map(partial => some(partial))
  for link in links {
    if owners[link.peak] is none { owners[link.peak] = waiting[link.seeker].take() }
  }

  waiting.filter_map(partial => partial)
}

// Gives faded partials the peaks that are still free, and returns those that got one.
fn revive(
  edit owners: [Size?],
  frames: [Frame],
  frame: Size,
  partials: [Partial],
  edit silent: Faded,
  limits: Limits,
) -> List<Size> {
  free = List.filled_by(owners.size, peak => peak).filter(peak => owners[peak] is none)
  var nearby = free.flat_map(peak => silent.near(frames[frame].peaks, peak, limits.max_glide))
  nearby.sort()
  nearby.dedup()
  var seekers = List<Size>()
  for partial in nearby {
    if partials[partial].can_take_peak_in(frame, limits.max_gap) {
      seekers.push(partial)
    } else {
      silent.remove(partials[partial].last_hz(frames), partial)
    }
  }

  _ = go_on(edit owners, frames, frame, partials, seekers, limits)
  revived = free.filter_map(peak => owners[peak])
  for partial in revived { silent.remove(partials[partial].last_hz(frames), partial) }
  revived
}

// Gives the seekers peaks that are near their homes, even if a partial with no home had those.
fn return_home(
  edit owners: [Size?],
  frames: [Frame],
  frame: Size,
  partials: [Partial],
  seekers: [Size],
  limits: Limits,
) {
  Limits { max_glide, max_home_hz, window_frames, .. } = limits
  links = propose_links(frames, frame, partials, seekers, max_glide, max_home_hz, partial => {
    partial.home_at(frame, window_frames)
  })

  var waiting: List<Size?> = seekers.map(partial => some(partial))
  for link in links {
    is_kept =
      owners[link.peak] is some(owner) and partials[owner].home_at(frame, window_frames) is not none
    if not is_kept and waiting[link.seeker] is not none {
      owners[link.peak] = waiting[link.seeker].take()
    }
  }
}

// Gives each of a frame's peaks to its owner, if that may take it, or else to a new partial. The
// rules are all kept here, so they hold whatever owners are chosen.
fn add_frame(
  edit partials: List<Partial>,
  frames: [Frame],
  frame: Size,
  owners: [Size?],
  max_gap: Size,
) {
  proved require is_valid_before(partials, frames, frame, max_gap)
  claim is_valid_before(partials, frames, frame + 1, max_gap)
  claim peak_total(partials) == peak_total(old partials) + frames[frame].peaks.size

  for peak in 0..frames[frame].peaks.size {
    invariant every partial in partials {
      every point in partial.points {
        if point.frame == frame { point.peak < peak }
      }
    }

    if owners[peak] is some(owner) and partials[owner].can_take_peak_in(frame, max_gap) {
      partials[owner].points.push(Point { frame, peak })
    } else {
      partials.push(Partial { points: [Point { frame, peak }] })
    }
  }
}

// Returns the partials in the order of their births.
pub fn link_peaks(frames: [Frame], limits: Limits) -> List<Partial> {
  claim shares_no_peak(result)
  claim every partial in result { has_one_peak_per_frame(partial) }
  claim every partial in result { has_no_gap_beyond(partial, limits.max_gap) }
  claim every partial in result { has_real_peaks(partial, frames) }

  // No peak is lost.
  claim peak_total(result) == frames.sum(frame => frame.peaks.size)

  var partials = List<Partial>()

  // A partial that may still go on is in `silent` if it has faded, and otherwise in `open`.
  var open = List<Size>(), silent = Faded()
  for frame in 0..frames.size {
    open.retain(partial => partials[partial].can_take_peak_in(frame, limits.max_gap))
    for partial in open {
      if partials[partial].has_faded_by(frame, limits.window_frames) {
        silent.add(partials[partial].last_hz(frames), partial)
      }
    }

    open.retain(partial => not partials[partial].has_faded_by(frame, limits.window_frames))

    var owners: List<Size?> = List.filled(frames[frame].peaks.size, none)
    lost = go_on(edit owners, frames, frame, partials, open, limits)
    revived = revive(edit owners, frames, frame, partials, edit silent, limits)
    return_home(edit owners, frames, frame, partials, lost, limits)

    first_born = partials.size
    add_frame(edit partials, frames, frame, owners, limits.max_gap)
    for partial in first_born..partials.size { open.push(partial) }
    open.append(revived)
    open.sort()  // The first born wins a tie.
  }

  partials
}
