// Links the peaks of successive frames into partials.
import ./faded { Faded }
import ./partial {
  Partial, PartialId, Point, has_no_gap_beyond, has_one_peak_per_frame, has_real_peaks, peak_at,
  shares_no_peak,
}
import ./spectrum { Frame }

pub data Limits {
  max_gap: Size,  // the most frames in a row that a partial may be silent for
  max_glide: F64,  // the most cents from a partial's last peak, or from its home, to its next peak
  window_frames: Size,  // how many frames one instant of the sound can disturb
  max_home_hz: F64,  // the farthest from its home that a partial may return to
}

pub spec fn peak_total(partials: [Partial]) -> Int { partials.sum(partial => partial.points.size) }

// Says that the partials keep every rule, and hold no peak from `frame_count` on.
spec fn is_valid_before(
  partials: [Partial],
  frames: [Frame],
  frame_count: Int,
  max_gap: Int,
) -> Bool {
  shares_no_peak(partials) and every partial in partials {
    has_one_peak_per_frame(partial)
      and has_no_gap_beyond(partial, max_gap)
      and has_real_peaks(partial, frames)
      and every point in partial.points { point.frame < frame_count }
  }
}

// A way to continue a partial with one of the current frame's peaks. `seeker` is the partial's
// position among those that seek a peak.
type Link { seeker: Size, peak: Size, silent_frames: Int, cents: F64 }

// Offers each seeker the peaks just below and just above its `origin`, if they're near enough, and
// returns the best links first. Partials that were heard most recently go first, so that a faded
// one can't steal a peak from a tone that glides past it.
fn propose_links(
  frames: [Frame],
  frame: Size,
  partials: [Partial],
  seekers: [PartialId],
  max_cents: F64,
  max_hz: F64,
  origin: fn(Partial) -> Point?,
) -> List<Link> {
  peaks = frames[frame].peaks
  var links = List<Link>()
  for seeker, id in seekers {
    from = origin(partials[id]) else continue
    hz = peak_at(frames, from).hz
    silent_frames = partials[id].silence_before(frame)
    above = peaks.partition_point(peak => peak.hz < hz)
    for peak in max(above - 1, 0)..min(above + 1, peaks.size) {
      if (peaks[peak].hz - hz).abs() > max_hz { continue }
      cents = 1200.0 * (peaks[peak].hz / hz).log2().abs()
      if cents <= max_cents { links.push(Link { seeker, peak, silent_frames, cents }) }
    }
  }

  // Two stable sorts by integers are faster than one by a pair. The cents' bits sort as they do.
  links.sort_by_int(link => Int(link.cents.bits()))
  links.sort_by_int(link => link.silent_frames)
  links
}

// Gives the seekers free peaks that are near their last ones, and returns those that got none.
// `owners` has the partial that each of the frame's peaks has been given to.
fn go_on(
  edit owners: [PartialId?],
  frames: [Frame],
  frame: Size,
  partials: [Partial],
  seekers: [PartialId],
  limits: Limits,
) -> List<PartialId> {
  links = propose_links(
    frames,
    frame,
    partials,
    seekers,
    limits.max_glide,
    F64.infinity(),
    partial => partial.last(),
  )

  var waiting: List<PartialId?> = seekers.map(id => some(id))
  for link in links {
    if owners[link.peak] is none { owners[link.peak] = waiting[link.seeker].take() }
  }

  waiting.filter_map(id => id)
}

// Gives faded partials the peaks that are still free, and returns those that got one.
fn revive(
  edit owners: [PartialId?],
  frames: [Frame],
  frame: Size,
  partials: [Partial],
  edit silent: Faded,
  limits: Limits,
) -> List<PartialId> {
  free = List.filled_by(owners.size, peak => peak).filter(peak => owners[peak] is none)
  var nearby = free.flat_map(peak => silent.near(frames[frame].peaks, peak, limits.max_glide))
  nearby.sort()
  nearby.dedup()
  var seekers = List<PartialId>()
  for id in nearby {
    if partials[id].can_take_peak_in(frame, limits.max_gap) {
      seekers.push(id)
    } else {
      silent.remove(partials[id].last_hz(frames), id)
    }
  }

  _ = go_on(edit owners, frames, frame, partials, seekers, limits)
  revived = free.filter_map(peak => owners[peak])
  for id in revived { silent.remove(partials[id].last_hz(frames), id) }
  revived
}

// Gives the seekers peaks that are near their homes, even if a partial with no home had those.
fn return_home(
  edit owners: [PartialId?],
  frames: [Frame],
  frame: Size,
  partials: [Partial],
  seekers: [PartialId],
  limits: Limits,
) {
  Limits { max_glide, max_home_hz, window_frames, .. } = limits
  links = propose_links(frames, frame, partials, seekers, max_glide, max_home_hz, partial => {
    partial.home_at(frame, window_frames)
  })

  var waiting: List<PartialId?> = seekers.map(id => some(id))
  for link in links {
    is_kept =
      owners[link.peak] is some(owner) and partials[owner].home_at(frame, window_frames) is not none
    if not is_kept and waiting[link.seeker] is not none {
      owners[link.peak] = waiting[link.seeker].take()
    }
  }
}

// Gives each of a frame's peaks to its owner, if that may take it, or else to a new partial. The
// rules are all kept here, so they hold whatever owners are chosen.
fn add_frame(
  edit partials: List<Partial>,
  frames: [Frame],
  frame: Size,
  owners: [PartialId?],
  max_gap: Size,
) {
  proved require is_valid_before(partials, frames, frame, max_gap)
  claim is_valid_before(partials, frames, frame + 1, max_gap)
  claim peak_total(partials) == peak_total(old partials) + frames[frame].peaks.size

  for peak in 0..frames[frame].peaks.size {
    invariant every partial in partials {
      every point in partial.points {
        if point.frame == frame { point.peak < peak }
      }
    }

    if owners[peak] is some(owner) and partials[owner].can_take_peak_in(frame, max_gap) {
      partials[owner].points.push(Point { frame, peak })
    } else {
      partials.push(Partial { points: [Point { frame, peak }] })
    }
  }
}

// Returns the partials in the order of their births.
pub fn link_peaks(frames: [Frame], limits: Limits) -> List<Partial> {
  claim shares_no_peak(result)
  claim every partial in result { has_one_peak_per_frame(partial) }
  claim every partial in result { has_no_gap_beyond(partial, limits.max_gap) }
  claim every partial in result { has_real_peaks(partial, frames) }

  // No peak is lost.
  claim peak_total(result) == frames.sum(frame => frame.peaks.size)

  var partials = List<Partial>()

  // A partial that may still go on is in `silent` if it has faded, and otherwise in `open`.
  var open = List<PartialId>(), silent = Faded()
  for frame in 0..frames.size {
    open.retain(id => partials[id].can_take_peak_in(frame, limits.max_gap))
    for id in open {
      if partials[id].has_faded_by(frame, limits.window_frames) {
        silent.add(partials[id].last_hz(frames), id)
      }
    }

    open.retain(id => not partials[id].has_faded_by(frame, limits.window_frames))

    var owners: List<PartialId?> = List.filled(frames[frame].peaks.size, none)
    lost = go_on(edit owners, frames, frame, partials, open, limits)
    revived = revive(edit owners, frames, frame, partials, edit silent, limits)
    return_home(edit owners, frames, frame, partials, lost, limits)

    first_born = partials.size
    add_frame(edit partials, frames, frame, owners, limits.max_gap)
    for id in first_born..partials.size { open.push(id) }
    open.append(revived)
    open.sort()  // The first born wins a tie.
  }

  partials
}
