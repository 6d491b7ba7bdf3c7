// Keeps track of the partials that may still go on, from one frame to the next.
import ./contest { Contest }
import ./faded { Faded }
import ./partial { PartialId }

// A partial is born into `recent`, moves to `faded` once it has been silent for over a window, and
// moves back if it gets a peak. It's dropped from either when it's found to be beyond the gap.
pub type Waiting { pub readonly recent: List<PartialId>, faded: Faded }

pub fn Waiting.new() -> Waiting { Waiting { recent: [], faded: Faded() } }

// Adds the partials whose ids are `first..end`.
pub fn Waiting.add_newborn(edit self, first: PartialId, end: PartialId) {
  for id in first..end { @recent.push(id) }
}

// Brings `recent` up to the contest's frame, in the order of birth, since the first born wins a
// tie.
pub fn Waiting.advance(edit self, contest: Contest) {
  Contest { frames, frame, partials, limits, .. } = contest
  var still_recent = List<PartialId>()
  for id in @recent {
    partial = partials[id]
    if not partial.can_take_peak_in(frame, limits.max_gap) { continue }
    if partial.has_faded_by(frame, limits.window_frames) {
      @faded.add(partial.last_hz(frames), id)
    } else {
      still_recent.push(id)
    }
  }

  still_recent.sort()
  @recent = still_recent
}

// Lets the faded partials compete for the peaks that are still free.
pub fn Waiting.revive(edit self, edit contest: Contest) {
  if @faded.is_empty() { return }

  Contest { frames, frame, partials, limits, .. } = contest
  free = contest.free_peaks()
  var nearby = free.flat_map(peak => @faded.near(frames[frame].peaks, peak, limits.max_glide))
  nearby.sort()
  nearby.dedup()
  var seekers = List<PartialId>()
  for id in nearby {
    if partials[id].can_take_peak_in(frame, limits.max_gap) {
      seekers.push(id)
    } else {
      @faded.remove(partials[id].last_hz(frames), id)
    }
  }

  _ = contest.award(seekers, :last_peak)
  for id in free.filter_map(peak => contest.owners[peak]) {
    @faded.remove(partials[id].last_hz(frames), id)
    @recent.push(id)
  }
}
