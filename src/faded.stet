// Keeps faded partials, those that have been silent for over a window, in order of frequency. A
// long gap and a small glide can leave millions of them waiting, which is too many to try in every
// frame.
import sorted { SortedSet }
import ./partial { PartialId }
import ./spectrum { Peak }

// Each entry is a partial's last frequency and its id. The bits of floats that aren't negative sort
// as the floats do.
pub type Faded { entries: SortedSet<(u64, PartialId)> }

pub fn Faded.new() -> Faded { Faded { entries: SortedSet.new() } }

pub fn Faded.is_empty(self) -> Bool { @entries.is_empty() }

pub fn Faded.add(edit self, hz: F64, id: PartialId) { _ = @entries.add((hz.bits(), id)) }

pub fn Faded.remove(edit self, hz: F64, id: PartialId) { _ = @entries.remove((hz.bits(), id)) }

// Returns the partials that are within the glide of a peak, and aren't beyond its neighbors. The
// range is a hair too wide, so that rounding can't leave one out.
pub fn Faded.near(self, peaks: [Peak], peak: Size, max_glide: F64) -> List<PartialId> {
  ratio = 2.0.pow(max_glide / 1200.0) * (1.0 + 1e-9)
  var low = peaks[peak].hz / ratio, high = peaks[peak].hz * ratio
  if peaks.get(peak - 1) is some(below) { low = max(low, below.hz) }
  if peaks.get(peak + 1) is some(above) { high = min(high, above.hz) }

  var found = List<PartialId>()
  for (bits, id) in @entries.iter().at_least((low.bits(), 0)) {
    if bits > high.bits() { break }
    found.push(id)
  }

  found
}
