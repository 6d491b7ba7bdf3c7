import random
import ./partial { peak_at }
import ./spectrum { Peak }

fn frames_of(frequencies: [List<F64>]) -> List<Frame> {
  frequencies.map(row => Frame {
    peaks: row.map(hz => Peak { hz, power: 1.0, energy: 1.0 }),
    power: 10.0,
    energy: 10.0,
  })
}

// The window is only a few frames, so that a case can be written out by hand.
fn small_limits(max_gap: Size, max_glide: F64 = 50.0, window_frames: Size = 4) -> Limits {
  Limits { max_gap, max_glide, window_frames, max_home_hz: 12.0 }
}

// Describes each partial by its peaks, as frame:hz.
fn linked(frequencies: [List<F64>], max_gap: Size = 2) -> List<Text> {
  frames = frames_of(frequencies)
  link_peaks(frames, small_limits(max_gap)).map(partial => {
    partial.points.map(point => "{point.frame}:{peak_at(frames, point).hz}").join(" ")
  })
}

test "partials are born, glide and end" {
  expect linked([[100.0], [102.0, 300.0], [104.0, 297.0], [294.0]])
    == ["0:100 1:102 2:104", "1:300 2:297 3:294"]
}

test "no peaks make no partials" { expect linked([]).is_empty() and linked([[], []]).is_empty() }

test "a leap beyond the glide starts a new partial" {
  expect linked([[1000.0], [1029.0]]) == ["0:1000 1:1029"]
  expect linked([[1000.0], [1030.0]]) == ["0:1000", "1:1030"]
  expect linked([[1000.0], [971.0]]) == ["0:1000", "1:971"]
}

test "a partial resumes after the allowed gap, and not after one frame more" {
  expect linked([[100.0], [], [], [100.0]]) == ["0:100 3:100"]
  expect linked([[100.0], [], [], [], [100.0]]) == ["0:100", "4:100"]
  expect linked([[100.0], [], [100.0]], max_gap: 0) == ["0:100", "2:100"]
}

test "the nearer of two partials gets a peak, and the other takes its second choice" {
  expect linked([[1000.0, 1010.0], [1008.0]]) == ["0:1000", "0:1010 1:1008"]
  expect linked([[1000.0, 1010.0], [985.0, 1008.0]]) == ["0:1000 1:985", "0:1010 1:1008"]
}

test "a partial takes the nearer of two peaks, and only one in a tie" {
  expect linked([[1000.0], [990.0, 1005.0]]) == ["0:1000 1:1005", "1:990"]
  expect linked([[1000.0], [1005.0, 1005.0]]) == ["0:1000 1:1005", "1:1005"]
}

test "a partial that missed a frame doesn't steal from a tone that glides past it" {
  expect linked([[1000.0, 1020.0], [1005.0], [1020.0]]) == ["0:1000 1:1005 2:1020", "0:1020"]
}

test "of two partials that missed a frame, the one that was heard later resumes" {
  expect linked([[1000.0, 1020.0], [1020.0], [], [1001.0]]) == ["0:1000", "0:1020 1:1020 3:1001"]
}

test "with no glide allowed, a steady tone is still one partial" {
  frames = frames_of([[1000.0], [1000.0], [1000.001]])
  expect link_peaks(frames, small_limits(0, max_glide: 0.0)).size == 2
}

// Returns where a partial goes that has been at `hz` for a window of four frames.
fn path_after(hz: F64, later: [List<F64>], max_gap: Size = 2) -> Text {
  steady: List<List<F64>> = List.filled(4, [hz])
  linked(steady + later, max_gap)[0].words().list()[4..].join(" ")
}

test "a partial that's led astray returns to its home" {
  expect path_after(1000.0, [[1020.0], [1040.0], [1000.0]]) == "4:1020 5:1040 6:1000"
}

test "a partial returns only to a peak that's near its home, both in Hz and in cents" {
  expect path_after(1000.0, [[1025.0], [988.0]]) == "4:1025 5:988"
  expect path_after(1000.0, [[1025.0], [987.0]]) == "4:1025"
  expect path_after(100.0, [[102.0], [97.2]]) == "4:102 5:97.2"
  expect path_after(100.0, [[102.0], [97.1]]) == "4:102"
}

test "a returning partial takes its tone back from a stray one, but only within the gap" {
  expect path_after(1000.0, [[1050.0], [1030.0], [1005.0], [1000.0]]) == "6:1005 7:1000"
  expect path_after(1000.0, [[1050.0], [1050.0], [1030.0], [1005.0]]) == ""
}

test "a returning partial takes no peak from another that has a home" {
  both: List<List<F64>> = List.filled(4, [1000.0, 1050.0])
  expect linked(both + [[1025.0], [1000.0]])[1].ends_with("3:1050 4:1025 5:1000")
}

test "a partial has no home until it has sounded for a window, or after a longer silence" {
  expect linked([[1000.0], [1020.0], [1040.0], [1000.0]]).size == 2
  expect path_after(1000.0, [[], [], [], [1030.0], [1005.0]], max_gap: 9) == "8:1005"
  expect path_after(1000.0, [[], [], [], [], [1030.0], [1005.0]], max_gap: 9) == ""
}

type Step = Int where 0 <= it < 8  // Peaks are so close together that partials compete for them.
type Gap = Int where 0 <= it <= 3

test "every peak is in exactly one partial, which keeps its limits" (
  rows: List<List<Step>>,
  max_gap: Gap,
) {
  frames = frames_of(rows.map(row => row.sorted().map(step => 1000.0 + 12.0 * F64(step))))
  var seen = Set<Point>()
  for partial in link_peaks(frames, small_limits(max_gap)) {
    for at, point in partial.points {
      expect not seen.has(point)
      seen.add(point)
      if at == 0 { continue }
      before = partial.points[at - 1]
      expect 1 <= point.frame - before.frame <= max_gap + 1
      hz = peak_at(frames, point).hz
      is_home = at >= 4 and (hz - peak_at(frames, partial.points[at - 4]).hz).abs() <= 12.0
      expect (hz - peak_at(frames, before).hz).abs() <= 24.0 or is_home
    }
  }

  expect seen.size == rows.sum(row => row.size)
}

// Says that no other peak lies on the way from `from` to `to`. One that's at `from` counts as
// above.
fn is_adjacent(row: [F64], from: F64, to: F64) -> Bool {
  not row.any(hz => from <= hz < to or to < hz < from)
}

type Trail = List<(Int, F64)>  // These are a partial's frames and frequencies.

fn plain_home(trail: Trail, frame: Int, window_frames: Size) -> F64? {
  lately = trail.filter(point => point.0 >= frame - 2 * window_frames)
  if lately.size < window_frames { none } else { lately.last_items(window_frames)[0].1 }
}

// Links the peaks by the rules in README.md and NOTES.md.
fn plainly_linked(rows: [List<F64>], limits: Limits) -> List<Trail> {
  var partials = List<Trail>()
  for frame, row in rows {
    homes = partials.map(partial => plain_home(partial, frame, limits.window_frames))
    var wins = List<(Int, F64)>()
    for is_returning in [false, true] {
      loop {
        var offers = List<(Int, F64, Int, F64)>()
        for at, partial in partials {
          (last_frame, last_hz) = partial[partial.size - 1]
          if last_frame < frame - 1 - limits.max_gap or wins.any(win => win.0 == at) { continue }
          from = if is_returning { homes[at] else continue } else { last_hz }
          for hz in row {
            ratio = max(hz, from) / min(hz, from)
            is_in_reach = ratio <= 2.0.pow(limits.max_glide / 1200.0) and is_adjacent(row, from, hz)
            rivals = wins.filter(win => win.1 == hz)
            may_have = if is_returning {
              (hz - from).abs() <= limits.max_home_hz and rivals.all(win => homes[win.0] is none)
            } else {
              rivals.is_empty()
            }

            if is_in_reach and may_have { offers.push((-last_frame, ratio, at, hz)) }
          }
        }

        (_, _, winner, won_hz) = offers.min_by(offer => (offer.0, offer.1)) else break
        wins.retain(win => win.1 != won_hz)
        wins.push((winner, won_hz))
      }
    }

    for (winner, hz) in wins { partials[winner].push((frame, hz)) }
    for hz in row {
      if not wins.any(win => win.1 == hz) { partials.push([(frame, hz)]) }
    }
  }

  partials
}

fn expect_plain_links(rows: [List<F64>], limits: Limits) {
  frames = frames_of(rows)
  found = link_peaks(frames, limits).map(partial => {
    partial.points.map(point => (Int(point.frame), peak_at(frames, point).hz))
  })

  expect found == plainly_linked(rows, limits)
}

type WindowFrames = Int where 2 <= it <= 4

test "peaks are linked as a plain model links them" (
  steps: List<List<Step>>,
  max_gap: Gap,
  window_frames: WindowFrames,
) {
  rows = steps.map(row => Set.of(row).keys().sorted().map(step => 1000.0 + 12.0 * F64(step)))
  expect_plain_links(rows, small_limits(max_gap, each(25.0, 50.0, 200.0), window_frames))
}

// The lists above are seldom long enough for partials to find homes and lose them.
test "long runs of peaks, sparse or dense, are linked as a plain model links them" (
  seed: Int,
  window_frames: WindowFrames,
) {
  var rng = random.new(seed)
  density = 0.6 * rng.float()
  pitches = List.filled_by(8, step => 1000.0 + 12.0 * F64(step))
  rows = List.filled_by(30, _ => pitches.filter(_ => rng.float() < density))
  expect_plain_links(rows, small_limits(rng.below(12), each(0.0, 25.0, 50.0, 200.0), window_frames))
}

test "a faded partial resumes at the very edge of the glide, and no further" (from: u16, to: u16) {
  (last_hz, next_hz) = (30.0 + F64(from) / 3.0, 30.1 + F64(to) / 3.0)
  cents = 1200.0 * (next_hz / last_hz).log2().abs()
  frames = frames_of([[last_hz], [], [], [], [], [], [], [next_hz]])
  expect link_peaks(frames, small_limits(6, each(cents, F64.infinity()))).size == 1
  expect link_peaks(frames, small_limits(6, cents * (1.0 - 1e-12))).size == 2
}
