fn frames_of(frequencies: [List<F64>]) -> List<Frame> {
  frequencies.map(row => Frame {
    peaks: row.map(hz => Peak { hz, power: 1.0, energy: 1.0 }),
    power: 10.0,
    energy: 10.0,
  })
}

// Describes each partial by its peaks, as frame:hz.
fn linked(frequencies: [List<F64>], max_gap: Size = 2) -> List<Text> {
  frames = frames_of(frequencies)
  link_peaks(frames, Limits { max_gap, max_glide: 50.0 }).map(partial => {
    partial.points.map(point => "{point.frame}:{peak_at(frames, point).hz}").join(" ")
  })
}

test "partials are born, glide and fade" {
  expect linked([[100.0], [102.0, 300.0], [104.0, 297.0], [294.0]])
    == ["0:100 1:102 2:104", "1:300 2:297 3:294"]
}

test "no peaks make no partials" { expect linked([]).is_empty() and linked([[], []]).is_empty() }

test "a leap beyond the glide starts a new partial" {
  expect linked([[1000.0], [1029.0]]) == ["0:1000 1:1029"]
  expect linked([[1000.0], [1030.0]]) == ["0:1000", "1:1030"]
  expect linked([[1000.0], [971.0]]) == ["0:1000", "1:971"]
}

test "a partial resumes after the allowed gap, and not after one frame more" {
  expect linked([[100.0], [], [], [100.0]]) == ["0:100 3:100"]
  expect linked([[100.0], [], [], [], [100.0]]) == ["0:100", "4:100"]
  expect linked([[100.0], [], [100.0]], max_gap: 0) == ["0:100", "2:100"]
}

test "the nearer of two partials gets a peak, and the other takes its second choice" {
  expect linked([[1000.0, 1010.0], [1008.0]]) == ["0:1000", "0:1010 1:1008"]
  expect linked([[1000.0, 1010.0], [985.0, 1008.0]]) == ["0:1000 1:985", "0:1010 1:1008"]
}

test "a partial takes the nearer of two peaks, and only one in a tie" {
  expect linked([[1000.0], [990.0, 1005.0]]) == ["0:1000 1:1005", "1:990"]
  expect linked([[1000.0], [1005.0, 1005.0]]) == ["0:1000 1:1005", "1:1005"]
}

test "a faded partial doesn't steal from a tone that glides past it" {
  expect linked([[1000.0, 1020.0], [1005.0], [1020.0]]) == ["0:1000 1:1005 2:1020", "0:1020"]
}

test "of two faded partials, the one that was heard later resumes" {
  expect linked([[1000.0, 1020.0], [1020.0], [], [1001.0]]) == ["0:1000", "0:1020 1:1020 3:1001"]
}

test "with no glide allowed, a steady tone is still one partial" {
  frames = frames_of([[1000.0], [1000.0], [1000.001]])
  expect link_peaks(frames, Limits { max_gap: 0, max_glide: 0.0 }).size == 2
}

type Step = Int where 0 <= it < 8  // Peaks are so close together that partials compete for them.
type Gap = Int where 0 <= it <= 3

test "every peak is in exactly one partial, which keeps its limits" (
  rows: List<List<Step>>,
  max_gap: Gap,
) {
  frames = frames_of(rows.map(row => row.sorted().map(step => 1000.0 + 12.0 * F64(step))))
  var seen = Set<Point>()
  for partial in link_peaks(frames, Limits { max_gap, max_glide: 50.0 }) {
    for at, point in partial.points {
      expect not seen.has(point)
      seen.add(point)
      if at == 0 { continue }
      before = partial.points[at - 1]
      expect 1 <= point.frame - before.frame <= max_gap + 1
      expect (peak_at(frames, point).hz - peak_at(frames, before).hz).abs() <= 24.0
    }
  }

  expect seen.size == rows.sum(row => row.size)
}

// Says that no other peak lies on the way from `from` to `to`. One that's at `from` counts as
// above.
fn is_adjacent(row: [F64], from: F64, to: F64) -> Bool {
  not row.any(hz => from <= hz < to or to < hz < from)
}

// Links the peaks by the rules in NOTES.md. Each partial is a list of frames and frequencies.
fn plainly_linked(rows: [List<F64>], max_gap: Int, max_glide: F64) -> List<List<(Int, F64)>> {
  var partials = List<List<(Int, F64)>>()
  for frame, row in rows {
    var free = copy row
    loop {
      var offers = List<(Int, F64, Int, F64)>()
      for at, partial in partials {
        (last_frame, last_hz) = partial[partial.size - 1]
        for hz in free {
          ratio = max(hz, last_hz) / min(hz, last_hz)
          is_in_reach = ratio <= 2.0.pow(max_glide / 1200.0) and is_adjacent(row, last_hz, hz)
          if is_in_reach and frame - 1 - max_gap <= last_frame < frame {
            offers.push((-last_frame, ratio, at, hz))
          }
        }
      }

      (_, _, winner, won_hz) = offers.min_by(offer => (offer.0, offer.1)) else break
      partials[winner].push((frame, won_hz))
      free.retain(hz => hz != won_hz)
    }

    for hz in free { partials.push([(frame, hz)]) }
  }

  partials
}

test "peaks are linked as a plain model links them" (steps: List<List<Step>>, max_gap: Gap) {
  max_glide = each(25.0, 50.0, 200.0)
  rows = steps.map(row => Set.of(row).keys().sorted().map(step => 1000.0 + 12.0 * F64(step)))
  frames = frames_of(rows)
  found = link_peaks(frames, Limits { max_gap, max_glide }).map(partial => {
    partial.points.map(point => (Int(point.frame), peak_at(frames, point).hz))
  })

  expect found == plainly_linked(rows, max_gap, max_glide)
}
