// Makes ensembles for tests, from ranges that are drawn.
import ./instruments { Instrument }
import ./pitch { Pitch }

// There are so few pitches that ranges overlap, and so few players that a test can try every chord.
pub type Low = Int where 0 <= it < 8
pub type Ranges = List<(Low, Low)> where it.size <= 4

// This is F#7. From here up, the partials of noise often share a pitch.
pub const high_in_noise: Pitch = 204

// Each range's ends may come in either order, and are counted from the pitch `base`.
pub fn ensemble_of(ranges: Ranges, base: Pitch = 0) -> List<Instrument> {
  ranges.map(((a, b)) => {
    Instrument { name: "x", lowest: base + min(a, b), highest: base + max(a, b) }
  })
}
