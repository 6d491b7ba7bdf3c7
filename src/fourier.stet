// The fast Fourier transform of real samples.
import math { tau }

// The tables for transforms of one size.
pub type Transform {
  pub readonly size: Size,
  bit_reversed: List<Int>,

  // For each power of two `half`, items half..2 * half go half way around the unit circle,
  // clockwise. Each pass thus reads its own factors in order.
  cosines: List<F64>,
  sines: List<F64>,
}

pub fn Transform.new(size: Size) -> Transform {
  require size >= 2, size.is_power_of_two()

  var bit_reversed: List<Int> = [0]
  while bit_reversed.size < size / 2 {
    bit_reversed = bit_reversed.map(at => 2 * at) + bit_reversed.map(at => 2 * at + 1)
  }

  var angles: List<F64> = [0.0]
  while angles.size < size {
    half = angles.size
    for step in 0..half { angles.push(-tau * F64(step) / F64(2 * half)) }
  }

  Transform {
    size,
    bit_reversed,
    cosines: angles.map(angle => angle.cos()),
    sines: angles.map(angle => angle.sin()),
  }
}

// Joins the transforms in the two halves of `re` and `im` into one of twice the length.
inline fn join_halves(edit re: [F64], edit im: [F64], cosines: [F64], sines: [F64]) {
  require sines.size == cosines.size, re.size == 2 * cosines.size, im.size == re.size

  half = cosines.size
  for k in 0..half {
    turned_re = re[half + k] * cosines[k] - im[half + k] * sines[k]
    turned_im = re[half + k] * sines[k] + im[half + k] * cosines[k]
    re[half + k] = re[k] - turned_re
    im[half + k] = im[k] - turned_im
    re[k] += turned_re
    im[k] += turned_im
  }
}

// Transforms complex numbers that are in bit-reversed order.
simd fn Transform.run_passes(self, edit re: [F64], edit im: [F64]) {
  var length = 2
  while length <= re.size {
    for start in 0..re.size by length {
      join_halves(
        edit re[start..start + length],
        edit im[start..start + length],
        @cosines[length / 2..length],
        @sines[length / 2..length],
      )
    }

    length *= 2
  }
}

// Returns the squared magnitude of each bin, from 0 Hz up to and including half the sample rate.
pub fn Transform.squared_magnitudes(self, samples: [F64]) -> List<F64> {
  require samples.size == @size

  // Treating even samples as real parts and odd ones as imaginary parts halves the work.
  half = @size / 2
  var re = @bit_reversed.map(at => samples[2 * at])
  var im = @bit_reversed.map(at => samples[2 * at + 1])
  @run_passes(edit re, edit im)

  // Each bin and its mirror image give back the transforms of the even and of the odd samples.
  var squares = List.filled(half + 1, 0.0)
  squares[0] = (re[0] + im[0]).powi(2)
  squares[half] = (re[0] - im[0]).powi(2)
  for bin in 1..half {
    mirror = half - bin
    (even_re, even_im) = ((re[bin] + re[mirror]) / 2.0, (im[bin] - im[mirror]) / 2.0)
    (odd_re, odd_im) = ((im[bin] + im[mirror]) / 2.0, (re[mirror] - re[bin]) / 2.0)
    bin_re = even_re + odd_re * @cosines[half + bin] - odd_im * @sines[half + bin]
    bin_im = even_im + odd_re * @sines[half + bin] + odd_im * @cosines[half + bin]
    squares[bin] = bin_re * bin_re + bin_im * bin_im
  }

  squares
}
