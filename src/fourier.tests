import random

// The definition of the transform, for one bin.
fn plain_squared_magnitude(samples: [F64], bin: Int) -> F64 {
  var re = 0.0, im = 0.0
  for at, sample in samples {
    angle = tau * F64(bin * at) / F64(samples.size)
    re += sample * angle.cos()
    im -= sample * angle.sin()
  }

  re * re + im * im
}

test "the transform matches its definition at every size up to 512" {
  size = 1 << each(1..10)
  var rng = random.new(size)
  samples = List.filled_by(size, _ => rng.float() - 0.5)
  squares = Transform(size).squared_magnitudes(samples)
  expect squares.size == size / 2 + 1
  for bin, square in squares {
    expect square.is_near(plain_squared_magnitude(samples, bin), 1e-9)
  }
}
