import math { tau }

// It has a harmonic at 0.4 of the sample rate.
fn wave(at: F64) -> F64 {
  9_000.0 * (tau * 0.1 * at + 1.0).sin() + 2_000.0 * (tau * 0.4 * at).cos()
}

test "an oversampled tone follows the tone, right to its ends" {
  size = each(20, 33, 81)
  values = oversample(List.filled_by(size, i => wave(F64(i))), 4)
  expect values.size == 4 * size
  for i, value in values { expect (value - wave((F64(i) - 1.5) / 4.0)).abs() < 50.0 }
}

expect oversample(List.filled(17, 0.0), 4).all(value => value == 0.0)

test "no samples are oversampled into anything far louder than a recording can be" (
  samples: [i16; 24],
) {
  expect oversample(samples.map(sample => F64(sample)), 4)
    .all(value => value.abs() < 2.0 * max_level)
}
