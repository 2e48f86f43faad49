import random

// The definition, one lag at a time.
fn plain_correlation(samples: [i16], lag: Int) -> F64 {
  var total = 0.0
  for sample in samples { total += F64(sample) }
  mean = total / F64(samples.size)

  var products = 0.0, head = 0.0, tail = 0.0
  for i in 0..samples.size - lag {
    (early, late) = (F64(samples[i]) - mean, F64(samples[i + lag]) - mean)
    products += early * late
    head += early * early
    tail += late * late
  }

  if head == 0.0 or tail == 0.0 { 0.0 } else { products / (head * tail).sqrt() }
}

fn expect_plain_answers(samples: [i16], lags: Size) {
  curve = autocorrelate(samples, lags)
  expect curve.size == lags
  for lag, value in curve {
    expect (value - plain_correlation(samples, lag)).abs() < 1e-5
  }
}

test "it matches the definition" (samples: List<i16>) {
  if not samples.is_empty() { expect_plain_answers(samples, samples.size) }
}

test "it matches the definition on each side of a power of two" {
  var rng = random.new(1)
  samples = List.filled_by(each(923, 924, 925, 1_024), _ => i16(rng.between(-32_768, 32_767)))
  expect_plain_answers(samples, 100)
}

// With 100 lags, a block has 413 samples, and they're transformed in pairs.
test "it matches the definition wherever the last block ends" {
  var rng = random.new(1)
  count = 413 * each(1, 2, 3, 4, 9) + each(-1, 0, 1, 99, 100)
  expect_plain_answers(List.filled_by(count, _ => i16(rng.between(-32_768, 32_767))), 100)
}

// The first sample is very near the mean, so its energy was lost in the rounding of the total.
test "it matches the definition on a quiet stretch beside a loud one" {
  samples: List<i16> = [
    15, 15, 28, 16, 28, 16, 16, 28, 16, 28, 26, 30, 15, 24, 16, 28, 7, 0, 0, 28, 32_766, 21, 7, 11,
    10, 28, 7, 10, -32_763, 0, 8, 1, 6,
  ]
  expect_plain_answers(samples, samples.size)
}

test "it matches the definition on two quiet stretches with a loud one between them" {
  silence = List<i16>.filled(each(15, 400), 0)
  samples = silence + [1, 32_767, -32_767] + silence
  expect_plain_answers(samples, samples.size)
}

test "silence is like nothing, whatever its offset" {
  level: i16 = each(0, -32_768, 7)
  expect autocorrelate(List.filled(100, level), 50).all(value => value == 0.0)
}

test "a loud click before silence isn't like itself at any later lag" {
  var samples = List<i16>.filled(5_000, 0)
  (samples[0], samples[1]) = (32_767, each(-32_767, -32_768))
  expect autocorrelate(samples, 500)[2..].all(value => value.abs() < 0.01)
}
