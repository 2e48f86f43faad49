// Takes out of a sound what's far under or over a string's pitch.
import math

// Keeps about the first ten harmonics of a tone with this period, in samples. It uses nothing from
// beyond the sound's ends, so whatever repeated exactly still does, and the result is a little
// shorter.
pub fn around(period: Size, samples: [i16]) -> List<F64> {
  width = blur_width(period)
  smooth = moving_sums(moving_sums(samples.map(sample => F64(sample)), width), width)

  // Smoothing alone would weaken a bright string, and leave a rumble as loud as it was.
  gap = (period + 2) / 4
  List.filled_by(smooth.size - gap, i => smooth[i + gap] - smooth[i])
}

// A ripple that's no longer than this is smoothed away.
pub fn blur_width(period: Size) -> Size { 1 + (period + 8) / 16 }

fn moving_sums(values: [F64], width: Size) -> List<F64> {
  var sums = List<F64>(), total = math.sum(values[..width - 1])
  for first in 0..=values.size - width {
    total += values[first + width - 1]
    sums.push(total)
    total -= values[first]
  }

  sums
}
