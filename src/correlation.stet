// A recording's autocorrelation, by the fast Fourier transform.
import math { tau }
import ./interpolation

pub type Correlation = F64 where -1.0 <= it <= 1.0

// Returns how alike the recording is to itself at each lag below `lags`. There are `steps` lags to
// a sample.
//
// Each sum of products is divided by the energies of the two stretches that it compares. So a tone
// scores 1 at its period even if it's dying away, or if the recording is only two periods long.
pub fn autocorrelate(samples: [i16], lags: Size, steps: u8 = 1) -> List<Correlation> {
  proved require 1 <= lags <= samples.size * steps
  claim result.size == lags

  // A recorder's constant offset would otherwise be alike at every lag.
  mean = F64(samples.sum(sample => Int(sample))) / F64(samples.size)
  var signal = samples.map(sample => F64(sample) - mean)
  if steps > 1 { signal = interpolation.oversample(signal, steps) }
  of_signal(signal, lags)
}

// The same, for a signal that has no offset.
pub fn of_signal(signal: [F64], lags: Size) -> List<Correlation> {
  proved require lags <= signal.size
  claim result.size == lags

  products = lagged_products(signal, lags)
  energy = math.dot(signal, signal)
  var curve = List<Correlation>.filled(lags, 0.0)

  // This starts from the shortest stretches, since taking a loud sample's energy away from a total
  // would lose the quiet ones'.
  (early, late) = (signal[..signal.size - lags], signal[lags..])
  var head = math.dot(early, early), tail = math.dot(late, late)
  for lag in reverse 0..lags {
    head += signal[signal.size - 1 - lag].powi(2)
    tail += signal[lag].powi(2)
    scale = (head * tail).sqrt()
    if scale == 0.0 { continue }

    // The transform's rounding would swamp two quiet stretches with a loud one between them.
    is_swamped = 2 * lag > signal.size and scale < 1e-8 * energy
    product = if is_swamped {
      math.dot(signal[..signal.size - lag], signal[lag..])
    } else {
      products[lag]
    }

    curve[lag] = (product / scale).clamp(-1.0, 1.0)
  }

  curve
}

data Complex { re: F64, im: F64 }

fn Complex.plus(self, other: Complex) -> Complex {
  Complex { re: @re + other.re, im: @im + other.im }
}

fn Complex.minus(self, other: Complex) -> Complex {
  Complex { re: @re - other.re, im: @im - other.im }
}

fn Complex.conjugate(self) -> Complex { Complex { re: @re, im: -@im } }

fn Complex.times(self, other: Complex) -> Complex {
  Complex { re: @re * other.re - @im * other.im, im: @re * other.im + @im * other.re }
}

// Returns the sum of signal[i] * signal[i + lag] for each lag. It goes through the signal in
// blocks, and adds up their cross spectra, since small transforms are much quicker than a large
// one.
fn lagged_products(signal: [F64], lags: Size) -> List<F64> {
  var size = 2
  while size < min(4 * lags, signal.size / 2 + lags) { size *= 2 }

  roots = List.filled_by(size / 2, i => {
    angle = -tau * F64(i) / F64(size)
    Complex { re: angle.cos(), im: angle.sin() }
  })

  // The padding after a block keeps what follows it from wrapping around onto its start.
  block = size - lags + 1
  var totals = List.filled(size, Complex { re: 0.0, im: 0.0 })
  for start in 0..signal.size by 2 * block {
    (first, second) = (signal[start..], signal[min(start + block, signal.size)..])
    early = spectrum(first.first_items(block), second.first_items(block), roots)
    late = spectrum(first.first_items(size), second.first_items(size), roots)
    for i, edit total in totals { total = total.plus(late[i].times(early[i].conjugate())) }
  }

  transform_back(edit totals, roots)
  totals[..lags].map(total => total.re / F64(size))
}

// One transform serves two blocks, as its real and imaginary parts. The products of each with
// itself then add up in the real part, and those of one with the other stay out of it.
fn spectrum(first: [F64], second: [F64], roots: [Complex]) -> List<Complex> {
  var values = List.filled(2 * roots.size, Complex { re: 0.0, im: 0.0 })
  for i, re in first { values[i].re = re }
  for i, im in second { values[i].im = im }
  transform(edit values, roots)
  values
}

// Leaves the spectrum in bit-reversed order. `transform_back` takes that order, so neither has to
// shuffle it.
fn transform(edit values: [Complex], roots: [Complex]) {
  claim terminates

  half = values.size / 2
  stride = roots.size / half
  for i in 0..half {
    (a, b) = (values[i], values[half + i])
    values[i] = a.plus(b)
    values[half + i] = a.minus(b).times(roots[i * stride])
  }

  if half > 1 {
    // allow(deep-input): each call halves the values.
    transform(edit values[..half], roots)
    transform(edit values[half..], roots)
  }
}

// Undoes `transform`, except that each value ends up multiplied by their number.
fn transform_back(edit values: [Complex], roots: [Complex]) {
  claim terminates

  half = values.size / 2
  if half > 1 {
    // allow(deep-input): each call halves the values.
    transform_back(edit values[..half], roots)
    transform_back(edit values[half..], roots)
  }

  stride = roots.size / half
  for i in 0..half {
    (a, b) = (values[i], values[half + i].times(roots[i * stride].conjugate()))
    values[i] = a.plus(b)
    values[half + i] = a.minus(b)
  }
}
