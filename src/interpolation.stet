// The values between a curve's lags, or between a recording's samples.
import math { pi }

pub type Position = Decimal(6)

// A value between two others is worked out from this many on each side.
pub const reach = 16

// Returns the value at this position, by a windowed sinc.
pub fn interpolate(values: [F64], position: Position) -> F64 {
  below = position.to_int(:down)
  var total = 0.0, weights = 0.0
  for at in below - reach + 1..=below + reach {
    angle = pi * (F64(position.units) / 1e6 - F64(at))
    sinc = if angle == 0.0 { 1.0 } else { angle.sin() / angle }
    weight = sinc * (angle / F64(2 * reach)).cos().powi(4)
    total += weight * values[at.abs()]  // A curve is the same on both sides of lag 0.
    weights += weight
  }

  total / weights
}

// Returns `steps` values for each sample, spread evenly around it. This is for a few dozen samples,
// since its time goes by the cube of their number.
pub fn oversample(signal: [F64], steps: u8) -> List<F64> {
  claim result.size == signal.size * steps

  // Most of so short a signal is within reach of an end, and silence beyond it would move the
  // pitch.
  weights = predictor(signal)
  padded = continued(continued(signal.reversed(), weights).reversed(), weights)
  List.filled_by(signal.size * steps, i => {
    from_start = (2 * i + 1 - steps) * 500_000 / steps
    interpolate(padded, Position.units(reach * 1_000_000 + from_start))
  })
}

// No two 16-bit samples are further apart than this.
const max_level = 65_535.0

// Returns the signal, and then the next `reach` samples that it predicts.
fn continued(signal: [F64], weights: [F64]) -> List<F64> {
  var longer = copy signal
  for _ in 0..reach {
    next = math.dot(weights, longer.last_items(weights.size))
    longer.push(next.clamp(-max_level, max_level))  // What noise predicts can grow without limit.
  }

  longer
}

// Returns the weights that best give each sample from those before it, by least squares, whichever
// way the signal is played. Each harmonic takes two, so two periods need half as many as they have
// samples, and this has a few to spare.
fn predictor(signal: [F64]) -> List<F64> {
  (order, backward) = (signal.size * 3 / 5, signal.reversed())
  count = signal.size - order
  var equations = List.filled_by(order, i => List.filled_by(order + 1, j => {
    math.dot(signal[i..i + count], signal[j..j + count])
      + math.dot(backward[i..i + count], backward[j..j + count])
  }))

  // Many sets of weights fit a pure tone or silence, and this picks the smallest.
  damping = 1e-7 * math.dot(signal, signal) + 1e-9
  for i in 0..order { equations[i][i] += damping }
  solve(equations)
}

// Gauss-Jordan elimination. Each equation has its coefficients, and then its right-hand side. They
// have to be positive definite, since no pivots are chosen.
fn solve(take equations: List<List<F64>>) -> List<F64> {
  for unknown in 0..equations.size {
    pivot = equations[unknown].map(value => value / equations[unknown][unknown])
    for edit equation in equations {
      share = equation[unknown]
      for at, value in pivot { equation[at] -= share * value }
    }

    equations[unknown] = pivot
  }

  equations.map(equation => equation[equations.size])
}
