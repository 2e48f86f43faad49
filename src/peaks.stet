// Finds the peaks of an autocorrelation, and chooses the one that's the string's period.
import ./correlation { Correlation }
import ./interpolation { interpolate, Position }

// These are exact, so that the rule about octaves doesn't hang on how floats round.
pub type Lag = Position where 1 <= it <= 1_000_000  // in samples, unless they're oversampled
pub type Height = Decimal(6) where 0 <= it <= 1_000
pub const units_per_lag = 1_000_000

// Whatever repeats after one period also repeats after two, so a clean tone correlates as well at
// each multiple of its period. A peak's height is its correlation times this for each octave of
// lag, which makes the period itself the highest.
const octave_weight = 0.93

// Two peaks are within the ratio if the lower is at least this share of the higher. It has to be
// above `octave_weight`, or every clean tone would be ambiguous.
pub type Ratio = Thousandths where 0.94 <= it <= 1
pub type Thousandths = Decimal(3)
pub const default_ratio: Ratio = 0.95

pub fn read_ratio(text: Str) -> Ratio? { Ratio.of(try Thousandths.read(text)) }

pub data Peak { lag: Lag, correlation: F64, height: Height }

// Under this, a recording is about as much noise as tone.
pub const min_correlation = 0.7

pub type Choice = clear(Peak) | ambiguous | no_peak

// Takes the highest peak, unless one at half or twice its lag is within the ratio.
pub fn choose(peaks: [Peak], ratio: Ratio) -> Choice {
  claim (result is :no_peak) == peaks.is_empty()
  claim if result is :clear(chosen) {
    (any peak in peaks { identical(peak, chosen) }) and every other in peaks {
      other.height <= chosen.height and not clash(chosen, other, ratio)
    }
  }

  // Nothing else is called ambiguous.
  claim if result is :ambiguous {
    any top in peaks {
      (every other in peaks { other.height <= top.height })
        and any other in peaks { clash(top, other, ratio) }
    }
  }

  best = peaks.max_by(peak => peak.height) else return :no_peak
  if peaks.any(other => is_octave_rival(other, best, ratio)) { :ambiguous } else { :clear(best) }
}

fn is_octave_rival(other: Peak, best: Peak, ratio: Ratio) -> Bool {
  (is_twice(other.lag, best.lag) or is_twice(best.lag, other.lag))
    and other.height.units * 1_000 >= best.height.units * ratio.units
}

// Noise moves a peak a little, so this allows 5% either way.
fn is_twice(long: Lag, short: Lag) -> Bool {
  (long.units - 2 * short.units).abs() * 10 <= short.units
}

// One peak is at twice the other's lag, and each has at least `ratio` of the other's height.
pub spec fn clash(a: Peak, b: Peak, ratio: Ratio) -> Bool {
  are_an_octave_apart(a, b)
    and 1_000 * a.height.units >= ratio.units * b.height.units
    and 1_000 * b.height.units >= ratio.units * a.height.units
}

spec fn are_an_octave_apart(a: Peak, b: Peak) -> Bool {
  (shorter, longer) = (min(a.lag.units, b.lag.units), max(a.lag.units, b.lag.units))
  19 * shorter <= 10 * longer <= 21 * shorter
}

// A rumble lifts the start of the curve. If the dips there stay above zero, the string's own peak
// is part of the hill at lag 0, and one at a multiple of its period is chosen. That one needs a
// correlation of 0.7, so the dips before it can be only about 0.3 higher than its own.
const lifted_floor = 0.4

// Says whether the chosen peak has a rival among those that a rumble could have hidden. A strong
// high harmonic leaves a peak there too, which may be higher, but doesn't correlate nearly as well.
pub fn has_hidden_rival(chosen: Peak, curve: [Correlation], ratio: Ratio) -> Bool {
  claim result == not stands_out(chosen, find(curve, 0.4), ratio)

  find(curve, lifted_floor).any(other => {
    is_octave_rival(other, chosen, ratio)
      or (other.height > chosen.height and other.correlation >= chosen.correlation * octave_weight)
  })
}

// No peak that's an octave away has `ratio` of the chosen one's height, and none that's higher has
// 93% of its correlation.
pub spec fn stands_out(chosen: Peak, peaks: [Peak], ratio: Ratio) -> Bool {
  every other in peaks {
    (if are_an_octave_apart(chosen, other) {
      1_000 * other.height.units < ratio.units * chosen.height.units
    }) and not (other.height > chosen.height and other.correlation >= chosen.correlation * 0.93)
  }
}

// Says whether the string's period may really be longer than the chosen lag, which `choose` can
// miss in two ways. A strong third or higher harmonic has the highest peak, and no rival an octave
// away. And a short recording's curve may end before the rival's hill does.
//
// So this looks at every lag up to twice the chosen one, or to the `longest` that a string could
// have. It takes the recording to repeat perfectly wherever it wasn't searched, and a clean tone
// passes even then.
pub fn is_in_doubt(
  chosen: Peak,
  found: [Peak],
  curve: [Correlation],
  longest: Size,
  ratio: Ratio,
) -> Bool {
  claim result == not is_unrivaled(chosen, found, curve, longest, ratio)

  last = max(chosen.lag.units * 21 / 10_000_000, longest)
  if not is_searched_to(curve, last) and is_rival(1.0, chosen, ratio) { return true }
  for lag in chosen.lag.to_int(:down)..min(last + 1, curve.size) {
    if is_rival(curve[lag], chosen, ratio) { return true }
  }

  // A narrow peak can be well above the whole lags on each side of it.
  found.any(peak => peak.lag.to_int(:down) <= last and is_rival(peak.correlation, chosen, ratio))
}

// Says whether every hill up to this lag is whole, so that `find` has its top.
fn is_searched_to(curve: [Correlation], lag: Size) -> Bool {
  lag < curve.size - reach and curve[lag..curve.size - reach].any(value => value <= 0.0)
}

// Says whether a peak with this correlation, at twice the chosen lag, would be within the ratio.
fn is_rival(correlation: F64, chosen: Peak, ratio: Ratio) -> Bool {
  correlation * octave_weight >= chosen.correlation * F64(ratio.units) / 1_000.0
}

// Nothing could rival the chosen peak, up to 5% past twice its lag or up to `longest`: no point of
// the curve, no peak, and if the whole hills stop short of that, not even a perfect repeat.
pub spec fn is_unrivaled(
  chosen: Peak,
  found: [Peak],
  curve: [Correlation],
  longest: Int,
  ratio: Ratio,
) -> Bool {
  first = chosen.lag.units / 1_000_000
  last = max(21 * chosen.lag.units / 10_000_000, longest)
  (every lag in first..curve.size { lag > last or not could_rival(curve[lag], chosen, ratio) })
    and (every peak in found {
      peak.lag.units / 1_000_000 > last or not could_rival(peak.correlation, chosen, ratio)
    })
    and (not could_rival(1.0, chosen, ratio)
      or any dip in last..curve.size - reach { curve[dip] <= 0.0 })
}

// Less 7%, this correlation is at least `ratio` of the chosen peak's.
pub spec fn could_rival(correlation: F64, chosen: Peak, ratio: Ratio) -> Bool {
  correlation * 0.93 >= chosen.correlation * F64(ratio.units) / 1_000.0
}

// Placing a peak between two lags reads this many on each side, so `find` doesn't search the last
// of a curve.
pub const reach = interpolation.reach

// Returns a peak for each whole hill that rises above the floor, apart from the one at lag 0.
// Taking one from each hill passes over the ripples that noise leaves on it.
pub fn find(curve: [Correlation], floor: Correlation = 0.0) -> List<Peak> {
  claim are_peaks_of(result, curve, floor)

  hill_tops(curve, floor).map(top => peak_near(curve, top))
}

// Each peak is at the top of a whole hill, and each whole hill has its peak.
pub spec fn are_peaks_of(peaks: [Peak], curve: [Correlation], floor: F64) -> Bool {
  (every peak in peaks {
    any top in 0..curve.size {
      is_hill_top(curve, floor, top) and is_peak_near(peak, curve, top)
    }
  })
    and every from in 0..curve.size {
      every to in 0..curve.size {
        if is_hill(curve, floor, from, to) {
          any peak in peaks {
            any top in from + 1..to {
              is_top(curve, from, top, to) and is_peak_near(peak, curve, top)
            }
          }
        }
      }
    }
}

// The curve is above the floor between these two lags and not at them, all where it's searched.
spec fn is_hill(curve: [Correlation], floor: F64, from: Int, to: Int) -> Bool {
  1 <= from
    and from + 1 < to < curve.size - reach
    and curve[from] <= floor
    and curve[to] <= floor
    and every lag in from + 1..to { curve[lag] > floor }
}

spec fn is_top(curve: [Correlation], from: Int, top: Int, to: Int) -> Bool {
  0 <= from < top < to <= curve.size and every lag in from + 1..to { curve[lag] <= curve[top] }
}

spec fn is_hill_top(curve: [Correlation], floor: F64, top: Int) -> Bool {
  any from in 0..top {
    any to in top..curve.size {
      is_hill(curve, floor, from, to) and is_top(curve, from, top, to)
    }
  }
}

// The peak is a point on the curve, within a sample of `top` and no lower. Its height is its
// correlation less 7% for each octave of lag.
spec fn is_peak_near(peak: Peak, curve: [Correlation], top: Int) -> Bool {
  0 <= top < curve.size
    and (peak.lag.units - top * 1_000_000).abs() < 1_000_000
    and if peak.lag.units == top * 1_000_000 and peak.correlation == curve[top] {
      true
    } else {
      peak.correlation > curve[top] and peak.correlation == interpolate(curve, peak.lag)
    }
    and some(peak.height.units)
      == (peak.correlation * (0.93).pow((F64(peak.lag.units) / 1e6).log2()) * 1e6).round().to_int()
}

fn hill_tops(curve: [Correlation], floor: Correlation) -> List<Int> {
  claim every top in result { is_hill_top(curve, floor, top) }
  claim every from in 0..curve.size {
    every to in 0..curve.size {
      if is_hill(curve, floor, from, to) {
        any top in result { is_top(curve, from, top, to) }
      }
    }
  }

  var tops = List<Int>(), top: Int? = none
  spec var start = 0
  for lag in 2..curve.size - reach {  // Nothing can repeat in under two samples.
    // Either it's on a hill that began at `start`, or it's in a dip or still on the first hill.
    invariant if top is some(at) {
      1 <= start
        and is_top(curve, start, at, lag)
        and curve[start] <= floor
        and every k in start + 1..lag { curve[k] > floor }
    } else {
      lag > curve.size or curve[lag - 1] <= floor or every k in 1..lag { curve[k] > floor }
    }

    if curve[lag] <= floor {
      if top.take() is some(at) { tops.push(at) }
    } else if top is some(at) {
      if curve[lag] > curve[at] { top = lag }
    } else if curve[lag - 1] <= floor {
      top = lag
      spec start = lag - 1
    }
  }

  tops
}

// A high string's period is only a few dozen samples, so the nearest whole lag can be many cents
// off, and well below the real top. This climbs the curve between the lags in ever smaller steps.
fn peak_near(curve: [Correlation], top: Int) -> Peak {
  claim is_peak_near(result, curve, top)

  var lag = Lag.units(top * units_per_lag), correlation: F64 = curve[top], step = units_per_lag / 2
  while step > 100 {
    invariant step >= 0 and (lag.units - top * 1_000_000).abs() + 2 * step <= 1_000_000 and step > 0
    invariant (lag.units == top * 1_000_000 and correlation == curve[top])
      or (correlation > curve[top] and correlation == interpolate(curve, lag))

    for next in [Lag.units(lag.units - step), Lag.units(lag.units + step)] {
      value = interpolate(curve, next)
      if value > correlation { (lag, correlation) = (next, value) }
    }

    step /= 2
  }

  height = correlation * octave_weight.pow(in_samples(lag).log2())
  Peak {
    lag,
    correlation,
    height: Height.units((height * 1e6).round().to_int() else panic("a correlation is finite")),
  }
}

// Returns the curve's highest point within about `distance` lags of this one, if it's above zero.
pub fn highest_near(curve: [Correlation], lag: Lag, distance: Size) -> Peak? {
  spec first = max(lag.to_int(:half_even) - distance, 2)
  spec last = min(lag.to_int(:half_even) + distance, curve.size - reach - 1)

  claim (result is none) == every at in first..=last { curve[at] <= 0.0 }
  claim if result is some(peak) {
    any at in first..=last {
      is_top(curve, first - 1, at, last + 1) and is_peak_near(peak, curve, at)
    }
  }

  middle = lag.to_int(:half_even)
  from = max(middle - distance, 2)
  near = try curve.slice(from, min(middle + distance + 1, curve.size - reach))
  top = from + (try near.find_max_by(value => value))
  if curve[top] > 0.0 { peak_near(curve, top) } else { none }
}

fn in_samples(lag: Lag) -> F64 { F64(lag.units) / 1e6 }
