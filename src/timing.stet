// Works out the frequency of the peak that was chosen.
import ./curves { Curve, LagRate }
import ./filter
import ./notes { Hertz }
import ./peaks { Peak }

// An estimate stays this near its peak's pitch, which is about half a semitone. That's one rule in
// two places: `frequency` follows no peak that would break it, and `estimate_of` refuses an
// estimate that the filter has still moved too far.
const max_percent_moved = 3

fn has_moved(found: Int, expected: Int) -> Bool {
  (found - expected).abs() * 100 > max_percent_moved * expected
}

// A string repeats nearly as well after several periods as after one, so a much weaker peak is
// something else. A peak is only timed if it passes this both before the filter and after it.
const min_share_of_first = 0.9

fn is_nearly_as_strong(peak: Peak, first: Peak) -> Bool {
  peak.correlation >= min_share_of_first * first.correlation
}

// A whine or hiss leaves ripples on the curve, and a peak is at the top of the nearest, which can
// be many cents from the string's period. So the peaks are timed where they are once that's
// filtered out. Returns none if the chosen one is then weak, or has moved.
pub fn estimate_of(chosen: Peak, found: [Peak], curve: Curve) -> Hertz? {
  claim if result is some(estimate) { has_pitch_of(estimate, chosen, curve.lag_rate) }

  // Nothing else is refused.
  claim any peaks.highest_near(_, lag, _) returned top {
    lag == chosen.lag
      and if top is some(first) and first.correlation >= 0.7 {
        any frequency(_, timed, _) returned estimate {
          is_timed_from(estimate, first, timed, curve.lag_rate)
            and (result == estimate
              or (result is none and not has_pitch_of(estimate, chosen, curve.lag_rate)))
        }
      } else {
        result is none
      }
  }

  period = chosen.lag.to_int(:half_even)
  filtered = curve.filtered(period)
  distance = filter.blur_width(period)
  first = try peaks.highest_near(filtered, chosen.lag, distance)
  if first.correlation < peaks.min_correlation { return none }

  strong = found.filter(peak => is_nearly_as_strong(peak, chosen))
  timed = strong.filter_map(peak => peaks.highest_near(filtered, peak.lag, distance))
  estimate = frequency(first, timed, curve.lag_rate)

  // A frequency times its own period, in lags, is the lag rate.
  expected = curve.lag_rate * notes.units_per_hertz * peaks.units_per_lag
  if has_moved(estimate.units * chosen.lag.units, expected) { none } else { estimate }
}

// The estimate is within 3% of the lag rate over the peak's lag. A hertz is 10,000 units, and a lag
// is 1,000,000.
pub spec fn has_pitch_of(estimate: Hertz, peak: Peak, lag_rate: Int) -> Bool {
  exact = lag_rate * 10_000 * 1_000_000
  97 * exact <= 100 * (estimate.units * peak.lag.units) <= 103 * exact
}

// How far from a whole number of periods a peak may be, in periods. What's left of a whine can put
// the peaks before it a few percent out.
const multiple_tolerance = 0.1

// Hiss moves every peak by about as much, which for a low string can be several cents of one
// period. So this times as many periods as it can, by following the peaks at the first's multiples.
fn frequency(first: Peak, found: [Peak], lag_rate: LagRate) -> Hertz {
  claim is_timed_from(result, first, found, lag_rate)

  var cycles = 1, span = first.lag.units
  for peak in found {
    invariant span == first.lag.units or any timed in found { timed.lag.units == span }

    in_periods = F64(peak.lag.units) * F64(cycles) / F64(span)
    whole = in_periods.round().to_int() else panic("a lag is at least 1")
    is_multiple = whole > cycles and (in_periods - F64(whole)).abs() <= multiple_tolerance

    // Each step is small, but many of them mustn't add up to another note.
    has_strayed = has_moved(peak.lag.units, whole * first.lag.units)
    if is_multiple and not has_strayed and is_nearly_as_strong(peak, first) {
      (cycles, span) = (whole, peak.lag.units)
    }
  }

  estimate: Hertz = notes.ExactHertz.from_ratio(
    cycles * lag_rate * peaks.units_per_lag,
    span,
    :half_even,
  ) else panic("a lag is at least 1")
  prove is_timing(estimate, cycles, span, first, lag_rate)
  estimate
}

// The estimate times the chosen peak, or one that's within 3% of a whole number of its lags.
spec fn is_timed_from(estimate: Hertz, chosen: Peak, found: [Peak], lag_rate: Int) -> Bool {
  any cycles: Int {
    is_timing(estimate, cycles, chosen.lag.units, chosen, lag_rate) or any timed in found {
      is_timing(estimate, cycles, timed.lag.units, chosen, lag_rate)
    }
  }
}

// To its four places, the estimate has this many cycles in `span` millionths of a lag.
spec fn is_timing(estimate: Hertz, cycles: Int, span: Int, chosen: Peak, lag_rate: Int) -> Bool {
  cycles >= 1
    and 97 * cycles * chosen.lag.units <= 100 * span <= 103 * cycles * chosen.lag.units
    and 2 * (estimate.units * span - cycles * lag_rate * 10_000 * 1_000_000).abs() <= span
}
