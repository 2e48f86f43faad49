import math { pi }

fn peak(lag: Lag, height: Height) -> Peak { Peak { lag, correlation: 1.0, height } }

test "peaks an octave apart are ambiguous at the ratio, and clear just under it" {
  best = peak(100, 0.5)
  lag: Lag = each(50, 200, 190, 210)
  expect choose([best, peak(lag, each(0.475, 0.5))], 0.95) is :ambiguous
  expect choose([peak(lag, 0.474999), best], 0.95) == :clear(best)
  expect choose([peak(lag, 0.475), best], 0.951) == :clear(best)
}

test "a close peak that isn't an octave away doesn't count" {
  best = peak(100, 0.5)
  expect choose([peak(each(150, 189.9, 210.1, 300), 0.499), best], 0.95) == :clear(best)
}

expect choose([], 0.95) is :no_peak

test "a wave's peaks are found between its lags, and each octave is 7% lower" {
  period = each(5.3, 12.5, 100.25, 2_000.7)
  lags = (4.75 * period).to_int() else panic("it's finite")
  peaks = find(List.filled_by(lags + reach, lag => (2.0 * pi * F64(lag) / period).cos()))
  expect peaks.size == 4
  for i, found in peaks {
    expect (F64(found.lag.units) / 1e6 - period * F64(i + 1)).abs() < period * 1e-4
    expect (found.correlation - 1.0).abs() < 1e-4
  }

  expect (F64(peaks[1].height.units) / F64(peaks[0].height.units) - 0.93).abs() < 1e-4
}

test "the hill at lag 0 and one that's cut off aren't peaks" {
  expect find(List.filled_by(110 + reach, lag => (2.0 * pi * F64(lag) / 100.0).cos())).is_empty()
}

// `find` searches `lags` of it, and it's zero apart from these (lag, correlation) pairs.
fn curve_with(lags: Size, points: [(Int, Correlation)]) -> List<Correlation> {
  var curve = List<Correlation>.filled(lags + reach, 0.0)
  for (lag, value) in points { curve[lag] = value }
  curve
}

// At 0.95, a correlation of 0.9 is rivaled by one of 0.9194 an octave down.
const middling = Peak { lag: 100, correlation: 0.9, height: 0.5 }

test "a rival anywhere near twice the chosen lag puts it in doubt" {
  lag = each(190, 200, 210)
  expect is_in_doubt(middling, [], curve_with(300, [(lag, 0.92)]), 0, 0.95)
  expect not is_in_doubt(middling, [], curve_with(300, [(lag, 0.919)]), 0, 0.95)
  expect not is_in_doubt(middling, [], curve_with(300, [(lag, 0.92)]), 0, 0.951)
  expect not is_in_doubt(middling, [], curve_with(300, [(211, 1.0)]), 0, 0.95)
}

test "only a peak that nothing could rival is clear of a hill that wasn't searched" {
  expect not is_in_doubt(middling, [], curve_with(211, []), 0, 0.95)
  curve = each(curve_with(150, []), curve_with(210, []), curve_with(211, [(210, 0.1)]))
  expect is_in_doubt(Peak { ..middling, correlation: 0.978 }, [], curve, 0, 0.95)
  expect not is_in_doubt(Peak { ..middling, correlation: 0.98 }, [], curve, 0, 0.95)
}

test "a rival at any lag that a string could have puts it in doubt" {
  expect is_in_doubt(middling, [], curve_with(600, [(each(150, 300, 400), 0.92)]), 400, 0.95)
  expect not is_in_doubt(middling, [], curve_with(600, [(401, 1.0)]), 400, 0.95)
  expect is_in_doubt(middling, [], curve_with(400, []), 400, 0.95)
}

test "a narrow peak is a rival, though the whole lags beside it aren't" {
  curve = curve_with(600, [(300, 0.8), (301, 0.8)])
  narrow = Peak { lag: 300.5, correlation: 0.92, height: 0.4 }
  expect is_in_doubt(middling, [narrow], curve, 400, 0.95)
  expect not is_in_doubt(middling, [narrow], curve, 299, 0.95)
}

test "a peak on the hill at lag 0 is a rival, if the curve dips to 0.4 on each side of it" {
  var curve = curve_with(300, [])
  for lag in 0..90 { curve[lag] = 0.4 }
  curve[each(25, 33, 50)] = 0.9
  expect find(curve).is_empty() and has_hidden_rival(middling, curve, 0.95)
}

test "a high harmonic's peak is no rival, unless it correlates nearly as well" {
  expect not has_hidden_rival(middling, curve_with(300, [(9, 0.83)]), 0.95)
  expect has_hidden_rival(middling, curve_with(300, [(9, 0.84)]), 0.95)
}

test "a ratio is read only if clean tones would pass it" {
  expect read_ratio("0.94") == 0.94 and read_ratio("1") == 1
  expect read_ratio(each("0.939", "1.001", "0.9505", "high", "")) is none
}

test "any curve has its peaks found without a panic" (pattern: List<Correlation>, repeats: u8) {
  var curve = List<Correlation>()
  for _ in 0..repeats % 8 { curve.extend(pattern) }
  curve.grow_by(reach + 1, 0.0)
  expect find(curve).all(found => found.correlation > 0.0)
}

test "a hill at lag 1 isn't a peak" {
  expect find([0.0, 0.3, -0.8] + List<Correlation>.filled(reach + 1, 0.0)).is_empty()
}

test "a peak is found again on another curve, if that has one nearby" {
  curve = List<Correlation>.filled_by(400, lag => (2.0 * pi * F64(lag) / 200.5).cos())
  expect highest_near(curve, each(191, 200.5, 210), 10) is some(found)
    and (found.lag - 200.5).abs() < 0.01
  expect highest_near(curve, each(100, 395, 1_000), 10) is none
}

test "any curve is searched near any lag without a panic" (
  pattern: List<Correlation>,
  lag: Lag,
  distance: u8,
) {
  var curve = copy pattern
  curve.grow_by(reach + 1, 0.0)
  for near in find(curve).map(found => found.lag) + [lag] {
    expect highest_near(curve, near, distance).map(found => found.correlation > 0.0) else true
  }
}
