test "an estimate is timed over many periods, but doesn't follow peaks that drift from the first" {
  first = Peak { lag: 100, correlation: 1.0, height: 0.5 }
  expect frequency(first, [first, Peak { ..first, lag: 402 }], 8_040) == 80

  // Each is 0.029 of a period late, by the one before it.
  var found: List<Peak> = [first]
  for cycles in 2..=40 {
    before = found[found.size - 1].lag.units
    lag = peaks.Lag.units(before * (cycles * 1_000 + 29) / ((cycles - 1) * 1_000))
    found.push(Peak { ..first, lag })
  }

  expect 97.08 <= frequency(first, found, 10_000) <= 100
}
