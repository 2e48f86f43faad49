import json
import ./sounds { at_440 }
import ./tunings { BuiltIn }

fn shown(tuning: BuiltIn, estimate: Hertz) -> Text {
  report = at_440(tuning).reading_of(estimate).report()
  "{report.note} {report.cents}"
}

// The expected cents were worked out with another program.
test "cents are signed, and rounded to a tenth" {
  expect shown(:violin, 440) == "A4 0.0"
  expect shown(:violin, 442) == "A4 7.9"       // 7.851
  expect shown(:violin, 435) == "A4 -19.8"     // -19.786
  expect shown(:violin, 440.0127) == "A4 0.0"  // 0.04997
  expect shown(:violin, 440.0128) == "A4 0.1"  // 0.05036
  expect shown(:violin, 439.9999) == "A4 0.0"
  expect shown(:cello, 440) == "A3 1200.0"
  expect shown(:guitar, 73.4162) == "E2 -200.0"
  expect shown(:guitar_drop_d, 73.4162) == "D2 0.0"
}

test "the nearest note is by interval, and not by hertz" {
  // A4 and E5 meet at 538.58 Hz by interval, and at 549.63 by hertz.
  expect shown(:violin, 538.5) == "A4 349.7"
  expect shown(:violin, 538.7) == "E5 -349.6"
}

test "a report is sent with all of its places" {
  expect json.encode(at_440(:violin).reading_of(442).report())
    == `{"note":"A4","target_hz":440.0000,"estimate_hz":442.0000,"cents":7.9}`
}

// This goes the other way, so that it doesn't depend on log2.
test "the target, moved by the cents, comes within half a tenth of the estimate" (
  target: Target,
  estimate: Hertz,
) {
  cents = F64(Reading { target, estimate }.report().cents.units) / 10.0
  units = F64(target.hertz.units)
  expect units * (2.0).pow((cents - 0.050001) / 1200.0) <= F64(estimate.units)
  expect F64(estimate.units) <= units * (2.0).pow((cents + 0.050001) / 1200.0)
}

test "a pitch that's equally near two targets gets the lower, whichever comes first" {
  (low, high) = (Target { note: "A2", hertz: 110 }, Target { note: "A4", hertz: 440 })
  both = if each(true, false) { Targets { all: [low, high] } } else { Targets { all: [high, low] } }
  expect both.lowest() == 110
  expect both.reading_of(220).target == low and both.reading_of(220.0001).target == high
}
