import json

fn shown(tuning: Tuning, estimate: Hertz) -> Text {
  report = tuning.reading_of(estimate).report()
  "{report.note} {report.cents}"
}

test "each note's frequency is the one that its label names" {
  note = each(Note.all)
  semitone = "C D EF G A B".find(note.label[0]) else panic("it starts with a letter")
  octave = note.label[1..].to_int() else panic("it ends with a digit")
  from_a4 = 12 * (octave - 4) + semitone - 9
  expect note.hertz.units == (4_400_000.0 * (2.0).pow(F64(from_a4) / 12.0)).round().to_int()
  expect note.label.lower_ascii() == note.name
}

// The expected cents were worked out with another program.
test "cents are signed, and rounded to a tenth" {
  expect shown(:violin, 440) == "A4 0.0"
  expect shown(:violin, 442) == "A4 7.9"       // 7.851
  expect shown(:violin, 435) == "A4 -19.8"     // -19.786
  expect shown(:violin, 440.0127) == "A4 0.0"  // 0.04997
  expect shown(:violin, 440.0128) == "A4 0.1"  // 0.05036
  expect shown(:violin, 439.9999) == "A4 0.0"
  expect shown(:cello, 440) == "A3 1200.0"
  expect shown(:guitar, 73.4162) == "E2 -200.0"
  expect shown(:guitar_drop_d, 73.4162) == "D2 0.0"
}

test "the nearest note is by interval, and not by hertz" {
  // A4 and E5 meet at 538.58 Hz by interval, and at 549.63 by hertz.
  expect shown(:violin, 538.5) == "A4 349.7"
  expect shown(:violin, 538.7) == "E5 -349.6"
}

test "a report is sent with all of its places" {
  expect json.encode(Tuning.violin.reading_of(442).report())
    == `{"note":"A4","target_hz":440.0000,"estimate_hz":442.0000,"cents":7.9}`
}

// This goes the other way, so that it doesn't depend on log2.
test "the target, moved by the cents, comes within half a tenth of the estimate" (
  note: Note,
  estimate: Hertz,
) {
  cents = F64(Reading { note, estimate }.report().cents.units) / 10.0
  target = F64(note.hertz.units)
  expect target * (2.0).pow((cents - 0.050001) / 1200.0) <= F64(estimate.units)
  expect F64(estimate.units) <= target * (2.0).pow((cents + 0.050001) / 1200.0)
}

test "at 440, the built-in notes have the targets that their names give" {
  note = each(Note.all)
  expect notes.target_hertz(note.label, 0, notes.standard_a4) == note.hertz
}
