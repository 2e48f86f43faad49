// Recordings as people make them, with more in the file than one clean note.
import ./analysis { Outcome }
import ./notes { Cents }
import ./sounds { Pluck, at_440, hiss, mix }
import ./tunings { BuiltIn }

fn outcome_of(sound: [F64], tuning: BuiltIn, rate: Int = 44_100) -> Outcome {
  analysis.analyze(sounds.recording_of(sound, rate), at_440(tuning), 0.95)
}

fn is_in_tune(outcome: Outcome, note: Str, within: Cents) -> Bool {
  outcome is :measured(reading)
    and reading.target.note == note
    and reading.report().cents.abs() <= within
}

test "a stop button's click doesn't get a violin's string read as a lower one" {
  (hertz, note) = each((440.0, "A4"), (659.2551, "E5"))
  string = Pluck { hertz }.sound().map(level => level / 2.0)
  click = Pluck { hertz: 3_000.0, harmonics: [30_000.0], decay: 1_000.0 }.sound()
  outcome = outcome_of(mix(string, click[..132]), :violin)
  expect outcome is :rejected(_) or is_in_tune(outcome, note, 1)
}

test "a burst of noise at the end doesn't get a guitar's high E read as a lower string" {
  string = Pluck { hertz: 329.6276 }.sound()
  for seed in 0..100 {
    outcome = outcome_of(mix(string, hiss(12_000.0, 441, seed)), :guitar)
    expect outcome is :rejected(_) or is_in_tune(outcome, "E4", 1)
  }
}
