// How the tests have a sound analyzed, and judge the answer.
import ./analysis
import ./notes { Cents }
import ./outcomes { Outcome }
import ./peaks { Ratio }
import ./raw { SkipMs }
import ./sounds { Sound }
import ./tunings { BuiltIn }

pub fn outcome_of(
  sound: Sound,
  tuning: BuiltIn,
  ratio: Ratio = peaks.default_ratio,
  skip_ms: SkipMs = 0,
) -> Outcome {
  analysis.analyze(sound.file(), sounds.at_440(tuning), ratio, skip_ms)
}

// The same, for a tuning whose targets are these pitches.
pub fn outcome_against(sound: Sound, pitches: [F64], skip_ms: SkipMs = 0) -> Outcome {
  analysis.analyze(sound.file(), sounds.targets_at(pitches), peaks.default_ratio, skip_ms)
}

pub fn measured_hertz(outcome: Outcome) -> F64? {
  :measured(reading) = outcome else return none
  F64(reading.estimate.units) / 1e4
}

// How far the estimate is above the pitch that was really played.
pub fn cents_above(outcome: Outcome, hertz: F64) -> F64? {
  1_200.0 * ((try measured_hertz(outcome)) / hertz).log2()
}

// This goes by the estimate, so it doesn't depend on the note or the cents that are shown.
pub fn reads_as(outcome: Outcome, hertz: F64, within_cents: F64) -> Bool {
  cents_above(outcome, hertz) is some(cents) and cents.abs() <= within_cents
}

// This goes by the note and the cents that are shown.
pub fn shows(outcome: Outcome, note: Str, cents: Cents, within: Cents) -> Bool {
  outcome is :measured(reading)
    and reading.report().note == note
    and (reading.report().cents - cents).abs() <= within
}

pub fn is_in_tune(outcome: Outcome, note: Str, within: Cents) -> Bool {
  shows(outcome, note, 0, within)
}

// The note and the cents as they're shown, or the reason.
pub fn shown(outcome: Outcome) -> Text {
  match outcome {
    :measured(reading) => "{reading.report().note} {reading.report().cents}"
    :rejected(reason) => reason.name
  }
}

// The estimate to the nearest hertz, or the reason.
pub fn answer_for(sound: Sound, tuning: BuiltIn) -> Text {
  match outcome_of(sound, tuning) {
    :measured(reading) => "{reading.estimate.to_int(:half_even)} Hz"
    :rejected(reason) => reason.name
  }
}
