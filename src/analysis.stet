// From an uploaded file to its reading, or the reason why it has none. In order, the steps are:
// 1. `screening.screen` turns away a file that's malformed or too short.
// 2. The skipped part is left out, and so are any zeros that follow it.
// 3. `pitch.measure` takes what's left as one pitch, and measures it.
// 4. `ends.have_another_pitch` refuses that reading if the recording starts or ends on another.
import ./correlation
import ./ends
import ./loudness
import ./outcomes { Outcome }
import ./peaks { Ratio }
import ./pitch
import ./raw { SampleRate, SkipMs }
import ./screening { has_two_periods }
import ./targets { Targets }

pub fn analyze(file: [u8], targets: Targets, ratio: Ratio, skip_ms: SkipMs) -> Outcome {
  claim if raw.is_well_formed(file) and not has_two_periods(file, targets, skip_ms) {
    result == :rejected(:too_short) and correlation.autocorrelate never called
  }

  claim if result is :measured(reading) {
    raw.is_well_formed(file) and targets.is_nearest(reading.target, reading.estimate)
  }

  // Whatever was recorded, a reading is between two strings, or within 250 cents of the outermost.
  claim if result is :measured(reading) {
    targets.spans(reading.estimate) or -250 <= reading.report().cents <= 250
  }

  // Any other file gets the answer that its samples after the skip give, less any leading zeros.
  claim if raw.is_well_formed(file) and has_two_periods(file, targets, skip_ms) {
    any loudness.after_silence(samples, _) returned sound {
      raw.are_samples_of(samples, file, raw.skipped_count(file, skip_ms))
        and result == measure_unless_ends_differ(sound, raw.stated_rate(file), targets, ratio)
    }
  }

  rate = screening.screen(file, targets, skip_ms) catch reason { return :rejected(reason) }
  samples = raw.read_samples(file, raw.samples_in(skip_ms, rate))
  sound = loudness.after_silence(samples, targets.periods(2, rate))
  measure_unless_ends_differ(sound, rate, targets, ratio)
}

fn measure_unless_ends_differ(
  sound: [i16],
  rate: SampleRate,
  targets: Targets,
  ratio: Ratio,
) -> Outcome {
  proved require sound.size >= targets.periods(2, rate)
  spec own = pitch.measure(sound, rate, targets, ratio)

  claim result
    == if own is :measured(reading) and any other in ends.pitches(sound, rate, targets, ratio) {
      100 * other.units < 95 * reading.estimate.units
        or 100 * other.units > 105 * reading.estimate.units
    } {
      :rejected(:ambiguous)
    } else {
      own
    }

  outcome = pitch.measure(sound, rate, targets, ratio)
  :measured(reading) = outcome else return outcome
  ends_differ = ends.have_another_pitch(reading.estimate, sound, rate, targets, ratio)
  if ends_differ { :rejected(:ambiguous) } else { outcome }
}

// Two files that differ only in the part that's skipped get the same answer.
pub proof fn skipped_sound_is_ignored(
  a: [u8],
  b: [u8],
  targets: Targets,
  ratio: Ratio,
  skip_ms: SkipMs,
) {
  require a.size == b.size
  require every at in 0..a.size {
    a[at] == b[at] or 8 <= at < 8 + 2 * raw.skipped_count(a, skip_ms)
  }

  claim if analyze(a, targets, ratio, skip_ms) returns of_a {
    if analyze(b, targets, ratio, skip_ms) returns of_b { of_a == of_b }
  }

  if raw.is_well_formed(a) {
    skipped = raw.skipped_count(a, skip_ms)
    prove raw.read_samples(a, skipped) == raw.read_samples(b, skipped)
  }
}

// A file that's long enough gets the same answer with any number of zero samples put before it.
pub proof fn leading_silence_is_ignored(plain: [u8], late: [u8], targets: Targets, ratio: Ratio) {
  require raw.is_well_formed(plain) and has_two_periods(plain, targets, 0)
  require late.size >= plain.size and late.size % 2 == 0
  require every at in 0..late.size {
    added = late.size - plain.size
    late[at] == if at < 8 { plain[at] } else if at < 8 + added { 0 } else { plain[at - added] }
  }

  claim if analyze(plain, targets, ratio, 0) returns of_plain {
    if analyze(late, targets, ratio, 0) returns of_late { of_plain == of_late }
  }

  prove raw.stated_rate(late) == raw.stated_rate(plain)
  prove raw.is_well_formed(late)
  prove has_two_periods(late, targets, 0)

  rate = raw.stated_rate(plain)
  (early_samples, late_samples) = (raw.read_samples(plain, 0), raw.read_samples(late, 0))
  loudness.more_silence_is_left_out(early_samples, late_samples, targets.periods(2, rate))
}
