// From an uploaded file to its reading, or the reason why it has none.
import ./correlation
import ./curves { Curve }
import ./loudness
import ./notes { Hertz }
import ./outcomes { Outcome }
import ./peaks { Peak, Ratio }
import ./raw { SampleRate, SkipMs }
import ./screening { has_two_periods }
import ./targets { Targets }
import ./timing

pub fn analyze(file: [u8], targets: Targets, ratio: Ratio, skip_ms: SkipMs = 0) -> Outcome {
  claim if raw.is_well_formed(file) and not has_two_periods(file, targets, skip_ms) {
    result == :rejected(:too_short) and correlation.autocorrelate never called
  }

  claim if result is :measured(reading) {
    raw.is_well_formed(file) and targets.is_nearest(reading.target, reading.estimate)
  }

  // Whatever was recorded, a reading is between two strings, or within 250 cents of the outermost.
  claim if result is :measured(reading) {
    targets.spans(reading.estimate) or -250 <= reading.report().cents <= 250
  }

  // Any other file gets the answer that its samples after the skip give, less any leading zeros.
  claim if raw.is_well_formed(file) and has_two_periods(file, targets, skip_ms) {
    any loudness.after_silence(samples, _) returned sound {
      raw.are_samples_of(samples, file, raw.skipped_count(file, skip_ms))
        and result == outcome_of_sound(sound, raw.stated_rate(file), targets, ratio)
    }
  }

  rate = screening.screen(file, targets, skip_ms) catch reason { return :rejected(reason) }
  samples = raw.read_samples(file, raw.samples_in(skip_ms, rate))
  sound = loudness.after_silence(samples, targets.periods(2, rate))
  outcome_of_sound(sound, rate, targets, ratio)
}

// Two files that differ only in the part that's skipped get the same answer.
pub proof fn skipped_sound_is_ignored(
  a: [u8],
  b: [u8],
  targets: Targets,
  ratio: Ratio,
  skip_ms: SkipMs,
) {
  require a.size == b.size
  require every at in 0..a.size {
    a[at] == b[at] or 8 <= at < 8 + 2 * raw.skipped_count(a, skip_ms)
  }

  claim if analyze(a, targets, ratio, skip_ms) returns of_a {
    if analyze(b, targets, ratio, skip_ms) returns of_b { of_a == of_b }
  }

  prove raw.is_well_formed(a) == raw.is_well_formed(b)

  if raw.is_well_formed(a) {
    skipped = raw.skipped_count(a, skip_ms)
    prove raw.read_samples(a, skipped) == raw.read_samples(b, skipped)
  }
}

// A file that's long enough gets the same answer with any number of zero samples put before it.
pub proof fn leading_silence_is_ignored(plain: [u8], late: [u8], targets: Targets, ratio: Ratio) {
  require raw.is_well_formed(plain) and has_two_periods(plain, targets, 0)
  require late.size >= plain.size and late.size % 2 == 0
  require every at in 0..late.size {
    added = late.size - plain.size
    late[at] == if at < 8 { plain[at] } else if at < 8 + added { 0 } else { plain[at - added] }
  }

  claim if analyze(plain, targets, ratio) returns of_plain {
    if analyze(late, targets, ratio) returns of_late { of_plain == of_late }
  }

  prove raw.stated_rate(late) == raw.stated_rate(plain)
  prove raw.is_well_formed(late)
  prove has_two_periods(late, targets, 0)

  rate = raw.stated_rate(plain)
  (early_samples, late_samples) = (raw.read_samples(plain, 0), raw.read_samples(late, 0))
  loudness.more_silence_is_left_out(early_samples, late_samples, targets.periods(2, rate))
}

// A sound may have two things in turn, such as two strings, or a string and a loud click. Its note
// is then one of them, or a period that they share. Either way, one of its ends has another pitch.
fn outcome_of_sound(sound: [i16], rate: SampleRate, targets: Targets, ratio: Ratio) -> Outcome {
  proved require sound.size >= targets.periods(2, rate)
  spec own = outcome_of_note(sound, rate, targets, ratio)

  claim result
    == if own is :measured(reading) and any other in pitches_at_ends(sound, rate, targets, ratio) {
      100 * other.units < 95 * reading.estimate.units
        or 100 * other.units > 105 * reading.estimate.units
    } {
      :rejected(:ambiguous)
    } else {
      own
    }

  outcome = outcome_of_note(sound, rate, targets, ratio)
  :measured(reading) = outcome else return outcome
  others = pitches_at_ends(sound, rate, targets, ratio)
  if others.any(other => is_another_note(other, reading.estimate)) {
    :rejected(:ambiguous)
  } else {
    outcome
  }
}

fn outcome_of_note(sound: [i16], rate: SampleRate, targets: Targets, ratio: Ratio) -> Outcome {
  proved require sound.size >= targets.periods(2, rate)

  // It gets the answer that its own stretch's curve gives.
  claim any loudness.note(searched, _, _, _) returned found {
    searched == sound and any curves.of(its_samples, its_rate, its_targets) returned curve {
      its_samples == sound[found.from..found.to]
        and its_rate == rate
        and its_targets == targets
        and result == outcome_of_curve(curve, targets, ratio)
    }
  }

  full_size = targets.periods(curves.full_search_periods, rate)
  note = loudness.note(sound, rate, targets.periods(2, rate), full_size)
  outcome_of_curve(curves.of(note.of(sound), rate, targets), targets, ratio)
}

// Returns the estimate for each end that would be measured by itself.
fn pitches_at_ends(sound: [i16], rate: SampleRate, targets: Targets, ratio: Ratio) -> List<Hertz> {
  var pitches = List<Hertz>()
  min_size = targets.periods(curves.full_search_periods, rate)
  if sound.size <= min_size { return pitches }
  for end in loudness.ends(sound, rate, min_size) {
    if outcome_of_note(end.of(sound), rate, targets, ratio) is :measured(reading) {
      pitches.push(reading.estimate)
    }
  }

  pitches
}

// 5% is nearly a semitone, which is more than vibrato or a sharp start moves a string.
fn is_another_note(other: Hertz, estimate: Hertz) -> Bool {
  (other.units - estimate.units).abs() * 100 > 5 * estimate.units
}

fn outcome_of_curve(curve: Curve, targets: Targets, ratio: Ratio) -> Outcome {
  spec tops = peaks.find(curve.scores)
  spec lifted_tops = peaks.find(curve.scores, 0.4)
  spec two_periods = (2 * 10_000 * curve.lag_rate).ceil_div(targets.lowest().units)

  // A reading comes from the curve's highest peak, and only if that has no rival.
  claim if result is :measured(reading) {
    peaks.choose(tops, ratio) is :clear(chosen)
      and peaks.is_unrivaled(chosen, tops, curve.scores, two_periods, ratio)
      and peaks.stands_out(chosen, lifted_tops, ratio)
      and timing.estimate_of(chosen, tops, curve) == reading.estimate
      and timing.has_pitch_of(reading.estimate, chosen, curve.lag_rate)
      and targets.is_nearest(reading.target, reading.estimate)
  }

  // No reading is over 250 cents outside the strings. The prover knows little about logarithms, so
  // the first of these also gives a looser limit in hertz.
  claim if result is :measured(reading) { 2 * reading.estimate.units >= targets.lowest().units }

  claim if result is :measured(reading) {
    targets.spans(reading.estimate) or -250 <= reading.report().cents <= 250
  }

  // Whatever peaks were found, the recording can't repeat that well an octave under a reading.
  claim if result is :measured(_) and peaks.choose(tops, ratio) is :clear(chosen) {
    every lag: Size {
      if 19 * chosen.lag.units <= 10_000_000 * lag <= 21 * chosen.lag.units {
        not peaks.could_rival(
          if lag < curve.scores.size { curve.scores[lag] } else { 1.0 },
          chosen,
          ratio,
        )
      }
    }
  }

  // A strong peak is only refused for a rival, for not outlasting the filter, or for being too far
  // outside the tuning's strings.
  claim match peaks.choose(tops, ratio) {
    :clear(chosen) => if chosen.correlation >= 0.7 and chosen.lag.units / 1_000_000 <= two_periods {
      if peaks.is_unrivaled(chosen, tops, curve.scores, two_periods, ratio)
          and peaks.stands_out(chosen, lifted_tops, ratio)
          and timing.estimate_of(chosen, tops, curve) is some(estimate) {
        result is :measured(_)
          or (result == :rejected(:no_pitch) and 2 * estimate.units < targets.lowest().units)
          or (result == :rejected(:out_of_range)
            and 2 * estimate.units >= targets.lowest().units
            and not targets.spans(estimate)
            and not (-250 <= targets.reading_of(estimate).report().cents <= 250))
      } else {
        result == :rejected(:ambiguous)
      }
    } else {
      result == :rejected(:no_pitch)
    }
    :ambiguous => result == :rejected(
      if every peak in tops { peak.correlation < 0.7 } { :no_pitch } else { :ambiguous }
    )
    :no_peak => result == :rejected(:no_pitch)
  }

  found = peaks.find(curve.scores)
  if found.all(peak => peak.correlation < peaks.min_correlation) { return :rejected(:no_pitch) }

  longest = targets.periods(2, curve.lag_rate)
  prove longest == two_periods
  match peaks.choose(found, ratio) {
    :clear(peak) if not could_be_a_string(peak, longest) => :rejected(:no_pitch)
    :clear(peak) if peaks.is_in_doubt(peak, found, curve.scores, longest, ratio) =>
      :rejected(:ambiguous)
    :clear(peak) if peaks.has_hidden_rival(peak, curve.scores, ratio) => :rejected(:ambiguous)
    :clear(peak) => {
      estimate = timing.estimate_of(peak, found, curve) else return :rejected(:ambiguous)
      outcome_of_estimate(estimate, targets)
    }
    :no_peak => :rejected(:no_pitch)
    :ambiguous => :rejected(:ambiguous)
  }
}

// A peak's lag only shows roughly whether it's too low, so the estimate settles that.
fn outcome_of_estimate(estimate: Hertz, targets: Targets) -> Outcome {
  if 2 * estimate.units < targets.lowest().units { return :rejected(:no_pitch) }
  reading = targets.reading_of(estimate)
  if targets.is_out_of_range(reading) { :rejected(:out_of_range) } else { :measured(reading) }
}

fn could_be_a_string(peak: Peak, longest: Int) -> Bool {
  claim result == (peak.correlation >= 0.7 and peak.lag.units / 1_000_000 <= longest)

  peak.correlation >= peaks.min_correlation and peak.lag.to_int(:down) <= longest
}
