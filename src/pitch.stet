// Measures a sound as one pitch: finds the stretch where it's sounding, chooses a peak of that
// stretch's curve, times the peak, and names the nearest target.
import ./curves { Curve }
import ./loudness
import ./notes { Hertz }
import ./outcomes { Outcome }
import ./peaks { Peak, Ratio }
import ./raw { SampleRate }
import ./targets { Targets }
import ./timing

pub fn measure(sound: [i16], rate: SampleRate, targets: Targets, ratio: Ratio) -> Outcome {
  proved require sound.size >= targets.periods(2, rate)

  // It gets the answer that its own stretch's curve gives.
  claim any loudness.sounding(searched, _, _, _) returned found {
    searched == sound and any curves.of(its_samples, its_rate, its_targets) returned curve {
      its_samples == sound[found.from..found.to]
        and its_rate == rate
        and its_targets == targets
        and result == read_curve(curve, targets, ratio)
    }
  }

  full_size = targets.periods(curves.full_search_periods, rate)
  stretch = loudness.sounding(sound, rate, targets.periods(2, rate), full_size)
  read_curve(curves.of(stretch.of(sound), rate, targets), targets, ratio)
}

// Chooses the peak that's the string's period, and times it, unless the choice is in doubt.
fn read_curve(curve: Curve, targets: Targets, ratio: Ratio) -> Outcome {
  spec tops = peaks.find(curve.scores)
  spec lifted_tops = peaks.find(curve.scores, 0.4)

  // In lags. A hertz is 10,000 units, and a lag is 1,000,000.
  spec two_periods = (2 * 10_000 * curve.lag_rate).ceil_div(targets.lowest().units)

  // A reading comes from the curve's highest peak, and only if that has no rival.
  claim if result is :measured(reading) {
    peaks.choose(tops, ratio) is :clear(chosen)
      and peaks.is_unrivaled(chosen, tops, curve.scores, two_periods, ratio)
      and peaks.stands_out(chosen, lifted_tops, ratio)
      and timing.estimate_of(chosen, tops, curve) == reading.estimate
      and timing.has_pitch_of(reading.estimate, chosen, curve.lag_rate)
      and targets.is_nearest(reading.target, reading.estimate)
  }

  // No reading is over 250 cents outside the strings. The prover knows little about logarithms, so
  // the first of these also gives a looser limit in hertz.
  claim if result is :measured(reading) { 2 * reading.estimate.units >= targets.lowest().units }

  claim if result is :measured(reading) {
    targets.spans(reading.estimate) or -250 <= reading.report().cents <= 250
  }

  // Whatever peaks were found, the recording can't repeat that well an octave under a reading.
  claim if result is :measured(_) and peaks.choose(tops, ratio) is :clear(chosen) {
    every lag: Size {
      if 19 * chosen.lag.units <= 10_000_000 * lag <= 21 * chosen.lag.units {
        not peaks.could_rival(
          if lag < curve.scores.size { curve.scores[lag] } else { 1.0 },
          chosen,
          ratio,
        )
      }
    }
  }

  // A strong peak is only refused for a rival, for not outlasting the filter, or for being too far
  // outside the tuning's strings.
  claim match peaks.choose(tops, ratio) {
    :clear(chosen) => if chosen.correlation >= 0.7 and chosen.lag.units / 1_000_000 <= two_periods {
      if peaks.is_unrivaled(chosen, tops, curve.scores, two_periods, ratio)
          and peaks.stands_out(chosen, lifted_tops, ratio)
          and timing.estimate_of(chosen, tops, curve) is some(estimate) {
        result is :measured(_)
          or (result == :rejected(:no_pitch) and 2 * estimate.units < targets.lowest().units)
          or (result == :rejected(:out_of_range)
            and 2 * estimate.units >= targets.lowest().units
            and not targets.spans(estimate)
            and not (-250 <= targets.reading_of(estimate).report().cents <= 250))
      } else {
        result == :rejected(:ambiguous)
      }
    } else {
      result == :rejected(:no_pitch)
    }
    :ambiguous => result == :rejected(
      if every peak in tops { peak.correlation < 0.7 } { :no_pitch } else { :ambiguous }
    )
    :no_peak => result == :rejected(:no_pitch)
  }

  found = peaks.find(curve.scores)
  if found.all(peak => peak.correlation < peaks.min_correlation) { return :rejected(:no_pitch) }

  longest = targets.periods(2, curve.lag_rate)
  prove longest == two_periods
  match peaks.choose(found, ratio) {
    :clear(peak) if not could_be_a_string(peak, longest) => :rejected(:no_pitch)
    :clear(peak) if peaks.is_in_doubt(peak, found, curve.scores, longest, ratio) =>
      :rejected(:ambiguous)
    :clear(peak) if peaks.has_hidden_rival(peak, curve.scores, ratio) => :rejected(:ambiguous)
    :clear(peak) => {
      estimate = timing.estimate_of(peak, found, curve) else return :rejected(:ambiguous)
      match_to_target(estimate, targets)
    }
    :no_peak => :rejected(:no_pitch)
    :ambiguous => :rejected(:ambiguous)
  }
}

fn could_be_a_string(peak: Peak, longest: Int) -> Bool {
  claim result == (peak.correlation >= 0.7 and peak.lag.units / 1_000_000 <= longest)

  peak.correlation >= peaks.min_correlation and peak.lag.to_int(:down) <= longest
}

// A peak's lag only shows roughly whether it's too low, so the estimate settles that.
pub fn match_to_target(estimate: Hertz, targets: Targets) -> Outcome {
  if 2 * estimate.units < targets.lowest().units { return :rejected(:no_pitch) }
  reading = targets.reading_of(estimate)
  if targets.is_out_of_range(reading) { :rejected(:out_of_range) } else { :measured(reading) }
}
