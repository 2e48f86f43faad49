// How well a stretch of sound repeats after each delay, or lag, that a string could have.
import ./correlation { Correlation }
import ./filter
import ./peaks
import ./raw { SampleRate }
import ./targets { Targets }

// A string may be an octave flat, and the hill at twice that period ends before five of the lowest
// target's.
const searched_periods = 5

// A stretch that holds this many periods of the lowest target can be searched in full.
pub const full_search_periods = 7

// A high target at a low rate has a period of only 8 samples. So a stretch with under 82 samples is
// oversampled, and a search covers at least 200 lags.
const min_plain_samples = 82
const oversampled_steps = 4
const min_lags = 200

// Filtering shortens a stretch, and one with fewer samples than this has none to spare.
const min_filtered_samples = 200

// Lags a second. It's the sample rate, unless the stretch is oversampled.
pub type LagRate = Int where 8_000 <= it <= oversampled_steps * 192_000

pub type Curve {
  pub readonly scores: List<Correlation>,  // one for each lag
  pub readonly lag_rate: LagRate,
  pub readonly samples: [i16],
  pub readonly steps: u8,  // lags to a sample
}
  // An oversampled stretch is too short to filter, so the filter can take a lag for a sample.
  claim @steps == 1 or @samples.size < min_filtered_samples

pub fn of(samples: [i16], rate: SampleRate, targets: Targets) -> Curve {
  proved require samples.size >= targets.periods(2, rate)
  claim result.samples == samples and result.lag_rate == rate * result.steps
  claim result.steps == (if samples.size < 82 { 4 } else { 1 })
  claim is_long_enough(
    result.scores.size - peaks.reach,
    samples.size * result.steps,
    result.lag_rate,
    targets,
  )

  claim any correlation.autocorrelate(its_samples, _, its_steps) returned scores {
    its_samples == samples and its_steps == result.steps and identical(result.scores, scores)
  }

  steps: u8 = if samples.size < min_plain_samples { oversampled_steps } else { 1 }
  lags = lags_to_search(samples.size, rate, steps, targets)
  scores = correlation.autocorrelate(samples, lags + peaks.reach, steps)
  Curve { scores, lag_rate: rate * steps, samples, steps }
}

fn lags_to_search(sample_count: Size, rate: SampleRate, steps: u8, targets: Targets) -> Int {
  claim is_long_enough(result, sample_count * steps, rate * steps, targets)
  claim 0 <= result <= sample_count * steps * 3 / 4

  // Any two stretches look alike if they're short, so a quarter always has to overlap.
  wanted = max(targets.periods(searched_periods, rate), min_lags)
  min(wanted * steps, sample_count * steps * 3 / 4)
}

// The search covers five periods of each target, or three quarters of the stretch's `length`, which
// is in lags. A hertz is 10,000 units.
pub spec fn is_long_enough(lags: Int, length: Int, lag_rate: Int, targets: Targets) -> Bool {
  lags >= length * 3 / 4
    or every target in targets.all { lags * target.hertz.units >= 5 * 10_000 * lag_rate }
}

// Returns the scores with all but about ten harmonics of this period, in lags, filtered out of the
// sound. A short stretch's are returned as they are.
pub fn Curve.filtered(self, period: Size) -> List<Correlation> {
  claim before filter.around(_, _) { @steps == 1 }

  if @samples.size < min_filtered_samples { return @scores }
  signal = filter.around(period, @samples)
  correlation.of_signal(signal, min(@scores.size, signal.size))
}
