// Turns away a file that's malformed or too short, without reading its samples.
import ./outcomes { Rejection }
import ./raw { SampleRate, SkipMs }
import ./targets { Targets }

// Returns the sample rate of a file that's fit to analyze. It's quick, so an upload can call it.
pub fn screen(file: [u8], targets: Targets, skip_ms: SkipMs) -> SampleRate {
  claim succeeds == (raw.is_well_formed(file) and has_two_periods(file, targets, skip_ms))
  claim if raw.is_well_formed(file) and not has_two_periods(file, targets, skip_ms) {
    fails Rejection.too_short
  }

  claim if succeeds { result == raw.stated_rate(file) }

  header = raw.read_header(file) catch e {
    fail match e {
      :bad_header => Rejection.bad_header
      :bad_sample_rate => Rejection.bad_sample_rate
      :partial_sample => Rejection.partial_sample
    }
  }

  kept = header.sample_count - raw.samples_in(skip_ms, header.rate)
  if kept < targets.periods(2, header.rate) { fail Rejection.too_short }
  header.rate
}

// After the skip, the file lasts at least two periods of each target. A hertz is 10,000 units.
pub spec fn has_two_periods(file: [u8], targets: Targets, skip_ms: Int) -> Bool {
  every target in targets.all {
    raw.kept_count(file, skip_ms) * target.hertz.units >= 2 * 10_000 * raw.stated_rate(file)
  }
}
