// From an uploaded file to its reading, or the reason why it has none.
import ./correlation
import ./peaks { Peak, Ratio }
import ./raw { Header, SampleRate }
import ./tunings { Hertz, Reading, Tuning }

pub type Rejection =
  | bad_header
  | bad_sample_rate
  | partial_sample
  | too_short
  | no_pitch
  | ambiguous

pub type Outcome = measured(Reading) | rejected(Rejection)

// Under this, a recording is about as much noise as tone.
const min_correlation = 0.7

// Returns the header of a file that's fit to analyze. It's quick, so an upload can call it.
pub fn screen(file: [u8], tuning: Tuning) -> Header {
  claim succeeds == (raw.is_well_formed(file) and has_two_periods(file, tuning))
  claim if raw.is_well_formed(file) and not has_two_periods(file, tuning) {
    fails Rejection.too_short
  }

  claim if succeeds { result.rate == raw.stated_rate(file) }

  header = raw.read_header(file) catch e {
    fail match e {
      :bad_header => Rejection.bad_header
      :bad_sample_rate => Rejection.bad_sample_rate
      :partial_sample => Rejection.partial_sample
    }
  }

  if header.sample_count < periods(2, tuning, header.rate) { fail Rejection.too_short }
  header
}

// The file lasts at least two periods of each of the tuning's notes. A hertz is 10,000 units.
spec fn has_two_periods(file: [u8], tuning: Tuning) -> Bool {
  every note in tuning.notes {
    (file.size - 8) / 2 * note.hertz.units >= 2 * 10_000 * raw.stated_rate(file)
  }
}

// Returns how many samples it takes to hold this many periods of the tuning's lowest note.
fn periods(count: u8, tuning: Tuning, rate: SampleRate) -> Int {
  (Int(count) * rate * 10_000).ceil_div(tuning.lowest().hertz.units)
}

pub fn analyze(file: [u8], tuning: Tuning, ratio: Ratio) -> Outcome {
  claim if raw.is_well_formed(file) and not has_two_periods(file, tuning) {
    result == :rejected(:too_short) and correlation.autocorrelate never called
  }

  claim before correlation.autocorrelate(samples, _) { raw.are_samples_of(samples, file) }
  claim if result is :measured(reading) {
    peaks.choose(ratio: ratio) returned :clear(_)
      and tuning.is_nearest(reading.note, reading.estimate)
  }

  claim if peaks.choose returned :ambiguous { result is :rejected(_) }

  header = screen(file, tuning) catch reason { return :rejected(reason) }
  samples = raw.read_samples(file)

  // A string may be an octave flat, and the hill at twice that period ends before five of the
  // note's. Any two stretches look alike if they're short, so a quarter always has to overlap.
  lags = min(periods(5, tuning, header.rate), samples.size * 3 / 4)
  curve = correlation.autocorrelate(samples, lags + peaks.reach)
  found = peaks.find(curve)
  if found.all(peak => peak.correlation < min_correlation) { return :rejected(:no_pitch) }

  longest = periods(2, tuning, header.rate)
  match peaks.choose(found, ratio) {
    :clear(peak) if not could_be_a_string(peak, longest) => :rejected(:no_pitch)
    :clear(peak) if peaks.is_in_doubt(peak, found, curve, longest, ratio) => :rejected(:ambiguous)
    :clear(peak) => :measured(tuning.reading_of(frequency(peak, found, header.rate)))
    :no_peak => :rejected(:no_pitch)
    :ambiguous => :rejected(:ambiguous)
  }
}

fn could_be_a_string(peak: Peak, longest: Int) -> Bool {
  peak.correlation >= min_correlation and peak.lag.to_int(:down) <= longest
}

// Hiss moves every peak by about as much, which for a low string can be several cents of one
// period. So this times as many periods as it can, by following the peaks at the first's multiples.
fn frequency(first: Peak, found: [Peak], rate: SampleRate) -> Hertz {
  var cycles = 1, span = first.lag.units
  for peak in found {
    in_periods = F64(peak.lag.units) * F64(cycles) / F64(span)
    whole = in_periods.round().to_int() else panic("a lag is at least one sample")
    is_multiple = whole > cycles and (in_periods - F64(whole)).abs() <= 0.03
    if is_multiple and peak.correlation >= 0.9 * first.correlation {
      (cycles, span) = (whole, peak.lag.units)
    }
  }

  tunings.ExactHertz.from_ratio(cycles * rate * 1_000_000, span, :half_even)
    else panic("a lag is at least one sample")
}
