// Any file gets an answer. Which answer a sound gets is tested in analysis_tests/, which has a file
// for each subject.
import ./checks { outcome_against, outcome_of }
import ./sounds { Tone, at_440, highest_target, of_samples }

test "a malformed file is rejected, with the reason" {
  expect analyze("RIFF1234", at_440(:violin), 0.95, skip_ms: 0) == :rejected(:bad_header)
  expect analyze(sounds.file_of(0, []), at_440(:violin), 0.95, skip_ms: 0)
    == :rejected(:bad_sample_rate)
  expect analyze(Tone { hertz: 440.0 }.sound().file() + [0], at_440(:violin), 0.95, skip_ms: 0)
    == :rejected(:partial_sample)
}

test "any samples get an answer" (pattern: List<i16>, repeats: u8, padding: u8) {
  var samples = List<i16>.filled(padding, 0)
  for _ in 0..repeats { samples.extend(pattern) }
  if outcome_of(of_samples(samples, 8_000), :violin) is :measured(reading) {
    expect 169.6 <= reading.report().estimate_hz <= 761.7
  }
}

test "any few samples get an answer at the highest target" (start: [i16; 17], rest: List<i16>) {
  match outcome_against(of_samples(start[..] + rest, 8_000), [highest_target]) {
    :measured(reading) => expect 827.8 <= reading.estimate <= 1_105.1
    :rejected(reason) => expect reason is :no_pitch | :ambiguous | :out_of_range
  }
}
