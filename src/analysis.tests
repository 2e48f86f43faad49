import random
import ./checks { outcome_against, outcome_of, shows }
import ./sounds { Sound, Tone, at_440, highest_target, hiss, of_samples, silence }

test "silence before and after the note makes no difference" {
  quiet = silence(4_000, 8_000)
  sound = quiet.then(Tone { hertz: 442.0, seconds: 0.5 }.sound()).then(quiet)
  expect shows(outcome_of(sound, :violin), "A4", 7.9, within: 0.1)
}

test "a malformed file is rejected, with the reason" {
  expect analyze("RIFF1234", at_440(:violin), 0.95, skip_ms: 0) == :rejected(:bad_header)
  expect analyze(sounds.file_of(0, []), at_440(:violin), 0.95, skip_ms: 0)
    == :rejected(:bad_sample_rate)
  expect analyze(Tone { hertz: 440.0 }.sound().file() + [0], at_440(:violin), 0.95, skip_ms: 0)
    == :rejected(:partial_sample)
}

test "silence, hiss and a tone far under the lowest string have no pitch" {
  expect outcome_of(silence(800, 8_000), :violin) == :rejected(:no_pitch)
  expect outcome_of(Tone { hertz: each(20.0, 60.0, 95.0) }.sound(), :violin) == :rejected(:no_pitch)
  noise = hiss(4_000.0, each(88, 800), seed: each(0..10), rate: 8_000)
  expect outcome_of(noise, :violin) == :rejected(:no_pitch)
}

test "two clicks that are just over an octave under the lowest string have no pitch" {
  var samples = List<i16>.filled(166, 0)
  (samples[5], samples[88]) = (1, 1)
  expect outcome_of(of_samples(samples, 8_000), :violin) == :rejected(:no_pitch)
}

test "a click has no pitch, wherever it is" {
  var samples = List<i16>.filled(100, 0)
  samples[each(0..100)] = 32_767
  expect outcome_of(of_samples(samples, 8_000), :violin) == :rejected(:no_pitch)
}

// Its samples add up to 1, so the silence around it has almost no energy once the mean is removed.
fn crackle_between_silences(seed: Int) -> Sound {
  var rng = random.new(seed), samples = List<i16>.filled(2_999, 0)
  samples.push(1)
  for _ in 0..1_000 {
    level = i16(rng.between(-32_767, 32_767))
    samples.extend([level, -level])
  }

  samples.grow_to(8_000, 0)
  of_samples(samples, 192_000)
}

// With this seed, rounding once made a correlation of four million, and the analysis panicked.
test "a loud crackle between silences has no pitch" {
  expect outcome_of(crackle_between_silences(7_184), :guitar) == :rejected(:no_pitch)
}

test "any samples get an answer" (pattern: List<i16>, repeats: u8, padding: u8) {
  var samples = List<i16>.filled(padding, 0)
  for _ in 0..repeats { samples.extend(pattern) }
  if outcome_of(of_samples(samples, 8_000), :violin) is :measured(reading) {
    expect 169.6 <= reading.report().estimate_hz <= 761.7
  }
}

test "oversampling doesn't give a pitch to a moment of silence, hiss or a click" {
  at = each(0, 1, 8, 16)
  for count in 17..=82 {
    var click = silence(count, 8_000)
    expect outcome_against(click, [highest_target]) == :rejected(:no_pitch)

    click.levels[at] = 32_767.0
    noise = hiss(4_000.0, count, seed: count, rate: 8_000)
    for sound in [click, noise] {
      expect outcome_against(sound, [highest_target]) is :rejected(_)
    }
  }
}

test "any few samples get an answer at the highest target" (start: [i16; 17], rest: List<i16>) {
  match outcome_against(of_samples(start[..] + rest, 8_000), [highest_target]) {
    :measured(reading) => expect 827.8 <= reading.estimate <= 1_105.1
    :rejected(reason) => expect reason is :no_pitch | :ambiguous | :out_of_range
  }
}
