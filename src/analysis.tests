import random
import ./checks { answer_for, cents_above, is_in_tune, outcome_against, outcome_of, shows }
import ./notes
import ./sounds { Sound, Tone, at_440, hertz_of, highest_target, hiss, of_samples, silence, sine }
import ./tunings { BuiltIn }
import ./analysis_tests/drawn { drawn_string, evened }

// The answers for this tone as a rumble at 8 Hz grows from nothing to twice its loudest harmonic.
fn answers_in_rumble(tone: Tone, tuning: BuiltIn) -> Set<Text> {
  string = tone.sound()
  Set.of(List.filled_by(101, i => answer_for(string.with_sine(8.0, 80.0 * F64(i)), tuning)))
}

test "a violin's A isn't taken for the octave below as a rumble grows" {
  expect answers_in_rumble(Tone { hertz: 440.0, seconds: 0.5 }, :violin)
    == Set.of(["440 Hz", "ambiguous", "no_pitch"])
}

test "a rumble doesn't get an ambiguous tone measured" {
  expect answers_in_rumble(
    Tone { hertz: 220.0, seconds: 0.5, harmonics: [920.0, 4_000.0] },
    :violin,
  ) == Set.of(["ambiguous", "no_pitch"])
}

// Returns the string's pitch, and the sound. The rumble is from a fiftieth to a fifth of the lowest
// note, and up to half again as loud as the string, which may be dull or bright.
fn drawn_in_rumble(tuning: BuiltIn, seed: Int) -> (F64, Sound) {
  var rng = random.new(~seed)
  tone = drawn_string(tuning, seed)
  tilt = 2.0 * rng.float() - 1.0
  levels = List.filled_by(tone.harmonics.size, k => tone.harmonics[k] * F64(k + 1).pow(tilt))
  rate = rng.choice([8_000, 22_050]) else panic("there are two")
  amplitude = 6_000.0 * rng.float()
  hertz = hertz_of(tuning.notes[0]) * (0.02 + 0.18 * rng.float())
  string = Tone { ..tone, rate, harmonics: evened(levels) }.sound()
  (tone.hertz, string.with_sine(hertz, amplitude))
}

// A string makes no sound under its fundamental, so a reading there is never right.
test "of 1,500 strings in a rumble, none is read under its pitch, and half are still measured" {
  set_time_limit(120s)
  var too_low = 0, right = 0, out_of_range = 0
  for seed in 0..1_500 {
    tuning = BuiltIn.all[seed % BuiltIn.all.size]
    (hertz, sound) = drawn_in_rumble(tuning, seed)
    outcome = outcome_of(sound, tuning)
    if outcome == :rejected(:out_of_range) { out_of_range += 1 }
    cents = cents_above(outcome, hertz) else continue
    if cents < -50.0 { too_low += 1 }
    if cents.abs() <= 5.0 { right += 1 }
  }

  expect too_low == 0
  expect right >= 750

  // Five are taken for a harmonic that's above the range. Any more could be hiding low estimates.
  expect out_of_range <= 5
}

// README.md gives the limits in the next two tests.
test "a quiet neighbor makes 13 of 17 strings ambiguous, and the rest are read rightly" {
  set_time_limit(120s)
  var tried = 0, ambiguous = 0
  for tuning in BuiltIn.all.filter(it => it is not :guitar_drop_d) {
    for i in 1..tuning.notes.size {
      (played, neighbor) = (tuning.notes[i], tuning.notes[i - 1])
      sound = sine(hertz_of(played)).sound().with_sine(hertz_of(neighbor), 1_200.0)
      tried += 1
      outcome = outcome_of(sound, tuning)
      expect outcome == :rejected(:ambiguous) or is_in_tune(outcome, played, 1)
      if outcome is :rejected(_) { ambiguous += 1 }
    }
  }

  expect (ambiguous, tried) == (13, 17)
}

test "a loud neighbor or hum still misleads, if together they repeat within the range" {
  cases: List<(BuiltIn, Str, F64, F64, Str, notes.Cents)> = [
    (:guitar, "B3", hertz_of("E4"), 6_000.0, "E2", -2.0),
    (:cello, "D3", 60.0, 2_400.0, "C2", 200.3),
    (:bass, "G2", 50.0, 2_400.0, "A1", -199.3),
    (:guitar_drop_d, "G3", 60.0, 2_400.0, "D2", -204.0),
    (:guitar, "D3", 60.0, 2_400.0, "E2", -199.2),
  ]
  for (tuning, played, other_hertz, other_amplitude, note, cents) in cases {
    sound = sine(hertz_of(played)).sound().with_sine(other_hertz, other_amplitude)
    expect shows(outcome_of(sound, tuning), note, cents, within: 0.2)
  }
}

test "silence before and after the note makes no difference" {
  quiet = silence(4_000, 8_000)
  sound = quiet.then(Tone { hertz: 442.0, seconds: 0.5 }.sound()).then(quiet)
  expect shows(outcome_of(sound, :violin), "A4", 7.9, within: 0.1)
}

test "a malformed file is rejected, with the reason" {
  expect analyze("RIFF1234", at_440(:violin), 0.95, skip_ms: 0) == :rejected(:bad_header)
  expect analyze(sounds.file_of(0, []), at_440(:violin), 0.95, skip_ms: 0)
    == :rejected(:bad_sample_rate)
  expect analyze(Tone { hertz: 440.0 }.sound().file() + [0], at_440(:violin), 0.95, skip_ms: 0)
    == :rejected(:partial_sample)
}

test "silence, hiss and a tone far under the lowest string have no pitch" {
  expect outcome_of(silence(800, 8_000), :violin) == :rejected(:no_pitch)
  expect outcome_of(Tone { hertz: each(20.0, 60.0, 95.0) }.sound(), :violin) == :rejected(:no_pitch)
  noise = hiss(4_000.0, each(88, 800), seed: each(0..10), rate: 8_000)
  expect outcome_of(noise, :violin) == :rejected(:no_pitch)
}

test "two clicks that are just over an octave under the lowest string have no pitch" {
  var samples = List<i16>.filled(166, 0)
  (samples[5], samples[88]) = (1, 1)
  expect outcome_of(of_samples(samples, 8_000), :violin) == :rejected(:no_pitch)
}

test "a click has no pitch, wherever it is" {
  var samples = List<i16>.filled(100, 0)
  samples[each(0..100)] = 32_767
  expect outcome_of(of_samples(samples, 8_000), :violin) == :rejected(:no_pitch)
}

// Its samples add up to 1, so the silence around it has almost no energy once the mean is removed.
fn crackle_between_silences(seed: Int) -> Sound {
  var rng = random.new(seed), samples = List<i16>.filled(2_999, 0)
  samples.push(1)
  for _ in 0..1_000 {
    level = i16(rng.between(-32_767, 32_767))
    samples.extend([level, -level])
  }

  samples.grow_to(8_000, 0)
  of_samples(samples, 192_000)
}

// With this seed, rounding once made a correlation of four million, and the analysis panicked.
test "a loud crackle between silences has no pitch" {
  expect outcome_of(crackle_between_silences(7_184), :guitar) == :rejected(:no_pitch)
}

test "any samples get an answer" (pattern: List<i16>, repeats: u8, padding: u8) {
  var samples = List<i16>.filled(padding, 0)
  for _ in 0..repeats { samples.extend(pattern) }
  if outcome_of(of_samples(samples, 8_000), :violin) is :measured(reading) {
    expect 169.6 <= reading.report().estimate_hz <= 761.7
  }
}

test "oversampling doesn't give a pitch to a moment of silence, hiss or a click" {
  at = each(0, 1, 8, 16)
  for count in 17..=82 {
    var click = silence(count, 8_000)
    expect outcome_against(click, [highest_target]) == :rejected(:no_pitch)

    click.levels[at] = 32_767.0
    noise = hiss(4_000.0, count, seed: count, rate: 8_000)
    for sound in [click, noise] {
      expect outcome_against(sound, [highest_target]) is :rejected(_)
    }
  }
}

test "any few samples get an answer at the highest target" (start: [i16; 17], rest: List<i16>) {
  match outcome_against(of_samples(start[..] + rest, 8_000), [highest_target]) {
    :measured(reading) => expect 827.8 <= reading.estimate <= 1_105.1
    :rejected(reason) => expect reason is :no_pitch | :ambiguous | :out_of_range
  }
}
