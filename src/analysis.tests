import math { tau }
import random
import ./checks { cents_above, is_in_tune, measured_hertz, reads_as, shown, shows }
import ./notes { Hertz }
import ./outcomes { Rejection }
import ./sounds { Tone, at_440, hertz_of }
import ./tunings { BuiltIn }

fn outcome_of(tone: Tone, tuning: BuiltIn) -> Outcome {
  analyze(tone.file(), at_440(tuning), peaks.default_ratio)
}

fn answer_for(tone: Tone, tuning: BuiltIn) -> Text {
  match outcome_of(tone, tuning) {
    :measured(reading) => "{reading.estimate.to_int(:half_even)} Hz"
    :rejected(reason) => reason.name
  }
}

test "each string of each tuning is named, and its cents are right" {
  (tuning, rate, cents) = (each(BuiltIn.all), each(8_000, 44_100), each(-70, 0, 13))
  for note in tuning.notes {
    outcome = outcome_of(Tone { hertz: hertz_of(note, cents), rate, seconds: 0.2 }, tuning)
    expect shown(outcome) == "{note} {cents}.0"
  }
}

type Cents = Int where -1_150 <= it <= 3_600

// The lowest string to the highest. Each note is a whole number of semitones from A4.
table cents_spanned(tuning: BuiltIn) -> Int {
  :violin or :viola or :cello => 2_100
  :bass                       => 1_500
  :guitar                     => 2_400
  :guitar_drop_d              => 2_600
}

test "a clean tone is measured to 250 cents outside the strings, and is out of range beyond that" (
  tuning: BuiltIn,
  cents: Cents,
  seed: u8,
) {
  tone = Tone { hertz: hertz_of(tuning.notes[0], cents), seconds: 0.3, seed }
  if -250 <= cents <= cents_spanned(tuning) + 250 {
    expect reads_as(outcome_of(tone, tuning), tone.hertz, 0.2)
  } else {
    expect outcome_of(tone, tuning) == :rejected(:out_of_range)
  }
}

// These are the last estimates whose cents round to 250.0. Another program worked them out.
table range_of(tuning: BuiltIn) -> (Hertz, Hertz) {
  :violin        => (169.6383, 761.6941)
  :viola         => (113.2200, 508.3698)
  :cello         => (56.6100, 254.1849)
  :bass          => (35.6621, 113.2265)
  :guitar        => (71.3242, 380.8471)
  :guitar_drop_d => (63.5426, 380.8471)
}

test "exactly 250.0 cents either way is measured, and the next estimate is out of range" {
  tuning = each(BuiltIn.all)
  (low, high) = range_of(tuning)
  expect pitch.match_to_target(low, at_440(tuning)) is :measured(flat)
    and flat.report().cents == -250
  expect pitch.match_to_target(high, at_440(tuning)) is :measured(sharp)
    and sharp.report().cents == 250
  expect pitch.match_to_target(low - 0.0001, at_440(tuning)) == :rejected(:out_of_range)
  expect pitch.match_to_target(high + 0.0001, at_440(tuning)) == :rejected(:out_of_range)
}

fn expect_reading(parts: [(F64, F64)], tuning: BuiltIn, note: Str, cents: notes.Cents) {
  outcome = analyze(sounds.sines(parts), at_440(tuning), peaks.default_ratio)
  expect shows(outcome, note, cents, within: 0.2)
}

fn expect_rejected(parts: [(F64, F64)], tuning: BuiltIn, reason: Rejection) {
  expect analyze(sounds.sines(parts), at_440(tuning), peaks.default_ratio) == :rejected(reason)
}

test "a violin is measured to just outside its G and its E, and anywhere between two strings" {
  expect_reading([(169.8, 6_000.0)], :violin, "G3", -248.4)
  expect_rejected([(169.5, 6_000.0)], :violin, :out_of_range)
  expect_reading([(761.0, 6_000.0)], :violin, "E5", 248.5)
  expect_rejected([(762.5, 6_000.0)], :violin, :out_of_range)
  expect_reading([(355.0, 6_000.0)], :violin, "D4", 328.4)

  // These are over 250 cents from the outer strings too, but on the inside.
  expect_reading([(235.0, 6_000.0)], :violin, "G3", 314.2)
  expect_reading([(550.0, 6_000.0)], :violin, "E5", -313.7)
}

test "each tuning has its own range" {
  expect_rejected([(60.0, 6_000.0)], :guitar, :out_of_range)
  expect_rejected([(60.0, 6_000.0)], :guitar_drop_d, :out_of_range)
  expect_reading([(60.0, 6_000.0)], :cello, "C2", -149.4)
  expect_rejected([(659.2551, 6_000.0)], :cello, :out_of_range)
  expect_reading([(73.4162, 6_000.0)], :guitar, "E2", -200.0)
}

test "any other reason comes before being out of range" {
  expect_rejected([(90.0, 6_000.0)], :violin, :no_pitch)
  expect_rejected([(320.0, 6_000.0), (160.0, 900.0)], :violin, :ambiguous)
  expect_rejected([(1_600.0, 6_000.0), (800.0, 900.0)], :violin, :ambiguous)
}

test "a string that dies away in hiss is measured to half a cent" {
  (hertz, rate) = (each(81.9, 147.2, 331.0), each(8_000, 48_000, 192_000))
  expect reads_as(outcome_of(dying_in_hiss(hertz, rate, 1), :guitar), hertz, 0.5)
}

test "a violin's G isn't taken for the octave above, though its fundamental is weak" {
  harmonics: List<F64> = [each(0.0, 0.1), 1.0, 0.5, 0.6, 0.3]
  expect reads_as(outcome_of(Tone { hertz: 196.0, harmonics }, :violin), 196.0, 0.1)
}

test "a guitar's E isn't taken for the B that's its strong third harmonic" {
  tone = Tone { hertz: 82.4069, rate: each(8_000, 44_100), harmonics: [0.15, 0.15, 1.0, 0.1] }
  expect outcome_of(tone, :guitar) == :rejected(:ambiguous)
}

test "as the fundamental fades under a harmonic, there's doubt between the two answers" {
  number = each(3, 4, 5, 6)
  var answers = List<Text>()
  for percent in reverse 0..=100 by 4 {
    var harmonics = List.filled(number, 0.0)
    (harmonics[0], harmonics[number - 1]) = (F64(percent) / 100.0, 1.0)
    answers.push(answer_for(Tone { hertz: 110.0, harmonics }, :guitar))
  }

  answers.dedup()
  expect answers == ["110 Hz", "ambiguous", if number == 3 { "330 Hz" } else { "out_of_range" }]
}

// A string within a quarter tone of one of the tuning's notes. It has twelve harmonics, the kth at
// 1/k with a spread of 8 dB.
fn drawn_string(tuning: BuiltIn, seed: Int) -> Tone {
  var rng = random.new(seed)
  hertz = hertz_of(tuning.notes[rng.below(tuning.notes.size)], rng.between(-50, 50))
  levels = List.filled_by(12, k => (10.0).pow(8.0 * rng.normal() / 20.0) / F64(k + 1))
  loudness = math.dot(levels, levels).sqrt()
  Tone { hertz, rate: 22_050, harmonics: levels.map(level => level / loudness), seed }
}

// How alike the tone is to itself after this share of its period. It's worked out from the
// amplitudes, so it has nothing in common with the analysis.
fn likeness(tone: Tone, share: F64) -> F64 {
  var total = 0.0
  for k, level in tone.harmonics { total += level * level * (tau * F64(k + 1) * share).cos() }
  total / math.dot(tone.harmonics, tone.harmonics)
}

fn nearly_repeats_early(tone: Tone) -> Bool {
  curve = List.filled_by(301, i => likeness(tone, F64(i) / 600.0))
  any i in 1..=300 { curve[i] >= 0.75 and curve[i] > curve[i - 1] }
}

// The tone all but repeats at a harmonic that's above the tuning's range.
fn repeats_above_range(tone: Tone, tuning: BuiltIn) -> Bool {
  longest = min(tone.hertz / (F64(range_of(tuning).1.units) / 1e4), 1.0 / 1.9)
  curve = List.filled_by(3_001, i => likeness(tone, longest * F64(i) / 3_000.0))
  any i in 1..=3_000 { curve[i] >= 0.97 and curve[i] > curve[i - 1] }
}

type Verdict = right | refused | at_harmonic

// Only a tone that nearly repeats within its period may be refused, and only one that all but does
// may be taken for a harmonic.
fn expect_fair_outcome(tone: Tone, tuning: BuiltIn) -> Verdict {
  outcome = outcome_of(tone, tuning)
  if outcome == :rejected(:out_of_range) {
    expect repeats_above_range(tone, tuning)
    return :at_harmonic
  }

  hertz = measured_hertz(outcome) else {
    expect outcome == :rejected(:ambiguous) and nearly_repeats_early(tone)
    return :refused
  }

  if reads_as(outcome, tone.hertz, 0.5) { return :right }
  times = hertz / tone.hertz
  expect times > 1.9 and likeness(tone, 1.0 / times) >= 0.97
  :at_harmonic
}

// README.md gives these counts.
test "of 3,000 strings of many timbres, nearly all are measured, and hardly any at a harmonic" {
  set_time_limit(120s)
  verdicts = List.filled_by(3_000, seed => {
    tuning = BuiltIn.all[seed % BuiltIn.all.size]
    expect_fair_outcome(drawn_string(tuning, seed), tuning)
  })

  expect verdicts.count(it => it is :right) >= 2_925
  expect verdicts.count(it => it is :at_harmonic) <= 4
}

test "a string that nearly repeats between two of its harmonics' periods is refused" {
  expect expect_fair_outcome(drawn_string(:guitar_drop_d, 15_983), :guitar_drop_d) is :refused
}

test "a string of any timbre gets a fair outcome" (tuning: BuiltIn, seed: Int) {
  _ = expect_fair_outcome(drawn_string(tuning, seed), tuning)
}

// The answers for this tone as a rumble grows from nothing to twice its loudest harmonic.
fn answers_in_rumble(tone: Tone, tuning: BuiltIn) -> Set<Text> {
  Set.of(List.filled_by(101, i => answer_for(Tone { ..tone, rumble: F64(i) / 50.0 }, tuning)))
}

test "a violin's A isn't taken for the octave below as a rumble grows" {
  expect answers_in_rumble(Tone { hertz: 440.0, seconds: 0.5 }, :violin)
    == Set.of(["440 Hz", "ambiguous", "no_pitch"])
}

test "a rumble doesn't get an ambiguous tone measured" {
  expect answers_in_rumble(Tone { hertz: 220.0, seconds: 0.5, harmonics: [0.23, 1.0] }, :violin)
    == Set.of(["ambiguous", "no_pitch"])
}

// The rumble is from a fiftieth to a fifth of the lowest note, and up to half again as loud as the
// string, which may be dull or bright.
fn drawn_in_rumble(tuning: BuiltIn, seed: Int) -> Tone {
  var rng = random.new(~seed), tone = drawn_string(tuning, seed)
  tilt = 2.0 * rng.float() - 1.0
  levels = List.filled_by(tone.harmonics.size, k => tone.harmonics[k] * F64(k + 1).pow(tilt))
  loudness = math.dot(levels, levels).sqrt()
  Tone {
    ..tone,
    rate: rng.choice([8_000, 22_050]) else panic("there are two"),
    harmonics: levels.map(level => level / loudness),
    rumble: 1.5 * rng.float(),
    rumble_hertz: hertz_of(tuning.notes[0]) * (0.02 + 0.18 * rng.float()),
  }
}

// A string makes no sound under its fundamental, so a reading there is never right.
test "of 1,500 strings in a rumble, none is read under its pitch, and half are still measured" {
  set_time_limit(120s)
  var too_low = 0, right = 0, out_of_range = 0
  for seed in 0..1_500 {
    tuning = BuiltIn.all[seed % BuiltIn.all.size]
    tone = drawn_in_rumble(tuning, seed)
    outcome = outcome_of(tone, tuning)
    if outcome == :rejected(:out_of_range) { out_of_range += 1 }
    cents = cents_above(outcome, tone.hertz) else continue
    if cents < -50.0 { too_low += 1 }
    if cents.abs() <= 5.0 { right += 1 }
  }

  expect too_low == 0
  expect right >= 750

  // Five are taken for a harmonic that's above the range. Any more could be hiding low estimates.
  expect out_of_range <= 5
}

// This goes by hertz, so that it doesn't depend on the cents that are shown, or on their note.
test "a string with hum or another string under it is never read far outside its tuning" {
  set_time_limit(120s)
  tuning = each(BuiltIn.all)
  strings = tuning.notes.map(note => hertz_of(note))
  margin = (2.0).pow(250.05 / 1_200.0)
  for hertz in strings {
    for other in strings + [50.0, 60.0] {
      for level in [0.4, 1.0] {
        tone = Tone { hertz, harmonics: [1.0], rumble: level, rumble_hertz: other, seconds: 0.3 }
        estimate = measured_hertz(outcome_of(tone, tuning)) else continue
        expect strings[0] / margin <= estimate <= strings[strings.size - 1] * margin
      }
    }
  }
}

// README.md gives the limits in the next two tests.
test "a quiet neighbor makes 13 of 17 strings ambiguous, and the rest are read rightly" {
  set_time_limit(120s)
  var tried = 0, ambiguous = 0
  for tuning in BuiltIn.all.filter(it => it is not :guitar_drop_d) {
    for i in 1..tuning.notes.size {
      (played, neighbor) = (tuning.notes[i], tuning.notes[i - 1])
      file = sounds.sines([(hertz_of(played), 6_000.0), (hertz_of(neighbor), 1_200.0)])
      tried += 1
      outcome = analyze(file, at_440(tuning), peaks.default_ratio)
      expect outcome == :rejected(:ambiguous) or is_in_tune(outcome, played, 1)
      if outcome is :rejected(_) { ambiguous += 1 }
    }
  }

  expect (ambiguous, tried) == (13, 17)
}

test "a loud neighbor or hum still misleads, if together they repeat within the range" {
  expect_reading([(hertz_of("B3"), 6_000.0), (hertz_of("E4"), 6_000.0)], :guitar, "E2", -2.0)
  expect_reading([(hertz_of("D3"), 6_000.0), (60.0, 2_400.0)], :cello, "C2", 200.3)
  expect_reading([(hertz_of("G2"), 6_000.0), (50.0, 2_400.0)], :bass, "A1", -199.3)
  expect_reading([(hertz_of("G3"), 6_000.0), (60.0, 2_400.0)], :guitar_drop_d, "D2", -204.0)
  expect_reading([(hertz_of("D3"), 6_000.0), (60.0, 2_400.0)], :guitar, "E2", -199.2)
}

test "silence before and after the note makes no difference" {
  silence = List<i16>.filled(4_000, 0)
  samples = silence + Tone { hertz: 442.0, seconds: 0.5 }.samples() + silence
  expect analyze(sounds.file_of(8_000, samples), at_440(:violin), 0.95) is :measured(reading)
    and (reading.report().cents - 7.9).abs() <= 0.1
}

test "as the lower octave fades, the answer is the lower, then ambiguous, and then the upper" {
  var answers = List<Text>()
  for percent in reverse 0..60 {
    tone = Tone { hertz: 110.0, harmonics: [F64(percent) / 100.0, 1.0] }
    answers.push(answer_for(tone, :cello))
  }

  answers.dedup()
  expect answers == ["110 Hz", "ambiguous", "220 Hz"]
}

// Its peaks are at 0.97 of each other. Under 788 samples, the second's hill may not fit in the
// curve.
test "an ambiguous tone is ambiguous however short its recording is" {
  tone = Tone {
    hertz: 97.9989,
    rate: 44_100,
    seconds: 0.02,
    harmonics: [0.23, 1.0],
    seed: each(1, 2),
  }

  samples = tone.samples()
  for count in 451..=samples.size {
    expect analyze(sounds.file_of(44_100, samples[..count]), at_440(:violin), 0.95)
      == :rejected(:ambiguous)
  }
}

// The search has to go past four periods of the lowest note to tell these two apart.
test "a string that's nearly an octave flat is out of range in hiss, unless it has a lower octave" {
  tuning = each(BuiltIn.all)
  hertz = hertz_of(tuning.notes[0], -1_190)
  expect outcome_of(Tone { hertz, seconds: 1.0, noise: 0.2 }, tuning) == :rejected(:out_of_range)
  expect outcome_of(Tone { hertz: hertz / 2.0, seconds: 1.0, harmonics: [0.15, 1.0] }, tuning)
    == :rejected(:ambiguous)
}

test "a hissy recording is measured only if it's long enough to rule out the lower octave" {
  tone = Tone { hertz: 196.0, rate: 44_100, noise: 0.2 }
  expect outcome_of(Tone { ..tone, seconds: 0.011 }, :violin) == :rejected(:ambiguous)
  expect reads_as(outcome_of(Tone { ..tone, seconds: 0.03 }, :violin), tone.hertz, 10.0)
}

test "the ratio says how close the octaves may be" {
  file = Tone { hertz: 110.0, harmonics: [0.23, 1.0] }.file()
  expect analyze(file, at_440(:cello), 0.95) == :rejected(:ambiguous)
  expect analyze(file, at_440(:cello), 0.98) is :measured(reading) and reading.target.note == "G2"
}

test "exactly two periods of the lowest note are measured, and a sample less is too short" {
  (tuning, rate) = (each(BuiltIn.all), each(8_000, 44_100, 192_000))
  lowest = hertz_of(tuning.notes[0])
  tone = Tone { hertz: lowest * each(0.9, 1.0, 1.5), rate, seconds: 2.0 / lowest }
  expect reads_as(outcome_of(tone, tuning), tone.hertz, 3.0)

  file = tone.file()
  expect analyze(file, at_440(tuning), 0.94) is :measured(_)
  expect analyze(file[..file.size - 2], at_440(tuning), 0.95) == :rejected(:too_short)
}

test "a malformed file is rejected, with the reason" {
  expect analyze("RIFF1234", at_440(:violin), 0.95) == :rejected(:bad_header)
  expect analyze(sounds.file_of(0, []), at_440(:violin), 0.95) == :rejected(:bad_sample_rate)
  expect analyze(Tone { hertz: 440.0 }.file() + [0], at_440(:violin), 0.95)
    == :rejected(:partial_sample)
}

test "silence, hiss and a tone far under the lowest string have no pitch" {
  expect outcome_of(Tone { hertz: 440.0, harmonics: [] }, :violin) == :rejected(:no_pitch)
  expect outcome_of(Tone { hertz: each(20.0, 60.0, 95.0) }, :violin) == :rejected(:no_pitch)
  hiss = Tone {
    hertz: 440.0,
    harmonics: [],
    noise: 1.0,
    seconds: each(0.011, 0.1),
    seed: each(0..10),
  }

  expect outcome_of(hiss, :violin) == :rejected(:no_pitch)
}

test "two clicks that are just over an octave under the lowest string have no pitch" {
  var samples = List<i16>.filled(166, 0)
  (samples[5], samples[88]) = (1, 1)
  expect analyze(sounds.file_of(8_000, samples), at_440(:violin), 0.95) == :rejected(:no_pitch)
}

test "out of range turns to no pitch exactly an octave under the lowest string" {
  (tuning, rate) = (each(BuiltIn.all), each(8_000, 44_100))
  tone = Tone { hertz: hertz_of(tuning.notes[0], -1_199), rate, seconds: 0.5 }
  expect outcome_of(tone, tuning) == :rejected(:out_of_range)
  expect outcome_of(Tone { ..tone, hertz: hertz_of(tuning.notes[0], -1_201) }, tuning)
    == :rejected(:no_pitch)
}

test "a click has no pitch, wherever it is" {
  var samples = List<i16>.filled(100, 0)
  samples[each(0..100)] = 32_767
  expect analyze(sounds.file_of(8_000, samples), at_440(:violin), 0.95) == :rejected(:no_pitch)
}

// Its samples add up to 1, so the silence around it has almost no energy once the mean is removed.
fn crackle_between_silences(seed: Int) -> List<u8> {
  var rng = random.new(seed), samples = List<i16>.filled(2_999, 0)
  samples.push(1)
  for _ in 0..1_000 {
    level = i16(rng.between(-32_767, 32_767))
    samples.extend([level, -level])
  }

  samples.grow_to(8_000, 0)
  sounds.file_of(192_000, samples)
}

// With this seed, rounding once made a correlation of four million, and the analysis panicked.
test "a loud crackle between silences has no pitch" {
  expect analyze(crackle_between_silences(7_184), at_440(:guitar), 0.95) == :rejected(:no_pitch)
}

test "any samples get an answer" (pattern: List<i16>, repeats: u8, padding: u8) {
  var samples = List<i16>.filled(padding, 0)
  for _ in 0..repeats { samples.extend(pattern) }
  if analyze(sounds.file_of(8_000, samples), at_440(:violin), 0.95) is :measured(reading) {
    expect 169.6 <= reading.report().estimate_hz <= 761.7
  }
}

test "a thump hides a string's pitch, unless it's skipped" {
  file = sounds.after_thump(110.0)
  expect analyze(file, at_440(:guitar), 0.95) == :rejected(:no_pitch)
  expect shown(analyze(file, at_440(:guitar), 0.95, skip_ms: 300)) == "A2 0.0"
}

fn full_scale_noise(count: Size, seed: Int) -> List<i16> {
  var rng = random.new(seed)
  List.filled_by(count, _ => i16(rng.between(-32_768, 32_767)))
}

test "silence, noise or another note in the skipped part makes no difference, to the last place" {
  starts = [
    List<i16>.filled(2_756, 0),
    full_scale_noise(2_756, 1),
    sounds.sine(220.0, count: 2_756, rate: 11_025),
  ]
  outcomes = starts.map(start => {
    file = sounds.file_of(11_025, start + sounds.sine(442.0, count: 11_025, rate: 11_025))
    analyze(file, at_440(:violin), 0.95, skip_ms: 250)
  })

  expect shown(outcomes[0]) == "A4 7.9"
  expect outcomes.all(outcome => outcome == outcomes[0])
}

type KeptCount = Int where 0 <= it <= 600

// What's kept may be too short, oversampled, or too short for a whole search.
test "skipping gives the answer that trimming the file by hand does" (
  skip_ms: SkipMs,
  kept: KeptCount,
  seed: u8,
) {
  (rate, targets) = (8_000 + Int(seed), targets_at([highest_target]))
  trimmed = Tone { hertz: 950.0, rate, noise: 0.02, seed }.samples()[..kept]
  file = sounds.file_of(rate, full_scale_noise(rate * skip_ms / 1_000, seed) + trimmed)
  expect analyze(file, targets, 0.95, skip_ms)
    == analyze(sounds.file_of(rate, trimmed), targets, 0.95)
}

// Two periods of a violin's G are 113 samples. The skips are 2,756.25 samples, and 2,877.525.
test "a skip is rounded down to a sample, and has to leave two periods" {
  (skip_ms, skipped) = each((250, 2_756), (261, 2_877))
  samples = sounds.sine(442.0, count: skipped + 113, rate: 11_025)
  expect analyze(sounds.file_of(11_025, samples), at_440(:violin), 0.95, skip_ms) is :measured(_)
  for count in [skipped + 112, skipped + 1, skipped, skipped - 1, 0] {
    expect analyze(sounds.file_of(11_025, samples[..count]), at_440(:violin), 0.95, skip_ms)
      == :rejected(:too_short)
  }
}

// The rest are about README.md's accuracy, for any target that a tuning can have.
fn targets_at(pitches: [F64]) -> Targets {
  Targets {
    all: pitches.map(hertz => targets.Target {
      note: "{hertz}",
      hertz: notes.ExactHertz.from_float(hertz, :half_even) else panic("it's finite"),
    }),
  }
}

fn outcome_against(tone: Tone, pitches: [F64]) -> Outcome {
  analyze(tone.file(), targets_at(pitches), peaks.default_ratio)
}

const lowest_target = 26.89
const highest_target = 956.4309

// One of `count` + 1 pitches, at equal intervals from `low` to `high`.
fn pitch_between(low: F64, high: F64, step: Int, count: Int) -> F64 {
  (low * (high / low).pow(F64(step) / F64(count)) * 1e4).round() / 1e4
}

test "a clean tone is measured to 0.2 cents at any target, alone or with the furthest from it" {
  set_time_limit(120s)
  rate = each(8_000, 44_100)
  for seed in 0..=40 {
    target = pitch_between(lowest_target, highest_target, seed, 40)
    for off in [0.87, 1.0, 1.15] {
      tone = Tone { hertz: target * off, rate, seconds: 0.3, seed }
      expect reads_as(outcome_against(tone, [target]), tone.hertz, 0.2)
      if seed % 4 == 0 {
        expect reads_as(
          outcome_against(tone, [highest_target, target, lowest_target]),
          tone.hertz,
          0.2,
        )
      }
    }
  }
}

// Its fourth harmonic is just under the recorder's cutoff, where five periods are too few to time.
test "a high string at the lowest rate is measured to 0.2 cents" {
  for seed in 0..=200 {
    hertz = pitch_between(860.0, 900.0, seed, 200)
    expect reads_as(outcome_against(Tone { hertz, seconds: 0.3, seed }, [880.0]), hertz, 0.2)
  }
}

// The shortest has 17 samples.
test "two periods of any target are measured to 3 cents, and a sample less is too short" {
  set_time_limit(120s)
  rate = each(8_000, 11_025, 44_100)
  for seed in 0..=400 {
    hertz = pitch_between(lowest_target, highest_target, seed, 400)
    tone = Tone { hertz, rate, seconds: 2.0 / hertz, seed }
    expect reads_as(outcome_against(tone, [hertz]), tone.hertz, 3.0)

    file = tone.file()
    expect analyze(file[..file.size - 2], targets_at([hertz]), 0.95) == :rejected(:too_short)
  }
}

test "the highest strings are measured to 3 cents at every length, oversampled or not" {
  hertz = each(850.0, 880.0, 895.0, highest_target, 1_100.0)
  for count in 19..=100 {
    tone = Tone { hertz, seconds: (F64(count) - 0.5) / 8_000.0, seed: count }
    expect reads_as(outcome_against(tone, [850.0, highest_target]), tone.hertz, 3.0)
  }
}

test "oversampling doesn't give a pitch to a moment of silence, hiss or a click" {
  at = each(0, 1, 8, 16)
  for count in 17..=82 {
    var click = List<i16>.filled(count, 0)
    expect analyze(sounds.file_of(8_000, click), targets_at([highest_target]), 0.95)
      == :rejected(:no_pitch)

    click[at] = 32_767
    hiss = Tone { hertz: 0.0, harmonics: [], noise: 1.0, seed: count }.samples()
    for samples in [click[..], hiss[..count]] {
      expect analyze(sounds.file_of(8_000, samples), targets_at([highest_target]), 0.95)
        is :rejected(_)
    }
  }
}

test "any few samples get an answer at the highest target" (start: [i16; 17], rest: List<i16>) {
  file = sounds.file_of(8_000, start[..] + rest)
  match analyze(file, targets_at([highest_target]), 0.95) {
    :measured(reading) => expect 827.8 <= reading.estimate <= 1_105.1
    :rejected(reason) => expect reason is :no_pitch | :ambiguous | :out_of_range
  }
}

fn dying_in_hiss(hertz: F64, rate: Int, seed: Int) -> Tone {
  Tone { hertz, rate, seconds: 0.5, noise: 0.05, decay: 3.0, seed }
}

// Hiss moves a low string's peaks the most, so most of these are low.
test "a string that dies away in hiss is measured to half a cent at any target" {
  set_time_limit(120s)
  rate = each(8_000, 22_050)
  (low, high) = each((lowest_target, 60.0), (60.0, highest_target))
  for seed in 0..=100 {
    hertz = pitch_between(low, high, seed, 100)
    expect reads_as(outcome_against(dying_in_hiss(hertz, rate, seed), [hertz]), hertz, 0.5)
  }
}

test "a built-in tuning's lowest string is measured to half a cent in hiss" {
  set_time_limit(120s)
  tuning = each(BuiltIn.all)
  hertz = hertz_of(tuning.notes[0])
  for seed in 0..200 {
    expect reads_as(outcome_of(dying_in_hiss(hertz, 8_000, seed), tuning), hertz, 0.5)
  }
}

test "a built-in tuning gives the same answer as its strings in reverse order, to the last place" {
  tuning = each(BuiltIn.all)
  reversed = Targets { all: at_440(tuning).all.reversed() }
  (low, high) = (hertz_of(tuning.notes[0]), hertz_of(tuning.notes[tuning.notes.size - 1]))
  for tone in [dying_in_hiss(low, 44_100, 1), Tone { hertz: high, seconds: 2.0 / low }] {
    outcome = outcome_of(tone, tuning)
    expect outcome is :measured(_) and outcome == analyze(tone.file(), reversed, 0.95)
  }
}
