// A steady sound beside the string's: a rumble, hum, another string, a whine or hiss.
import random
import /src/checks { answer_for, cents_above, is_in_tune, outcome_of, reads_as, shown, shows }
import /src/notes
import /src/sounds { Sound, Tone, hertz_of, pluck, sine }
import /src/tunings { BuiltIn }
import ./drawn { between, drawn_pluck, drawn_string, evened }

// The answers for this tone as a rumble at 8 Hz grows from nothing to twice its loudest harmonic.
fn answers_in_rumble(tone: Tone, tuning: BuiltIn) -> Set<Text> {
  string = tone.sound()
  Set.of(List.filled_by(101, i => answer_for(string.with_sine(8.0, 80.0 * F64(i)), tuning)))
}

test "a violin's A isn't taken for the octave below as a rumble grows" {
  expect answers_in_rumble(Tone { hertz: 440.0, seconds: 0.5 }, :violin)
    == Set.of(["440 Hz", "ambiguous", "no_pitch"])
}

test "a rumble doesn't get an ambiguous tone measured" {
  expect answers_in_rumble(
    Tone { hertz: 220.0, seconds: 0.5, harmonics: [920.0, 4_000.0] },
    :violin,
  ) == Set.of(["ambiguous", "no_pitch"])
}

// Returns the string's pitch, and the sound. The rumble is from a fiftieth to a fifth of the lowest
// note, and up to half again as loud as the string, which may be dull or bright.
fn drawn_in_rumble(tuning: BuiltIn, seed: Int) -> (F64, Sound) {
  var rng = random.new(~seed)
  tone = drawn_string(tuning, seed)
  tilt = 2.0 * rng.float() - 1.0
  levels = List.filled_by(tone.harmonics.size, k => tone.harmonics[k] * F64(k + 1).pow(tilt))
  rate = rng.choice([8_000, 22_050]) else panic("there are two")
  amplitude = 6_000.0 * rng.float()
  hertz = hertz_of(tuning.notes[0]) * (0.02 + 0.18 * rng.float())
  string = Tone { ..tone, rate, harmonics: evened(levels) }.sound()
  (tone.hertz, string.with_sine(hertz, amplitude))
}

// A string makes no sound under its fundamental, so a reading there is never right.
test "of 1,500 strings in a rumble, none is read under its pitch, and half are still measured" {
  set_time_limit(120s)
  var too_low = 0, right = 0, out_of_range = 0
  for seed in 0..1_500 {
    tuning = BuiltIn.all[seed % BuiltIn.all.size]
    (hertz, sound) = drawn_in_rumble(tuning, seed)
    outcome = outcome_of(sound, tuning)
    if outcome == :rejected(:out_of_range) { out_of_range += 1 }
    cents = cents_above(outcome, hertz) else continue
    if cents < -50.0 { too_low += 1 }
    if cents.abs() <= 5.0 { right += 1 }
  }

  expect too_low == 0
  expect right >= 750

  // Five are taken for a harmonic that's above the range. Any more could be hiding low estimates.
  expect out_of_range <= 5
}

// README.md gives the limits in the next four tests.
test "hum by itself is read as a low string, if the tuning has one near it" {
  hum = sine(60.0, 100.0).sound()
  expect shown(outcome_of(hum, :cello)) == "C2 -149.4"
  expect shown(outcome_of(hum, :violin)) == "no_pitch"
}

test "faint hum makes a string ambiguous if the recorder is left running" {
  string = Tone { ..pluck(97.9989), seconds: 10.0, decay: 2.0 }.sound()
  sound = string.with_sine(50.0, 200.0)
  expect shown(outcome_of(sound, :bass)) == "ambiguous"
  expect shown(outcome_of(sound.first(88_200), :bass)) == "G2 0.0"
}

test "a quiet neighbor makes 13 of 17 strings ambiguous, and the rest are read rightly" {
  set_time_limit(120s)
  var tried = 0, ambiguous = 0
  for tuning in BuiltIn.all.filter(it => it is not :guitar_drop_d) {
    for i in 1..tuning.notes.size {
      (played, neighbor) = (tuning.notes[i], tuning.notes[i - 1])
      sound = sine(hertz_of(played)).sound().with_sine(hertz_of(neighbor), 1_200.0)
      tried += 1
      outcome = outcome_of(sound, tuning)
      expect outcome == :rejected(:ambiguous) or is_in_tune(outcome, played, 1)
      if outcome is :rejected(_) { ambiguous += 1 }
    }
  }

  expect (ambiguous, tried) == (13, 17)
}

test "a loud neighbor or hum still misleads, if together they repeat within the range" {
  cases: List<(BuiltIn, Str, F64, F64, Str, notes.Cents)> = [
    (:guitar, "B3", hertz_of("E4"), 6_000.0, "E2", -2.0),
    (:cello, "D3", 60.0, 2_400.0, "C2", 200.3),
    (:bass, "G2", 50.0, 2_400.0, "A1", -199.3),
    (:guitar_drop_d, "G3", 60.0, 2_400.0, "D2", -204.0),
    (:guitar, "D3", 60.0, 2_400.0, "E2", -199.2),
  ]
  for (tuning, played, other_hertz, other_amplitude, note, cents) in cases {
    sound = sine(hertz_of(played)).sound().with_sine(other_hertz, other_amplitude)
    expect shows(outcome_of(sound, tuning), note, cents, within: 0.2)
  }
}

fn in_whine(hertz: F64, whine_hertz: F64, amplitude: F64) -> Sound {
  pluck(hertz).sound().with_sine(whine_hertz, amplitude)
}

test "a faint whine doesn't put a string out of tune" {
  expect is_in_tune(outcome_of(in_whine(329.6276, 15_734.0, 300.0), :guitar), "E4", 1)
  expect is_in_tune(outcome_of(in_whine(293.6648, 6_000.0, 200.0), :violin), "D4", 1)
  expect is_in_tune(outcome_of(in_whine(440.0, 10_000.0, 200.0), :violin), "A4", 1)
}

// The whine is over ten times the string's pitch or over 3 kHz, with up to 5% of the string's
// energy. The duller a string is, the more a whine moves its peaks, so half of these are sines.
test "in any whine over it, a string gets its own reading or none, and nearly always its own" {
  set_time_limit(120s)
  rate = each(8_000, 22_050, 44_100)
  var measured = 0
  for seed in 0..200 {
    var rng = random.new(seed)
    tuning = BuiltIn.all[seed % BuiltIn.all.size]
    var tone = drawn_pluck(edit rng, tuning, rate)
    if rng.below(2) == 0 { tone.harmonics = [6_000.0] }

    string = tone.sound()
    hertz = between(edit rng, min(10.0 * tone.hertz, 3_000.0), 0.45 * F64(rate))
    amplitude = (0.1 * rng.float() * string.energy() / F64(string.count())).sqrt()
    outcome = outcome_of(string.with_sine(hertz, amplitude), tuning)
    expect outcome is :rejected(_) or reads_as(outcome, tone.hertz, 1.0)
    if outcome is :measured(_) { measured += 1 }
  }

  expect measured >= 160
}

// The filter lets much of these through, so each peak is still a few percent out.
test "a whine that's only a few times a dull string's pitch moves it by under 2 cents" {
  string = Tone { ..pluck(659.2551), rate: 22_050, seconds: 0.3, harmonics: [5_000.0], decay: 0.0 }
  for hertz in 3_000..4_500 by 5 {
    outcome = outcome_of(string.sound().with_sine(F64(hertz), 1_100.0), :violin)
    expect outcome is :rejected(_) or is_in_tune(outcome, "E5", 2)
  }
}

test "heavy hiss never puts a violin's G over 3 cents out, and seldom over one" {
  string = Tone { ..pluck(195.9977), rate: 8_000, seconds: 1.0, harmonics: [6_000.0] }.sound()
  outcomes = List.filled_by(300, seed => outcome_of(string.with_hiss(1_000.0, seed), :violin))
  expect outcomes.all(outcome => outcome is :rejected(_) or is_in_tune(outcome, "G3", 3))
  expect outcomes.count(outcome => is_in_tune(outcome, "G3", 1)) >= 270
}

// The hiss has up to a third of the string's energy, which is about the most that has a pitch.
test "in any hiss, a string's reading is within 3 cents" {
  set_time_limit(120s)
  for seed in 0..900 {
    var rng = random.new(seed)
    (tuning, rate) = (BuiltIn.all[seed % BuiltIn.all.size], 8_000)
    var tone = drawn_pluck(edit rng, tuning, rate)
    if rng.below(2) == 0 { tone.harmonics = [6_000.0] }

    string = tone.sound()
    deviation = (rng.float() / 3.0 * string.energy() / F64(string.count())).sqrt()
    expect reads_as(outcome_of(string.with_hiss(deviation, seed), tuning), tone.hertz, 3.0)
  }
}
