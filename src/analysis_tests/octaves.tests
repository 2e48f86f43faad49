// Choosing between a string's fundamental and its harmonics, and refusing when that's in doubt.
import math { tau }
import /src/checks { answer_for, measured_hertz, outcome_of, reads_as, shown }
import /src/sounds { Tone, pluck }
import /src/tunings { BuiltIn }
import ./drawn { drawn_string }
import ./range { range_of }

test "as the lower octave fades, the answer is the lower, then ambiguous, and then the upper" {
  var answers = List<Text>()
  for percent in reverse 0..60 {
    tone = Tone { hertz: 110.0, harmonics: [40.0 * F64(percent), 4_000.0] }
    answers.push(answer_for(tone.sound(), :cello))
  }

  answers.dedup()
  expect answers == ["110 Hz", "ambiguous", "220 Hz"]
}

test "the ratio says how close the octaves may be" {
  sound = Tone { hertz: 110.0, harmonics: [920.0, 4_000.0] }.sound()
  expect outcome_of(sound, :cello, ratio: 0.95) == :rejected(:ambiguous)
  expect outcome_of(sound, :cello, ratio: 0.98) is :measured(reading)
    and reading.target.note == "G2"
}

// README.md gives this limit.
test "a ratio of 1 lets a doubtful octave through" {
  sound = Tone { ..pluck(41.2034), harmonics: [1_055.0, 6_000.0] }.sound()
  expect shown(outcome_of(sound, :bass)) == "ambiguous"
  expect shown(outcome_of(sound, :bass, ratio: 1)) == "D2 200.0"
}

// Its peaks are at 0.97 of each other. Under 788 samples, the second's hill may not fit in the
// curve.
test "an ambiguous tone is ambiguous however short its recording is" {
  tone = Tone {
    hertz: 97.9989,
    rate: 44_100,
    seconds: 0.02,
    harmonics: [920.0, 4_000.0],
    seed: each(1, 2),
  }

  sound = tone.sound()
  for count in 451..=sound.count() {
    expect outcome_of(sound.first(count), :violin) == :rejected(:ambiguous)
  }
}

test "a hissy recording is measured only if it's long enough to rule out the lower octave" {
  sound = Tone { hertz: 196.0, rate: 44_100, seconds: 0.03, hiss: 800.0 }.sound()
  expect outcome_of(sound.first(486), :violin) == :rejected(:ambiguous)
  expect reads_as(outcome_of(sound, :violin), 196.0, 10.0)
}

test "a violin's G isn't taken for the octave above, though its fundamental is weak" {
  harmonics: List<F64> = [each(0.0, 400.0), 4_000.0, 2_000.0, 2_400.0, 1_200.0]
  expect reads_as(outcome_of(Tone { hertz: 196.0, harmonics }.sound(), :violin), 196.0, 0.1)
}

test "a guitar's E isn't taken for the B that's its strong third harmonic" {
  tone = Tone {
    hertz: 82.4069,
    rate: each(8_000, 44_100),
    harmonics: [600.0, 600.0, 4_000.0, 400.0],
  }

  expect outcome_of(tone.sound(), :guitar) == :rejected(:ambiguous)
}

test "as the fundamental fades under a harmonic, there's doubt between the two answers" {
  number = each(3, 4, 5, 6)
  var answers = List<Text>()
  for percent in reverse 0..=100 by 4 {
    var harmonics = List.filled(number, 0.0)
    (harmonics[0], harmonics[number - 1]) = (40.0 * F64(percent), 4_000.0)
    answers.push(answer_for(Tone { hertz: 110.0, harmonics }.sound(), :guitar))
  }

  answers.dedup()
  expect answers == ["110 Hz", "ambiguous", if number == 3 { "330 Hz" } else { "out_of_range" }]
}

// How alike the tone is to itself after this share of its period. It's worked out from the
// amplitudes, so it has nothing in common with the analysis.
fn likeness(tone: Tone, share: F64) -> F64 {
  var total = 0.0
  for k, level in tone.harmonics { total += level * level * (tau * F64(k + 1) * share).cos() }
  total / math.dot(tone.harmonics, tone.harmonics)
}

fn nearly_repeats_early(tone: Tone) -> Bool {
  curve = List.filled_by(301, i => likeness(tone, F64(i) / 600.0))
  any i in 1..=300 { curve[i] >= 0.75 and curve[i] > curve[i - 1] }
}

// The tone all but repeats at a harmonic that's above the tuning's range.
fn repeats_above_range(tone: Tone, tuning: BuiltIn) -> Bool {
  longest = min(tone.hertz / (F64(range_of(tuning).1.units) / 1e4), 1.0 / 1.9)
  curve = List.filled_by(3_001, i => likeness(tone, longest * F64(i) / 3_000.0))
  any i in 1..=3_000 { curve[i] >= 0.97 and curve[i] > curve[i - 1] }
}

type Verdict = right | refused | at_harmonic

// Only a tone that nearly repeats within its period may be refused, and only one that all but does
// may be taken for a harmonic.
fn expect_fair_outcome(tone: Tone, tuning: BuiltIn) -> Verdict {
  outcome = outcome_of(tone.sound(), tuning)
  if outcome == :rejected(:out_of_range) {
    expect repeats_above_range(tone, tuning)
    return :at_harmonic
  }

  hertz = measured_hertz(outcome) else {
    expect outcome == :rejected(:ambiguous) and nearly_repeats_early(tone)
    return :refused
  }

  if reads_as(outcome, tone.hertz, 0.5) { return :right }
  times = hertz / tone.hertz
  expect times > 1.9 and likeness(tone, 1.0 / times) >= 0.97
  :at_harmonic
}

// README.md gives these counts.
test "of 3,000 strings of many timbres, nearly all are measured, and hardly any at a harmonic" {
  set_time_limit(120s)
  verdicts = List.filled_by(3_000, seed => {
    tuning = BuiltIn.all[seed % BuiltIn.all.size]
    expect_fair_outcome(drawn_string(tuning, seed), tuning)
  })

  expect verdicts.count(it => it is :right) >= 2_925
  expect verdicts.count(it => it is :at_harmonic) <= 4
}

test "a string that nearly repeats between two of its harmonics' periods is refused" {
  expect expect_fair_outcome(drawn_string(:guitar_drop_d, 15_983), :guitar_drop_d) is :refused
}

test "a string of any timbre gets a fair outcome" (tuning: BuiltIn, seed: Int) {
  _ = expect_fair_outcome(drawn_string(tuning, seed), tuning)
}
