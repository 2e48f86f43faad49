// How far outside a tuning's strings a pitch is measured, and the reason that's given beyond that.
import /src/checks { measured_hertz, outcome_of, reads_as, shows }
import /src/notes { Hertz }
import /src/sounds { Tone, at_440, hertz_of, sine }
import /src/tunings { BuiltIn }
import /src/pitch

type Cents = Int where -1_150 <= it <= 3_600

// The lowest string to the highest. Each note is a whole number of semitones from A4.
table cents_spanned(tuning: BuiltIn) -> Int {
  :violin or :viola or :cello => 2_100
  :bass                       => 1_500
  :guitar                     => 2_400
  :guitar_drop_d              => 2_600
}

test "a clean tone is measured to 250 cents outside the strings, and is out of range beyond that" (
  tuning: BuiltIn,
  cents: Cents,
  seed: u8,
) {
  tone = Tone { hertz: hertz_of(tuning.notes[0], cents), seconds: 0.3, seed }
  if -250 <= cents <= cents_spanned(tuning) + 250 {
    expect reads_as(outcome_of(tone.sound(), tuning), tone.hertz, 0.2)
  } else {
    expect outcome_of(tone.sound(), tuning) == :rejected(:out_of_range)
  }
}

// These are the last estimates whose cents round to 250.0. Another program worked them out.
pub table range_of(tuning: BuiltIn) -> (Hertz, Hertz) {
  :violin        => (169.6383, 761.6941)
  :viola         => (113.2200, 508.3698)
  :cello         => (56.6100, 254.1849)
  :bass          => (35.6621, 113.2265)
  :guitar        => (71.3242, 380.8471)
  :guitar_drop_d => (63.5426, 380.8471)
}

test "exactly 250.0 cents either way is measured, and the next estimate is out of range" {
  tuning = each(BuiltIn.all)
  (low, high) = range_of(tuning)
  expect pitch.match_to_target(low, at_440(tuning)) is :measured(flat)
    and flat.report().cents == -250
  expect pitch.match_to_target(high, at_440(tuning)) is :measured(sharp)
    and sharp.report().cents == 250
  expect pitch.match_to_target(low - 0.0001, at_440(tuning)) == :rejected(:out_of_range)
  expect pitch.match_to_target(high + 0.0001, at_440(tuning)) == :rejected(:out_of_range)
}

test "a violin is measured to just outside its G and its E, and anywhere between two strings" {
  expect shows(outcome_of(sine(169.8).sound(), :violin), "G3", -248.4, within: 0.2)
  expect outcome_of(sine(169.5).sound(), :violin) == :rejected(:out_of_range)
  expect shows(outcome_of(sine(761.0).sound(), :violin), "E5", 248.5, within: 0.2)
  expect outcome_of(sine(762.5).sound(), :violin) == :rejected(:out_of_range)
  expect shows(outcome_of(sine(355.0).sound(), :violin), "D4", 328.4, within: 0.2)

  // These are over 250 cents from the outer strings too, but on the inside.
  expect shows(outcome_of(sine(235.0).sound(), :violin), "G3", 314.2, within: 0.2)
  expect shows(outcome_of(sine(550.0).sound(), :violin), "E5", -313.7, within: 0.2)
}

test "each tuning has its own range" {
  expect outcome_of(sine(60.0).sound(), :guitar) == :rejected(:out_of_range)
  expect outcome_of(sine(60.0).sound(), :guitar_drop_d) == :rejected(:out_of_range)
  expect shows(outcome_of(sine(60.0).sound(), :cello), "C2", -149.4, within: 0.2)
  expect outcome_of(sine(659.2551).sound(), :cello) == :rejected(:out_of_range)
  expect shows(outcome_of(sine(73.4162).sound(), :guitar), "E2", -200.0, within: 0.2)
}

test "any other reason comes before being out of range" {
  expect outcome_of(sine(90.0).sound(), :violin) == :rejected(:no_pitch)
  expect outcome_of(sine(320.0).sound().with_sine(160.0, 900.0), :violin) == :rejected(:ambiguous)
  expect outcome_of(sine(1_600.0).sound().with_sine(800.0, 900.0), :violin) == :rejected(:ambiguous)
}

test "out of range turns to no pitch exactly an octave under the lowest string" {
  (tuning, rate) = (each(BuiltIn.all), each(8_000, 44_100))
  tone = Tone { hertz: hertz_of(tuning.notes[0], -1_199), rate, seconds: 0.5 }
  expect outcome_of(tone.sound(), tuning) == :rejected(:out_of_range)
  expect outcome_of(Tone { ..tone, hertz: hertz_of(tuning.notes[0], -1_201) }.sound(), tuning)
    == :rejected(:no_pitch)
}

// The search has to go past four periods of the lowest note to tell these two apart.
test "a string that's nearly an octave flat is out of range in hiss, unless it has a lower octave" {
  tuning = each(BuiltIn.all)
  hertz = hertz_of(tuning.notes[0], -1_190)
  expect outcome_of(Tone { hertz, seconds: 1.0, hiss: 800.0 }.sound(), tuning)
    == :rejected(:out_of_range)
  expect outcome_of(
    Tone { hertz: hertz / 2.0, seconds: 1.0, harmonics: [600.0, 4_000.0] }.sound(),
    tuning,
  ) == :rejected(:ambiguous)
}

// This goes by hertz, so that it doesn't depend on the cents that are shown, or on their note.
test "a string with hum or another string under it is never read far outside its tuning" {
  set_time_limit(120s)
  tuning = each(BuiltIn.all)
  strings = tuning.notes.map(note => hertz_of(note))
  margin = (2.0).pow(250.05 / 1_200.0)
  for hertz in strings {
    string = Tone { hertz, harmonics: [4_000.0], seconds: 0.3 }.sound()
    for other in strings + [50.0, 60.0] {
      for amplitude in [1_600.0, 4_000.0] {
        outcome = outcome_of(string.with_sine(other, amplitude), tuning)
        estimate = measured_hertz(outcome) else continue
        expect strings[0] / margin <= estimate <= strings[strings.size - 1] * margin
      }
    }
  }
}
