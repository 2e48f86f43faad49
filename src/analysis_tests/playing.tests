// A pitch that changes: two strings in turn, or one that's plucked again, shaken or started sharp.
import random
import /src/checks { is_in_tune, outcome_of, reads_as, shown, shows }
import /src/sounds { Bend, Sound, Tone, hertz_of, pluck, sine }
import /src/tunings { BuiltIn }
import ./drawn { between, drawn_pluck }

fn second_of(hertz: F64) -> Sound { Tone { ..pluck(hertz), seconds: 1.0 }.sound() }

test "two strings in turn are ambiguous, and aren't read as a third" {
  expect outcome_of(second_of(329.6276).then(second_of(246.9417)), :guitar) == :rejected(:ambiguous)
  expect outcome_of(second_of(659.2551).then(second_of(440.0)), :violin) == :rejected(:ambiguous)
  expect outcome_of(second_of(220.0).then(second_of(146.8324)), :cello) == :rejected(:ambiguous)
}

test "two pitches in turn are ambiguous, even a semitone apart" {
  expect shown(outcome_of(second_of(440.0).then(second_of(466.1638)), :violin)) == "ambiguous"
}

test "no two strings of a tuning get a reading in turn, even if one is half as loud" {
  set_time_limit(120s)
  (tuning, decay, gain) = (each(BuiltIn.all), each(0.0, 3.0), each(0.5, 1.0, 2.0))
  strings = tuning.notes.map(note => {
    Tone { ..pluck(hertz_of(note)), rate: 8_000, seconds: 1.0, decay }.sound()
  })

  for i, first in strings {
    for j, second in strings {
      if i == j { continue }
      expect outcome_of(first.then(second.times(gain)), tuning) is :rejected(_)
    }
  }
}

test "the second of two strings is measured if the first is skipped" {
  sound = second_of(329.6276).then(second_of(246.9417))
  expect is_in_tune(outcome_of(sound, :guitar, skip_ms: 1_000), "B3", 0.5)
}

// README.md gives these limits.
test "a much quieter string is passed over, and so is one between two plucks of another" {
  (e, b) = (second_of(329.6276), second_of(246.9417))
  expect is_in_tune(outcome_of(e.then(b.times(0.25)), :guitar), "E4", 0.5)
  expect is_in_tune(outcome_of(e.then(b.times(0.9)).then(e), :guitar), "E4", 0.5)
}

test "a string that's plucked twice, has vibrato or drifts is measured" {
  expect is_in_tune(outcome_of(second_of(329.6276).then(second_of(329.6276)), :guitar), "E4", 1)

  vibrato = Tone { ..pluck(440.0), decay: 0.0, bend: Bend { vibrato: 15.0 } }.sound()
  expect is_in_tune(outcome_of(vibrato, :violin), "A4", 2)

  drifting = sine(430.0).sound().then(sine(440.0).sound())
  expect shows(outcome_of(drifting, :violin), "A4", -20, within: 1)
}

test "a string that dies away and is plucked again is measured from the louder pluck" {
  (first, second) = (pluck(440.0).sound(), pluck(442.0).sound())
  expect shown(outcome_of(first.times(0.5).then(second), :violin)) == "A4 7.9"
  expect shown(outcome_of(first.then(second.times(0.5)), :violin)) == "A4 0.0"
}

// Each reading may be as far out as the string's own pitch went.
test "one string is one note, however it's plucked again, shaken or started sharp" {
  set_time_limit(120s)
  for seed in 0..300 {
    var rng = random.new(seed)
    (tuning, rate) = (BuiltIn.all[seed % BuiltIn.all.size], 8_000)
    tone = drawn_pluck(edit rng, tuning, rate)
    again = Tone { ..tone, phase: rng.float() }.sound()
    gain = between(edit rng, 0.3, 2.0)
    twice = tone.sound().then(again.times(gain))
    expect reads_as(outcome_of(twice, tuning), tone.hertz, 10.0)

    cents = between(edit rng, 5.0, 50.0)
    for bend in [Bend { vibrato: cents }, Bend { sharp: cents }] {
      expect reads_as(outcome_of(Tone { ..tone, bend }.sound(), tuning), tone.hertz, cents)
    }
  }
}
