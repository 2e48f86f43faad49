// Recordings as people make them, with more in the file than one clean note.
import math
import random
import ./checks { is_in_tune, measured_hertz, outcome_of, reads_as, shown, shows }
import ./sounds { Bend, Sound, Tone, hertz_of, hiss, pluck, silence, sine }
import ./tunings { BuiltIn }
import ./analysis_tests/drawn { between, drawn_pluck }

test "a stop button's click doesn't get a violin's string read as a lower one" {
  (hertz, note) = each((440.0, "A4"), (659.2551, "E5"))
  string = pluck(hertz).sound().times(0.5)
  click = Tone { ..pluck(3_000.0), harmonics: [30_000.0], decay: 1_000.0 }.sound()
  outcome = outcome_of(string.plus(click.first(132)), :violin)
  expect outcome is :rejected(_) or is_in_tune(outcome, note, 1)
}

test "a burst of noise at the end doesn't get a guitar's high E read as a lower string" {
  string = pluck(329.6276).sound()
  for seed in 0..100 {
    outcome = outcome_of(string.plus(hiss(12_000.0, 441, seed)), :guitar)
    expect outcome is :rejected(_) or is_in_tune(outcome, "E4", 1)
  }
}

// The click lasts up to 20 ms, rings or crackles, and has up to half of the recording's energy.
test "wherever a click is, a string gets its own reading or none" {
  set_time_limit(120s)
  place = each("start", "anywhere", "end")
  var out_of_tune = 0
  for seed in 0..600 {
    var rng = random.new(seed)
    (tuning, rate) = (BuiltIn.all[seed % BuiltIn.all.size], 16_000)
    tone = drawn_pluck(edit rng, tuning, rate)
    (string, count) = (tone.sound(), rng.between(16, 320))
    rings = rng.below(2) == 1
    click = if not rings {
      hiss(1.0, count, seed, rate)
    } else {
      ring = between(edit rng, 1_000.0, 5_000.0)
      Tone { ..pluck(ring), rate, seconds: 0.02, harmonics: [1.0], decay: 500.0 }.sound()
    }

    gain = (rng.float() * string.energy() / click.energy()).sqrt()
    room = string.count() - click.count()
    after = match place {
      "start" => room
      "end" => 0
      else => rng.below(room)
    }

    sound = string.plus(click.times(gain).then(silence(after, rate)))
    outcome = outcome_of(sound, tuning)
    if outcome is :rejected(_) or reads_as(outcome, tone.hertz, 1.0) { continue }

    // README.md gives this limit: a loud ring in the middle of a note can move its cents.
    expect place == "anywhere" and rings and reads_as(outcome, tone.hertz, 20.0)
    out_of_tune += 1
  }

  expect out_of_tune <= 4
}

fn second_of(hertz: F64) -> Sound { Tone { ..pluck(hertz), seconds: 1.0 }.sound() }

test "two strings in turn are ambiguous, and aren't read as a third" {
  expect outcome_of(second_of(329.6276).then(second_of(246.9417)), :guitar) == :rejected(:ambiguous)
  expect outcome_of(second_of(659.2551).then(second_of(440.0)), :violin) == :rejected(:ambiguous)
  expect outcome_of(second_of(220.0).then(second_of(146.8324)), :cello) == :rejected(:ambiguous)
}

test "the second of two strings is measured if the first is skipped" {
  sound = second_of(329.6276).then(second_of(246.9417))
  expect is_in_tune(outcome_of(sound, :guitar, skip_ms: 1_000), "B3", 0.5)
}

test "a string that's plucked twice, has vibrato or drifts is measured" {
  expect is_in_tune(outcome_of(second_of(329.6276).then(second_of(329.6276)), :guitar), "E4", 1)

  vibrato = Tone { ..pluck(440.0), decay: 0.0, bend: Bend { vibrato: 15.0 } }.sound()
  expect is_in_tune(outcome_of(vibrato, :violin), "A4", 2)

  drifting = sine(430.0).sound().then(sine(440.0).sound())
  expect shows(outcome_of(drifting, :violin), "A4", -20, within: 1)
}

test "no two strings of a tuning get a reading in turn, even if one is half as loud" {
  set_time_limit(120s)
  (tuning, decay, gain) = (each(BuiltIn.all), each(0.0, 3.0), each(0.5, 1.0, 2.0))
  strings = tuning.notes.map(note => {
    Tone { ..pluck(hertz_of(note)), rate: 8_000, seconds: 1.0, decay }.sound()
  })

  for i, first in strings {
    for j, second in strings {
      if i == j { continue }
      expect outcome_of(first.then(second.times(gain)), tuning) is :rejected(_)
    }
  }
}

// Each reading may be as far out as the string's own pitch went.
test "one string is one note, however it's plucked again, shaken or started sharp" {
  set_time_limit(120s)
  for seed in 0..300 {
    var rng = random.new(seed)
    (tuning, rate) = (BuiltIn.all[seed % BuiltIn.all.size], 8_000)
    tone = drawn_pluck(edit rng, tuning, rate)
    again = Tone { ..tone, phase: rng.float() }.sound()
    gain = between(edit rng, 0.3, 2.0)
    twice = tone.sound().then(again.times(gain))
    expect reads_as(outcome_of(twice, tuning), tone.hertz, 10.0)

    cents = between(edit rng, 5.0, 50.0)
    for bend in [Bend { vibrato: cents }, Bend { sharp: cents }] {
      expect reads_as(outcome_of(Tone { ..tone, bend }.sound(), tuning), tone.hertz, cents)
    }
  }
}

fn after_wait(sound: Sound) -> Sound { silence(22_050).then(sound) }

fn sudden(hertz: F64) -> Tone { Tone { ..pluck(hertz), phase: 0.25, decay: 5.0 } }

test "a low string is in tune after a quiet moment" {
  expect is_in_tune(outcome_of(after_wait(sudden(41.2034).sound()), :bass), "E1", 0.5)
  expect is_in_tune(outcome_of(after_wait(sudden(65.4064).sound()), :cello), "C2", 0.5)
  expect is_in_tune(outcome_of(after_wait(sudden(82.4069).sound()), :guitar), "E2", 0.5)
}

test "a bass's E that takes a moment to rise is in tune, with a wait or without, and in hiss" {
  string = Tone { ..sudden(41.2034), rise: each(0.0, 0.005) }.sound()
  sound = if each(true, false) { after_wait(string) } else { string }
  expect is_in_tune(outcome_of(sound.with_hiss(each(0.0, 30.0), 1), :bass), "E1", 1)
}

test "a quiet moment doesn't get a string with a strong harmonic read as another" {
  low_e = Tone { ..pluck(82.4069), harmonics: [1_000.0, 0.0, 6_000.0] }
  guitar = outcome_of(after_wait(low_e.sound()), :guitar)
  expect guitar == :rejected(:ambiguous) or is_in_tune(guitar, "E2", 0.5)

  (fundamental, decay) = each((1_200.0, 5.0), (1_500.0, 10.0))
  bass_e = Tone { ..pluck(41.2034), harmonics: [fundamental, 6_000.0], decay }
  bass = outcome_of(after_wait(bass_e.sound()), :bass)
  expect bass == :rejected(:ambiguous) or is_in_tune(bass, "E1", 0.5)
}

// The sine's first sample is zero.
test "silence counts toward two periods, and has no pitch by itself" {
  low_e = sine(82.4069).sound()
  expect is_in_tune(outcome_of(low_e.first(1_071), :guitar), "E2", 3)
  expect outcome_of(low_e.first(1_070), :guitar) == :rejected(:too_short)
  expect outcome_of(silence(22_050), :guitar) == :rejected(:no_pitch)
}

test "what's skipped of the wait makes no difference to a low string, to the last place" {
  rest = silence(22_050 - 13_230).then(sudden(41.2034).sound())
  outcomes = [0.0, 12_000.0].map(deviation => {
    outcome_of(hiss(deviation, 13_230, 1).then(rest), :bass, skip_ms: 300)
  })

  expect is_in_tune(outcomes[0], "E1", 0.5) and outcomes[1] == outcomes[0]
}

// It may rise slowly or die quickly, and half of these have most of their power in one harmonic.
fn drawn_for_wait(edit rng: random.Rng, tuning: BuiltIn, rate: Int) -> Tone {
  var tone = drawn_pluck(edit rng, tuning, rate)
  tone.rise = 0.05 * rng.float().powi(2)
  tone.decay *= 2.0
  if rng.below(2) == 0 {
    tone.harmonics[rng.between(1, 3)] = between(edit rng, 5_000.0, 16_000.0)
  }

  tone
}

// The wait is up to 1.5 s of faint hiss, and may begin with the click of the record button.
test "no wait gets a string read as another, or a cent from its reading without it" {
  set_time_limit(120s)
  var newly_refused = 0
  for seed in 0..900 {
    var rng = random.new(seed)
    (tuning, rate) = (BuiltIn.all[seed % BuiltIn.all.size], 8_000)
    tone = drawn_for_wait(edit rng, tuning, rate)
    string = tone.sound().with_hiss(30.0, seed)
    var wait = hiss(30.0, sounds.count_in(1.5 * rng.float().powi(2), rate), ~seed, rate)
    if seed % 5 == 0 {
      wait = hiss(3_000.0, 40, seed, rate).then(hiss(30.0, 1_600, seed, rate)).then(wait)
    }

    plain = outcome_of(string, tuning)
    late = outcome_of(wait.then(string), tuning)
    expect late is :rejected(_) or reads_as(late, measured_hertz(plain) else tone.hertz, 1.0)
    if plain is :measured(_) and late is :rejected(_) { newly_refused += 1 }
  }

  // That one's third harmonic has a peak as high as its own, so any change can tip it.
  expect newly_refused <= 1
}

test "a wait doesn't get a note that's too short to judge read as another" {
  deviation = each(0.0, 30.0)
  for seed in 0..900 {
    var rng = random.new(seed)
    (tuning, rate) = (BuiltIn.all[seed % BuiltIn.all.size], 8_000)
    seconds = 2.0 * rng.float() / hertz_of(tuning.notes[0])
    tone = Tone { ..drawn_for_wait(edit rng, tuning, rate), seconds, rise: 0.0 }
    outcome = outcome_of(hiss(deviation, 800, seed, rate).then(tone.sound()), tuning)
    expect outcome is :rejected(_) or reads_as(outcome, tone.hertz, 30.0)
  }
}

test "a low note that's cut off is measured without the quiet after it" {
  (seconds, phase) = (each(0.1, 0.2, 0.4, 1.0), each(0.0, 0.25))
  string = Tone { ..pluck(41.2034), seconds, phase, decay: 1.0 }.sound()
  expect is_in_tune(outcome_of(string.then(hiss(each(0.0, 30.0), 22_050, 1)), :bass), "E1", 0.5)
}

// README.md gives these limits.
test "a much quieter string is passed over, and so is one between two plucks of another" {
  (e, b) = (second_of(329.6276), second_of(246.9417))
  expect is_in_tune(outcome_of(e.then(b.times(0.25)), :guitar), "E4", 0.5)
  expect is_in_tune(outcome_of(e.then(b.times(0.9)).then(e), :guitar), "E4", 0.5)
}

test "a string that dies away and is plucked again is measured from the louder pluck" {
  (first, second) = (pluck(440.0).sound(), pluck(442.0).sound())
  expect shown(outcome_of(first.times(0.5).then(second), :violin)) == "A4 7.9"
  expect shown(outcome_of(first.then(second.times(0.5)), :violin)) == "A4 0.0"
}

test "a low string is in tune between two waits, though the recorder adds an offset" {
  var sound = after_wait(pluck(41.2034).sound()).then(silence(22_050))
  for edit level in sound.levels { level += 900.0 }
  expect shown(outcome_of(sound, :bass)) == "E1 0.0"
}

test "a bowed string that swells and dies is in tune after a wait" {
  var bowed = Tone { ..pluck(65.4064), decay: 0.0 }.sound()
  for i, edit level in bowed.levels { level *= (math.pi * F64(i) / 88_200.0).sin() }
  expect shown(outcome_of(after_wait(bowed), :cello)) == "C2 0.0"
}

test "two pitches in turn are ambiguous, even a semitone apart" {
  expect shown(outcome_of(second_of(440.0).then(second_of(466.1638)), :violin)) == "ambiguous"
}
