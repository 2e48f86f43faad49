// Silence or faint hiss, by itself, or before or after a string.
import math
import random
import /src/checks {
  is_in_tune, measured_hertz, outcome_against, outcome_of, reads_as, shown, shows,
}
import /src/sounds { Sound, Tone, hertz_of, highest_target, hiss, pluck, silence, sine }
import /src/tunings { BuiltIn }
import ./drawn { between, drawn_pluck }

fn after_wait(sound: Sound) -> Sound { silence(22_050).then(sound) }

fn sudden(hertz: F64) -> Tone { Tone { ..pluck(hertz), phase: 0.25, decay: 5.0 } }

test "silence, hiss and a tone far under the lowest string have no pitch" {
  expect outcome_of(silence(800, 8_000), :violin) == :rejected(:no_pitch)
  expect outcome_of(Tone { hertz: each(20.0, 60.0, 95.0) }.sound(), :violin) == :rejected(:no_pitch)
  noise = hiss(4_000.0, each(88, 800), seed: each(0..10), rate: 8_000)
  expect outcome_of(noise, :violin) == :rejected(:no_pitch)
}

test "oversampling doesn't give a pitch to a moment of silence, hiss or a click" {
  at = each(0, 1, 8, 16)
  for count in 17..=82 {
    var click = silence(count, 8_000)
    expect outcome_against(click, [highest_target]) == :rejected(:no_pitch)

    click.levels[at] = 32_767.0
    noise = hiss(4_000.0, count, seed: count, rate: 8_000)
    for sound in [click, noise] {
      expect outcome_against(sound, [highest_target]) is :rejected(_)
    }
  }
}

// The sine's first sample is zero.
test "silence counts toward two periods, and has no pitch by itself" {
  low_e = sine(82.4069).sound()
  expect is_in_tune(outcome_of(low_e.first(1_071), :guitar), "E2", 3)
  expect outcome_of(low_e.first(1_070), :guitar) == :rejected(:too_short)
  expect outcome_of(silence(22_050), :guitar) == :rejected(:no_pitch)
}

test "silence before and after the note makes no difference" {
  quiet = silence(4_000, 8_000)
  sound = quiet.then(Tone { hertz: 442.0, seconds: 0.5 }.sound()).then(quiet)
  expect shows(outcome_of(sound, :violin), "A4", 7.9, within: 0.1)
}

test "a low string is in tune after a quiet moment" {
  expect is_in_tune(outcome_of(after_wait(sudden(41.2034).sound()), :bass), "E1", 0.5)
  expect is_in_tune(outcome_of(after_wait(sudden(65.4064).sound()), :cello), "C2", 0.5)
  expect is_in_tune(outcome_of(after_wait(sudden(82.4069).sound()), :guitar), "E2", 0.5)
}

test "a bass's E that takes a moment to rise is in tune, with a wait or without, and in hiss" {
  string = Tone { ..sudden(41.2034), rise: each(0.0, 0.005) }.sound()
  sound = if each(true, false) { after_wait(string) } else { string }
  expect is_in_tune(outcome_of(sound.with_hiss(each(0.0, 30.0), 1), :bass), "E1", 1)
}

test "a bowed string that swells and dies is in tune after a wait" {
  var bowed = Tone { ..pluck(65.4064), decay: 0.0 }.sound()
  for i, edit level in bowed.levels { level *= (math.pi * F64(i) / 88_200.0).sin() }
  expect shown(outcome_of(after_wait(bowed), :cello)) == "C2 0.0"
}

test "a low string is in tune between two waits, though the recorder adds an offset" {
  var sound = after_wait(pluck(41.2034).sound()).then(silence(22_050))
  for edit level in sound.levels { level += 900.0 }
  expect shown(outcome_of(sound, :bass)) == "E1 0.0"
}

test "a low note that's cut off is measured without the quiet after it" {
  (seconds, phase) = (each(0.1, 0.2, 0.4, 1.0), each(0.0, 0.25))
  string = Tone { ..pluck(41.2034), seconds, phase, decay: 1.0 }.sound()
  expect is_in_tune(outcome_of(string.then(hiss(each(0.0, 30.0), 22_050, 1)), :bass), "E1", 0.5)
}

test "a quiet moment doesn't get a string with a strong harmonic read as another" {
  low_e = Tone { ..pluck(82.4069), harmonics: [1_000.0, 0.0, 6_000.0] }
  guitar = outcome_of(after_wait(low_e.sound()), :guitar)
  expect guitar == :rejected(:ambiguous) or is_in_tune(guitar, "E2", 0.5)

  (fundamental, decay) = each((1_200.0, 5.0), (1_500.0, 10.0))
  bass_e = Tone { ..pluck(41.2034), harmonics: [fundamental, 6_000.0], decay }
  bass = outcome_of(after_wait(bass_e.sound()), :bass)
  expect bass == :rejected(:ambiguous) or is_in_tune(bass, "E1", 0.5)
}

test "what's skipped of the wait makes no difference to a low string, to the last place" {
  rest = silence(22_050 - 13_230).then(sudden(41.2034).sound())
  outcomes = [0.0, 12_000.0].map(deviation => {
    outcome_of(hiss(deviation, 13_230, 1).then(rest), :bass, skip_ms: 300)
  })

  expect is_in_tune(outcomes[0], "E1", 0.5) and outcomes[1] == outcomes[0]
}

// It may rise slowly or die quickly, and half of these have most of their power in one harmonic.
fn drawn_for_wait(edit rng: random.Rng, tuning: BuiltIn, rate: Int) -> Tone {
  var tone = drawn_pluck(edit rng, tuning, rate)
  tone.rise = 0.05 * rng.float().powi(2)
  tone.decay *= 2.0
  if rng.below(2) == 0 {
    tone.harmonics[rng.between(1, 3)] = between(edit rng, 5_000.0, 16_000.0)
  }

  tone
}

// The wait is up to 1.5 s of faint hiss, and may begin with the click of the record button.
test "no wait gets a string read as another, or a cent from its reading without it" {
  set_time_limit(120s)
  var newly_refused = 0
  for seed in 0..900 {
    var rng = random.new(seed)
    (tuning, rate) = (BuiltIn.all[seed % BuiltIn.all.size], 8_000)
    tone = drawn_for_wait(edit rng, tuning, rate)
    string = tone.sound().with_hiss(30.0, seed)
    var wait = hiss(30.0, sounds.count_in(1.5 * rng.float().powi(2), rate), ~seed, rate)
    if seed % 5 == 0 {
      wait = hiss(3_000.0, 40, seed, rate).then(hiss(30.0, 1_600, seed, rate)).then(wait)
    }

    plain = outcome_of(string, tuning)
    late = outcome_of(wait.then(string), tuning)
    expect late is :rejected(_) or reads_as(late, measured_hertz(plain) else tone.hertz, 1.0)
    if plain is :measured(_) and late is :rejected(_) { newly_refused += 1 }
  }

  // That one's third harmonic has a peak as high as its own, so any change can tip it.
  expect newly_refused <= 1
}

test "a wait doesn't get a note that's too short to judge read as another" {
  deviation = each(0.0, 30.0)
  for seed in 0..900 {
    var rng = random.new(seed)
    (tuning, rate) = (BuiltIn.all[seed % BuiltIn.all.size], 8_000)
    seconds = 2.0 * rng.float() / hertz_of(tuning.notes[0])
    tone = Tone { ..drawn_for_wait(edit rng, tuning, rate), seconds, rise: 0.0 }
    outcome = outcome_of(hiss(deviation, 800, seed, rate).then(tone.sound()), tuning)
    expect outcome is :rejected(_) or reads_as(outcome, tone.hertz, 30.0)
  }
}
