// A click or a crackle, by itself or with a string.
import random
import /src/checks { is_in_tune, outcome_of, reads_as }
import /src/sounds { Sound, Tone, hiss, of_samples, pluck, silence }
import /src/tunings { BuiltIn }
import ./drawn { between, drawn_pluck }

test "a click has no pitch, wherever it is" {
  var samples = List<i16>.filled(100, 0)
  samples[each(0..100)] = 32_767
  expect outcome_of(of_samples(samples, 8_000), :violin) == :rejected(:no_pitch)
}

test "two clicks that are just over an octave under the lowest string have no pitch" {
  var samples = List<i16>.filled(166, 0)
  (samples[5], samples[88]) = (1, 1)
  expect outcome_of(of_samples(samples, 8_000), :violin) == :rejected(:no_pitch)
}

// Its samples add up to 1, so the silence around it has almost no energy once the mean is removed.
fn crackle_between_silences(seed: Int) -> Sound {
  var rng = random.new(seed), samples = List<i16>.filled(2_999, 0)
  samples.push(1)
  for _ in 0..1_000 {
    level = i16(rng.between(-32_767, 32_767))
    samples.extend([level, -level])
  }

  samples.grow_to(8_000, 0)
  of_samples(samples, 192_000)
}

// With this seed, rounding once made a correlation of four million, and the analysis panicked.
test "a loud crackle between silences has no pitch" {
  expect outcome_of(crackle_between_silences(7_184), :guitar) == :rejected(:no_pitch)
}

test "a stop button's click doesn't get a violin's string read as a lower one" {
  (hertz, note) = each((440.0, "A4"), (659.2551, "E5"))
  string = pluck(hertz).sound().times(0.5)
  click = Tone { ..pluck(3_000.0), harmonics: [30_000.0], decay: 1_000.0 }.sound()
  outcome = outcome_of(string.plus(click.first(132)), :violin)
  expect outcome is :rejected(_) or is_in_tune(outcome, note, 1)
}

test "a burst of noise at the end doesn't get a guitar's high E read as a lower string" {
  string = pluck(329.6276).sound()
  for seed in 0..100 {
    outcome = outcome_of(string.plus(hiss(12_000.0, 441, seed)), :guitar)
    expect outcome is :rejected(_) or is_in_tune(outcome, "E4", 1)
  }
}

// The click lasts up to 20 ms, rings or crackles, and has up to half of the recording's energy.
test "wherever a click is, a string gets its own reading or none" {
  set_time_limit(120s)
  place = each("start", "anywhere", "end")
  var out_of_tune = 0
  for seed in 0..600 {
    var rng = random.new(seed)
    (tuning, rate) = (BuiltIn.all[seed % BuiltIn.all.size], 16_000)
    tone = drawn_pluck(edit rng, tuning, rate)
    (string, count) = (tone.sound(), rng.between(16, 320))
    rings = rng.below(2) == 1
    click = if not rings {
      hiss(1.0, count, seed, rate)
    } else {
      ring = between(edit rng, 1_000.0, 5_000.0)
      Tone { ..pluck(ring), rate, seconds: 0.02, harmonics: [1.0], decay: 500.0 }.sound()
    }

    gain = (rng.float() * string.energy() / click.energy()).sqrt()
    room = string.count() - click.count()
    after = match place {
      "start" => room
      "end" => 0
      else => rng.below(room)
    }

    sound = string.plus(click.times(gain).then(silence(after, rate)))
    outcome = outcome_of(sound, tuning)
    if outcome is :rejected(_) or reads_as(outcome, tone.hertz, 1.0) { continue }

    // README.md gives this limit: a loud ring in the middle of a note can move its cents.
    expect place == "anywhere" and rings and reads_as(outcome, tone.hertz, 20.0)
    out_of_tune += 1
  }

  expect out_of_tune <= 4
}
