// How near an estimate is to a string's real pitch: clean, dying away in hiss, and in the shortest
// recordings. README.md gives these figures.
import /src/analysis { analyze }
import /src/checks { outcome_against, outcome_of, reads_as, shown }
import /src/sounds { Tone, at_440, hertz_of, highest_target, lowest_target }
import /src/targets { Targets }
import /src/tunings { BuiltIn }

// One of `count` + 1 pitches, at equal intervals from `low` to `high`.
fn pitch_between(low: F64, high: F64, step: Int, count: Int) -> F64 {
  (low * (high / low).pow(F64(step) / F64(count)) * 1e4).round() / 1e4
}

// How long two periods of this pitch last, rounded up to a sample.
fn two_periods(hertz: F64, rate: Int) -> F64 { (2.0 / hertz * F64(rate)).ceil() / F64(rate) }

fn dying_in_hiss(hertz: F64, rate: Int, seed: Int) -> Tone {
  Tone { hertz, rate, seconds: 0.5, hiss: 200.0, decay: 3.0, seed }
}

test "each string of each tuning is named, and its cents are right" {
  (tuning, rate, cents) = (each(BuiltIn.all), each(8_000, 44_100), each(-70, 0, 13))
  for note in tuning.notes {
    outcome = outcome_of(Tone { hertz: hertz_of(note, cents), rate, seconds: 0.2 }.sound(), tuning)
    expect shown(outcome) == "{note} {cents}.0"
  }
}

test "a clean tone is measured to 0.2 cents at any target, alone or with the furthest from it" {
  set_time_limit(120s)
  rate = each(8_000, 44_100)
  for seed in 0..=40 {
    target = pitch_between(lowest_target, highest_target, seed, 40)
    for off in [0.87, 1.0, 1.15] {
      tone = Tone { hertz: target * off, rate, seconds: 0.3, seed }
      expect reads_as(outcome_against(tone.sound(), [target]), tone.hertz, 0.2)
      if seed % 4 == 0 {
        expect reads_as(
          outcome_against(tone.sound(), [highest_target, target, lowest_target]),
          tone.hertz,
          0.2,
        )
      }
    }
  }
}

// Its fourth harmonic is just under the recorder's cutoff, where five periods are too few to time.
test "a high string at the lowest rate is measured to 0.2 cents" {
  for seed in 0..=200 {
    hertz = pitch_between(860.0, 900.0, seed, 200)
    expect reads_as(
      outcome_against(Tone { hertz, seconds: 0.3, seed }.sound(), [880.0]),
      hertz,
      0.2,
    )
  }
}

test "a string that dies away in hiss is measured to half a cent" {
  (hertz, rate) = (each(81.9, 147.2, 331.0), each(8_000, 48_000, 192_000))
  expect reads_as(outcome_of(dying_in_hiss(hertz, rate, 1).sound(), :guitar), hertz, 0.5)
}

// Hiss moves a low string's peaks the most, so most of these are low.
test "a string that dies away in hiss is measured to half a cent at any target" {
  set_time_limit(120s)
  rate = each(8_000, 22_050)
  (low, high) = each((lowest_target, 60.0), (60.0, highest_target))
  for seed in 0..=100 {
    hertz = pitch_between(low, high, seed, 100)
    expect reads_as(outcome_against(dying_in_hiss(hertz, rate, seed).sound(), [hertz]), hertz, 0.5)
  }
}

test "a built-in tuning's lowest string is measured to half a cent in hiss" {
  set_time_limit(120s)
  tuning = each(BuiltIn.all)
  hertz = hertz_of(tuning.notes[0])
  for seed in 0..200 {
    expect reads_as(outcome_of(dying_in_hiss(hertz, 8_000, seed).sound(), tuning), hertz, 0.5)
  }
}

test "exactly two periods of the lowest note are measured, and a sample less is too short" {
  (tuning, rate) = (each(BuiltIn.all), each(8_000, 44_100, 192_000))
  lowest = hertz_of(tuning.notes[0])
  tone = Tone { hertz: lowest * each(0.9, 1.0, 1.5), rate, seconds: two_periods(lowest, rate) }
  sound = tone.sound()
  expect reads_as(outcome_of(sound, tuning), tone.hertz, 3.0)
  expect outcome_of(sound, tuning, ratio: 0.94) is :measured(_)
  expect outcome_of(sound.first(sound.count() - 1), tuning) == :rejected(:too_short)
}

// The shortest has 17 samples.
test "two periods of any target are measured to 3 cents, and a sample less is too short" {
  set_time_limit(120s)
  rate = each(8_000, 11_025, 44_100)
  for seed in 0..=400 {
    hertz = pitch_between(lowest_target, highest_target, seed, 400)
    sound = Tone { hertz, rate, seconds: two_periods(hertz, rate), seed }.sound()
    expect reads_as(outcome_against(sound, [hertz]), hertz, 3.0)
    expect outcome_against(sound.first(sound.count() - 1), [hertz]) == :rejected(:too_short)
  }
}

test "the highest strings are measured to 3 cents at every length, oversampled or not" {
  hertz = each(850.0, 880.0, 895.0, highest_target, 1_100.0)
  for count in 19..=100 {
    tone = Tone { hertz, seconds: F64(count) / 8_000.0, seed: count }
    expect reads_as(outcome_against(tone.sound(), [850.0, highest_target]), tone.hertz, 3.0)
  }
}

test "a built-in tuning gives the same answer as its strings in reverse order, to the last place" {
  tuning = each(BuiltIn.all)
  reversed = Targets { all: at_440(tuning).all.reversed() }
  (low, high) = (hertz_of(tuning.notes[0]), hertz_of(tuning.notes[tuning.notes.size - 1]))
  for tone in [
    dying_in_hiss(low, 44_100, 1),
    Tone { hertz: high, seconds: two_periods(low, 8_000) },
  ] {
    outcome = outcome_of(tone.sound(), tuning)
    expect outcome is :measured(_)
      and outcome == analyze(tone.sound().file(), reversed, 0.95, skip_ms: 0)
  }
}
