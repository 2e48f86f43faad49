// Leaving out the start of a recording, by `skip_ms`.
import random
import /src/checks { outcome_against, outcome_of, shown }
import /src/raw { SkipMs }
import /src/sounds { Sound, Tone, highest_target, pluck, silence, sine }

test "a thump hides a string's pitch, unless it's skipped" {
  sound = sounds.after_thump(110.0)
  expect outcome_of(sound, :guitar) == :rejected(:no_pitch)
  expect shown(outcome_of(sound, :guitar, skip_ms: 300)) == "A2 0.0"
}

// README.md gives this limit.
test "a ringing thump that's much louder than the string is read as one, unless it's skipped" {
  thump = Tone { ..pluck(80.0), seconds: 0.3, harmonics: [30_000.0], decay: 20.0 }.sound()
  string = pluck(329.6276).sound()
  expect shown(outcome_of(thump.then(string), :guitar)) == "ambiguous"

  faint = thump.then(string.times(0.5))
  expect shown(outcome_of(faint, :guitar)) == "E2 -51.3"
  expect shown(outcome_of(faint, :guitar, skip_ms: 300)) == "E4 0.0"
}

fn full_scale_noise(count: Size, seed: Int, rate: Int) -> Sound {
  var rng = random.new(seed)
  Sound { rate, levels: List.filled_by(count, _ => F64(rng.between(-32_768, 32_767))) }
}

test "silence, noise or another note in the skipped part makes no difference, to the last place" {
  starts = [
    silence(2_756, 11_025),
    full_scale_noise(2_756, 1, 11_025),
    Tone { ..sine(220.0), rate: 11_025 }.sound().first(2_756),
  ]
  string = Tone { ..sine(442.0), rate: 11_025 }.sound()
  outcomes = starts.map(start => outcome_of(start.then(string), :violin, skip_ms: 250))
  expect shown(outcomes[0]) == "A4 7.9"
  expect outcomes.all(outcome => outcome == outcomes[0])
}

type KeptCount = Int where 0 <= it <= 600

// What's kept may be too short, oversampled, or too short for a whole search.
test "skipping gives the answer that trimming the file by hand does" (
  skip_ms: SkipMs,
  kept: KeptCount,
  seed: u8,
) {
  rate = 8_000 + Int(seed)
  trimmed = Tone { hertz: 950.0, rate, hiss: 80.0, seed }.sound().first(kept)
  whole = full_scale_noise(rate * skip_ms / 1_000, seed, rate).then(trimmed)
  expect outcome_against(whole, [highest_target], skip_ms)
    == outcome_against(trimmed, [highest_target])
}

// Two periods of a violin's G are 113 samples. The skips are 2,756.25 samples, and 2,877.525.
test "a skip is rounded down to a sample, and has to leave two periods" {
  (skip_ms, skipped) = each((250, 2_756), (261, 2_877))
  sound = Tone { ..sine(442.0), rate: 11_025 }.sound()
  expect outcome_of(sound.first(skipped + 113), :violin, skip_ms: skip_ms) is :measured(_)
  for count in [skipped + 112, skipped + 1, skipped, skipped - 1, 0] {
    expect outcome_of(sound.first(count), :violin, skip_ms: skip_ms) == :rejected(:too_short)
  }
}
