// Strings that are drawn at random, from a seed. README.md gives counts of the answers that they
// get, so keep what's drawn the same.
import math
import random
import /src/sounds { Tone, hertz_of, pluck }
import /src/tunings { BuiltIn }

pub fn between(edit rng: random.Rng, low: F64, high: F64) -> F64 {
  low + (high - low) * rng.float()
}

// One of the tuning's strings, up to 30 cents out. Its kth harmonic is at 1/k, give or take 4 dB.
pub fn drawn_pluck(edit rng: random.Rng, tuning: BuiltIn, rate: Int) -> Tone {
  note = rng.choice(tuning.notes) else panic("a tuning has strings")
  Tone {
    ..pluck(hertz_of(note) * (between(edit rng, -30.0, 30.0) / 1_200.0).exp2()),
    rate,
    seconds: between(edit rng, 0.7, 1.5),
    harmonics: List.filled_by(6, k => 2_000.0 * (10.0).pow(rng.normal() / 5.0) / F64(k + 1)),
    phase: rng.float(),
    decay: between(edit rng, 0.0, 6.0),
  }
}

// Scales harmonics so that together they're as loud as one of 4,000.
pub fn evened(levels: [F64]) -> List<F64> {
  loudness = math.dot(levels, levels).sqrt()
  levels.map(level => 4_000.0 * level / loudness)
}

// A string within a quarter tone of one of the tuning's notes. It has twelve harmonics, the kth at
// 1/k with a spread of 8 dB.
pub fn drawn_string(tuning: BuiltIn, seed: Int) -> Tone {
  var rng = random.new(seed)
  hertz = hertz_of(tuning.notes[rng.below(tuning.notes.size)], rng.between(-50, 50))
  levels = List.filled_by(12, k => (10.0).pow(8.0 * rng.normal() / 20.0) / F64(k + 1))
  Tone { hertz, rate: 22_050, harmonics: evened(levels), seed }
}
