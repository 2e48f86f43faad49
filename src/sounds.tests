// Recordings and targets for the tests.
import math { tau }
import random
import ./notes
import ./targets { Targets }
import ./tunings { BuiltIn }

pub fn at_440(tuning: BuiltIn) -> Targets { tuning.tuning().targets(notes.standard_a4) }

// The pitch of a note, or of one that's this many cents above it.
pub fn hertz_of(note: Str, cents: Int = 0) -> F64 {
  F64(notes.target_hertz(note, 0, 440).units) / 1e4 * (2.0).pow(F64(cents) / 1_200.0)
}

pub fn file_of(rate: Int, samples: [i16]) -> List<u8> {
  var file = copy "STRG".bytes
  file.put_le32(u32(rate))
  for sample in samples { file.put_le16(u16.wrap(sample)) }
  file
}

// `harmonics` has each one's amplitude, from the fundamental up. `noise` and `rumble` are on the
// same scale, and `decay` is how many times a second the tone falls by a factor of e.
pub data Tone {
  hertz: F64,
  rate: Int = 8_000,
  seconds: F64 = 0.1,
  harmonics: List<F64> = [1.0, 0.5, 0.33, 0.25, 0.2, 0.17],
  noise: F64 = 0.0,
  rumble: F64 = 0.0,
  rumble_hertz: F64 = 8.0,
  decay: F64 = 0.0,
  seed: Int = 1,
}

pub fn Tone.samples(self) -> List<i16> {
  var rng = random.new(@seed), samples = List<i16>()
  phases = @harmonics.map(_ => tau * rng.float())
  count = (@seconds * F64(@rate)).ceil().to_int() else panic("it's finite")
  for i in 0..count {
    time = F64(i) / F64(@rate)
    var level = 0.0
    for k, amplitude in @harmonics {
      // A recorder filters out what's too high for its rate.
      hertz = @hertz * F64(k + 1)
      if hertz < 0.45 * F64(@rate) { level += amplitude * (tau * hertz * time + phases[k]).sin() }
    }

    level = level * (-@decay * time).exp() + @noise * rng.normal()
    level += @rumble * (tau * @rumble_hertz * time).sin()
    samples.push(i16((4_000.0 * level).round().to_int_clamped(-32_768, 32_767)))
  }

  samples
}

pub fn Tone.file(self) -> List<u8> { file_of(@rate, @samples()) }

// One second at 44,100 Hz, of sines that start at zero. Each has its frequency and its amplitude.
pub fn sines(parts: [(F64, F64)]) -> List<u8> {
  samples = List.filled_by(44_100, i => {
    var level = 0.0
    for (hertz, amplitude) in parts { level += amplitude * (tau * hertz * F64(i) / 44_100.0).sin() }
    i16(level.round().to_int() else panic("it's finite"))
  })

  file_of(44_100, samples)
}

// A sine that starts at zero.
pub fn sine(
  hertz: F64,
  count: Size = 44_100,
  amplitude: F64 = 6_000.0,
  rate: Int = 44_100,
) -> List<i16> {
  List.filled_by(count, i => {
    level = amplitude * (tau * hertz * F64(i) / F64(rate)).sin()
    i16(level.round().to_int() else panic("it's finite"))
  })
}

// A recorder is put down for 0.3 s, and then there's a second of the tone.
pub fn after_thump(hertz: F64) -> List<u8> {
  file_of(44_100, sine(20.0, count: 13_230, amplitude: 30_000.0) + sine(hertz))
}

// A note whose harmonics all start at the same `phase`, in turns. It comes up to strength in a
// straight line over `rise` seconds. `vibrato` is in cents each way, and it starts `sharp` cents
// sharp.
pub data Pluck {
  hertz: F64,
  rate: Int = 44_100,
  seconds: F64 = 2.0,
  harmonics: List<F64> = List.filled_by(6, k => 4_000.0 / F64(k + 1)),
  phase: F64 = 0.0,
  decay: F64 = 3.0,
  rise: F64 = 0.0,
  vibrato: F64 = 0.0,
  sharp: F64 = 0.0,
}

pub fn Pluck.sound(self) -> List<F64> {
  var sound = List<F64>(), cycles = 0.0
  for i in 0..count_in(@seconds, @rate) {
    time = F64(i) / F64(@rate)
    var level = 0.0
    for k, amplitude in @harmonics {
      if @hertz * F64(k + 1) < 0.45 * F64(@rate) {
        level += amplitude * (tau * (cycles * F64(k + 1) + @phase)).sin()
      }
    }

    sound.push(level * (-@decay * time).exp() * (if time < @rise { time / @rise } else { 1.0 }))
    cents = @vibrato * (tau * 5.5 * time).sin() + @sharp * (-8.0 * time).exp()
    cycles += @hertz * (cents / 1_200.0).exp2() / F64(@rate)
  }

  sound
}

pub fn count_in(seconds: F64, rate: Int) -> Int {
  (seconds * F64(rate)).round().to_int() else panic("it's finite")
}

pub fn hiss(deviation: F64, count: Size, seed: Int) -> List<F64> {
  var rng = random.new(seed)
  List.filled_by(count, _ => deviation * rng.normal())
}

// The two end together.
pub fn mix(sound: [F64], other: [F64]) -> List<F64> {
  var mixed = copy sound
  for i, level in other { mixed[sound.size - other.size + i] += level }
  mixed
}

pub fn recording_of(sound: [F64], rate: Int = 44_100) -> List<u8> {
  file_of(rate, sound.map(level => i16(level.round().to_int_clamped(-32_768, 32_767))))
}
