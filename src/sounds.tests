// Recordings and targets for the tests. Every level and amplitude is on the scale of a sample,
// where 32,767 is the loudest.
import math { tau }
import random
import ./notes
import ./targets { Target, Targets }
import ./tunings { BuiltIn }

pub fn at_440(tuning: BuiltIn) -> Targets { tuning.tuning().targets(notes.standard_a4) }

pub fn targets_at(pitches: [F64]) -> Targets {
  Targets {
    all: pitches.map(hertz => Target {
      note: "{hertz}",
      hertz: notes.ExactHertz.from_float(hertz, :half_even) else panic("it's finite"),
    }),
  }
}

// The pitch of a note, or of one that's this many cents above it.
pub fn hertz_of(note: Str, cents: Int = 0) -> F64 {
  F64(notes.target_hertz(note, 0, 440).units) / 1e4 * (2.0).pow(F64(cents) / 1_200.0)
}

pub fn file_of(rate: Int, samples: [i16]) -> List<u8> {
  var file = copy "STRG".bytes
  file.put_le32(u32(rate))
  for sample in samples { file.put_le16(u16.wrap(sample)) }
  file
}

// Its levels aren't rounded or clipped until it's recorded.
pub data Sound { rate: Int, levels: List<F64> }

pub fn Sound.samples(self) -> List<i16> {
  @levels.map(level => i16(level.round().to_int_clamped(-32_768, 32_767)))
}

pub fn Sound.file(self) -> List<u8> { file_of(@rate, @samples()) }

pub fn Sound.first(self, count: Size) -> Sound { Sound { rate: @rate, levels: @levels[..count] } }

pub fn Sound.then(self, next: Sound) -> Sound {
  require next.rate == @rate

  Sound { rate: @rate, levels: @levels + next.levels }
}

// Both at once. The two end together.
pub fn Sound.plus(self, other: Sound) -> Sound {
  require other.rate == @rate

  var levels = copy @levels
  for i, level in other.levels { levels[@levels.size - other.levels.size + i] += level }
  Sound { rate: @rate, levels }
}

// Adds a steady sine throughout, such as a rumble, hum, a whine or another string.
pub fn Sound.with_sine(self, hertz: F64, amplitude: F64) -> Sound {
  seconds = F64(@levels.size) / F64(@rate)
  @plus(Tone { ..sine(hertz, amplitude), rate: @rate, seconds }.sound())
}

pub fn of_samples(samples: [i16], rate: Int) -> Sound {
  Sound { rate, levels: samples.map(sample => F64(sample)) }
}

pub fn silence(count: Size, rate: Int = 44_100) -> Sound {
  Sound { rate, levels: List.filled(count, 0.0) }
}

// By default, it's a moment of a steady string at the lowest rate.
pub data Tone {
  hertz: F64,
  rate: Int = 8_000,
  seconds: F64 = 0.1,

  // Each one's amplitude, from the fundamental up.
  harmonics: List<F64> = [4_000.0, 2_000.0, 1_320.0, 1_000.0, 800.0, 680.0],
  phase: F64? = none,  // where all of them start, in turns, or none to draw each one's
  decay: F64 = 0.0,    // how many times a second it falls by a factor of e
  hiss: F64 = 0.0,     // the deviation of a hiss that doesn't fall with it
  seed: Int = 1,       // for the phases, and then the hiss
}

pub fn Tone.sound(self) -> Sound {
  var rng = random.new(@seed), levels = List<F64>()
  phases = @harmonics.map(_ => @phase else rng.float())
  for i in 0..count_in(@seconds, @rate) {
    time = F64(i) / F64(@rate)
    cycles = @hertz * time
    var level = 0.0
    for k, amplitude in @harmonics {
      // A recorder filters out what's too high for its rate.
      if @hertz * F64(k + 1) < 0.45 * F64(@rate) {
        level += amplitude * (tau * (cycles * F64(k + 1) + phases[k])).sin()
      }
    }

    level *= (-@decay * time).exp()
    levels.push(if @hiss > 0.0 { level + @hiss * rng.normal() } else { level })
  }

  Sound { rate: @rate, levels }
}

// One second of a sine that starts at zero.
pub fn sine(hertz: F64, amplitude: F64 = 6_000.0) -> Tone {
  Tone { hertz, rate: 44_100, seconds: 1.0, harmonics: [amplitude], phase: 0.0 }
}

// A recorder is put down for 0.3 s, and then there's a second of the tone.
pub fn after_thump(hertz: F64) -> Sound {
  Tone { ..sine(20.0, 30_000.0), seconds: 0.3 }.sound().then(sine(hertz).sound())
}

// A note whose harmonics all start at the same `phase`, in turns. It comes up to strength in a
// straight line over `rise` seconds. `vibrato` is in cents each way, and it starts `sharp` cents
// sharp.
pub data Pluck {
  hertz: F64,
  rate: Int = 44_100,
  seconds: F64 = 2.0,
  harmonics: List<F64> = List.filled_by(6, k => 4_000.0 / F64(k + 1)),
  phase: F64 = 0.0,
  decay: F64 = 3.0,
  rise: F64 = 0.0,
  vibrato: F64 = 0.0,
  sharp: F64 = 0.0,
}

pub fn Pluck.sound(self) -> List<F64> {
  var sound = List<F64>(), cycles = 0.0
  for i in 0..count_in(@seconds, @rate) {
    time = F64(i) / F64(@rate)
    var level = 0.0
    for k, amplitude in @harmonics {
      if @hertz * F64(k + 1) < 0.45 * F64(@rate) {
        level += amplitude * (tau * (cycles * F64(k + 1) + @phase)).sin()
      }
    }

    sound.push(level * (-@decay * time).exp() * (if time < @rise { time / @rise } else { 1.0 }))
    cents = @vibrato * (tau * 5.5 * time).sin() + @sharp * (-8.0 * time).exp()
    cycles += @hertz * (cents / 1_200.0).exp2() / F64(@rate)
  }

  sound
}

pub fn count_in(seconds: F64, rate: Int) -> Int {
  (seconds * F64(rate)).round().to_int() else panic("it's finite")
}

pub fn hiss(deviation: F64, count: Size, seed: Int) -> List<F64> {
  var rng = random.new(seed)
  List.filled_by(count, _ => deviation * rng.normal())
}

// The two end together.
pub fn mix(sound: [F64], other: [F64]) -> List<F64> {
  var mixed = copy sound
  for i, level in other { mixed[sound.size - other.size + i] += level }
  mixed
}

pub fn recording_of(sound: [F64], rate: Int = 44_100) -> List<u8> {
  file_of(rate, sound.map(level => i16(level.round().to_int_clamped(-32_768, 32_767))))
}
