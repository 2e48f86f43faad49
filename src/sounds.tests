// Recordings and targets for the tests. Every level and amplitude is on the scale of a sample,
// where 32,767 is the loudest.
import math { tau }
import random
import ./notes
import ./targets { Target, Targets }
import ./tunings { BuiltIn }

pub fn at_440(tuning: BuiltIn) -> Targets { tuning.tuning().targets(notes.standard_a4) }

// The lowest and highest that any tuning can have, at any A4.
pub const lowest_target = 26.89
pub const highest_target = 956.4309

pub fn targets_at(pitches: [F64]) -> Targets {
  Targets {
    all: pitches.map(hertz => Target {
      note: "{hertz}",
      hertz: notes.ExactHertz.from_float(hertz, :half_even) else panic("it's finite"),
    }),
  }
}

// The pitch of a note, or of one that's this many cents above it.
pub fn hertz_of(note: Str, cents: Int = 0) -> F64 {
  F64(notes.target_hertz(note, 0, 440).units) / 1e4 * (2.0).pow(F64(cents) / 1_200.0)
}

pub fn file_of(rate: Int, samples: [i16]) -> List<u8> {
  var file = copy "STRG".bytes
  file.put_le32(u32(rate))
  for sample in samples { file.put_le16(u16.wrap(sample)) }
  file
}

pub fn count_in(seconds: F64, rate: Int) -> Int {
  (seconds * F64(rate)).round().to_int() else panic("it's finite")
}

// Its levels aren't rounded or clipped until it's recorded.
pub data Sound { rate: Int, levels: List<F64> }

pub fn Sound.samples(self) -> List<i16> {
  @levels.map(level => i16(level.round().to_int_clamped(-32_768, 32_767)))
}

pub fn Sound.file(self) -> List<u8> { file_of(@rate, @samples()) }

pub fn Sound.count(self) -> Size { @levels.size }

pub fn Sound.energy(self) -> F64 { math.dot(@levels, @levels) }

pub fn Sound.times(self, gain: F64) -> Sound {
  Sound { rate: @rate, levels: @levels.map(level => gain * level) }
}

pub fn Sound.first(self, count: Size) -> Sound { Sound { rate: @rate, levels: @levels[..count] } }

pub fn Sound.then(self, next: Sound) -> Sound {
  require next.rate == @rate

  Sound { rate: @rate, levels: @levels + next.levels }
}

// Both at once. The two end together.
pub fn Sound.plus(self, other: Sound) -> Sound {
  require other.rate == @rate

  var levels = copy @levels
  for i, level in other.levels { levels[@count() - other.count() + i] += level }
  Sound { rate: @rate, levels }
}

// Adds a steady sine throughout, such as a rumble, hum, a whine or another string.
pub fn Sound.with_sine(self, hertz: F64, amplitude: F64) -> Sound {
  seconds = F64(@count()) / F64(@rate)
  @plus(Tone { ..sine(hertz, amplitude), rate: @rate, seconds }.sound())
}

pub fn Sound.with_hiss(self, deviation: F64, seed: Int) -> Sound {
  @plus(hiss(deviation, @count(), seed, @rate))
}

pub fn of_samples(samples: [i16], rate: Int) -> Sound {
  Sound { rate, levels: samples.map(sample => F64(sample)) }
}

pub fn silence(count: Size, rate: Int = 44_100) -> Sound {
  Sound { rate, levels: List.filled(count, 0.0) }
}

pub fn hiss(deviation: F64, count: Size, seed: Int, rate: Int = 44_100) -> Sound {
  var rng = random.new(seed)
  Sound { rate, levels: List.filled_by(count, _ => deviation * rng.normal()) }
}

// By default, it's a moment of a steady string at the lowest rate.
pub data Tone {
  hertz: F64,
  rate: Int = 8_000,
  seconds: F64 = 0.1,

  // Each one's amplitude, from the fundamental up.
  harmonics: List<F64> = [4_000.0, 2_000.0, 1_320.0, 1_000.0, 800.0, 680.0],
  phase: F64? = none,  // where all of them start, in turns, or none to draw each one's
  decay: F64 = 0.0,    // how many times a second it falls by a factor of e
  rise: F64 = 0.0,     // how many seconds it takes to come up to strength, in a straight line
  bend: Bend? = none,
  hiss: F64 = 0.0,  // the deviation of a steady hiss
  seed: Int = 1,    // for the phases, and then the hiss
}

// How a pitch moves, in cents. It goes `vibrato` each way, and starts `sharp` before it settles.
pub data Bend { vibrato: F64 = 0.0, sharp: F64 = 0.0 }

fn Bend.cents_at(self, time: F64) -> F64 {
  @vibrato * (tau * 5.5 * time).sin() + @sharp * (-8.0 * time).exp()
}

// Returns how many cycles of the fundamental have gone by at each sample. With a Bend they're added
// up, which rounds a little differently even if the pitch doesn't move.
fn Tone.cycles(self) -> List<F64> {
  times = List.filled_by(count_in(@seconds, @rate), i => F64(i) / F64(@rate))
  bend = @bend else return times.map(time => @hertz * time)
  var cycles = List<F64>(), so_far = 0.0
  for time in times {
    cycles.push(so_far)
    so_far += @hertz * (bend.cents_at(time) / 1_200.0).exp2() / F64(@rate)
  }

  cycles
}

pub fn Tone.sound(self) -> Sound {
  var rng = random.new(@seed), levels = List<F64>()
  phases = @harmonics.map(_ => @phase else rng.float())
  for i, cycles in @cycles() {
    time = F64(i) / F64(@rate)
    var level = 0.0
    for k, amplitude in @harmonics {
      // A recorder filters out what's too high for its rate.
      if @hertz * F64(k + 1) < 0.45 * F64(@rate) {
        level += amplitude * (tau * (cycles * F64(k + 1) + phases[k])).sin()
      }
    }

    level *= (-@decay * time).exp()
    if time < @rise { level *= time / @rise }
    levels.push(if @hiss > 0.0 { level + @hiss * rng.normal() } else { level })
  }

  Sound { rate: @rate, levels }
}

// One second of a sine that starts at zero.
pub fn sine(hertz: F64, amplitude: F64 = 6_000.0) -> Tone {
  Tone { hertz, rate: 44_100, seconds: 1.0, harmonics: [amplitude], phase: 0.0 }
}

// Two seconds of a string that dies away. Its kth harmonic is at 4,000 / k.
pub fn pluck(hertz: F64) -> Tone {
  harmonics = List.filled_by(6, k => 4_000.0 / F64(k + 1))
  Tone { hertz, rate: 44_100, seconds: 2.0, harmonics, phase: 0.0, decay: 3.0, bend: Bend {} }
}

// A recorder is put down for 0.3 s, and then there's a second of the tone.
pub fn after_thump(hertz: F64) -> Sound {
  Tone { ..sine(20.0, 30_000.0), seconds: 0.3 }.sound().then(sine(hertz).sound())
}
