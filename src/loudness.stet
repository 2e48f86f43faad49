// Finds the stretches of a recording to analyze, by where its energy is.
import ./raw { SampleRate }

// The samples from `from`, up to but not including `to`.
pub data Stretch { from: Size, to: Size }

pub fn Stretch.of(self, sound: [i16]) -> [i16] { sound[@from..@to] }

// A string takes a moment to settle, and may begin with a pick's click or end with a button's.
const edge_ms = 25

// Leaves out the zeros that the samples begin with, but keeps at least `min_size`.
pub fn after_silence(samples: [i16], min_size: Size) -> [i16] {
  proved require min_size <= samples.size
  claim min_size <= result.size <= samples.size and result == samples[samples.size - result.size..]
  claim every at in 0..samples.size - result.size { samples[at] == 0 }
  claim result.size == min_size or result[0] != 0

  last = samples.size - min_size
  samples[(samples[..last].find_where(sample => sample != 0) else last)..]
}

pub proof fn more_silence_is_left_out(plain: [i16], late: [i16], min_size: Size) {
  require min_size <= plain.size <= late.size
  require every at in 0..late.size {
    added = late.size - plain.size
    late[at] == if at < added { 0 } else { plain[at - added] }
  }

  claim after_silence(plain, min_size) == after_silence(late, min_size)
}

// Returns the stretch in which the string is sounding. The quiet beside it is like no part of it,
// and would tilt the curve, which moves its peaks and favors the earlier ones.
//
// That's the loud part less an edge at each end, if there's plenty of it. A shorter sound gives up
// less, since a full search takes `full_size` samples, and any search takes `min_size`.
pub fn sounding(sound: [i16], rate: SampleRate, min_size: Size, full_size: Size) -> Stretch {
  proved require 1 <= min_size <= sound.size and min_size <= full_size
  claim result.from + min_size <= result.to <= sound.size

  energy = running_energy(sound)
  loud = main_run(energy, min_size)
  start = loud.from + onset(energy[loud.from..=loud.from + min_size])
  edge = raw.samples_in(edge_ms, rate)

  to = max(loud.to - edge, fading_end(energy, start, full_size))
  if to - start < min_size { return shortest_from(start, min_size, sound.size) }

  // The first edge mustn't cost a full search, or much of a sound that dies quickly.
  spare = min(to - start - full_size, (loud.to - start) / min_edges_in_loud_part)
  Stretch { from: start + spare.clamp(0, edge), to }
}

// A sound that dies quickly is clearest at its start, so it loses at most an eighth there.
const min_edges_in_loud_part = 8

// A stretch that's this many times what a full search takes has enough periods without its fade.
const ample_full_sizes = 3

// Once this share of the energy has gone by, the string has died or been stopped.
const sounded_share = 0.999

// A low string has few periods, and is timed better with its fading end. Returns how far that's
// worth following: until there are enough periods, but not into the quiet after the string.
fn fading_end(energy: [F64], start: Size, full_size: Size) -> Size {
  min(start + ample_full_sizes * full_size, position_of(sounded_share, energy))
}

// Returns `min_size` samples that begin at `start`, or earlier if the sound ends too soon.
fn shortest_from(start: Size, min_size: Size, sound_size: Size) -> Stretch {
  from = min(start, sound_size - min_size)
  Stretch { from, to: from + min_size }
}

// Finds the runs of positions whose next `window` samples have at least a third of the sound's
// average power, and returns the one with the most energy. Steady noise that's louder than that
// leaves a recording with no pitch anyway.
fn main_run(energy: [F64], window: Size) -> Stretch {
  count = energy.size - 1
  floor = energy[count] / F64(count) * F64(window) / 3.0
  var best = Stretch { from: 0, to: 0 }, best_total = 0.0, from = 0, total = 0.0
  for at in 0..=count - window {
    level = energy[at + window] - energy[at]
    (from, total) = if level < floor { (at + 1, 0.0) } else { (from, total + level) }
    if total > best_total { (best, best_total) = (Stretch { from, to: at + 1 }, total) }
  }

  best
}

// Returns the first sample that has half the amplitude of the loudest.
fn onset(energy: [F64]) -> Size {
  powers = List.filled_by(energy.size - 1, i => energy[i + 1] - energy[i])
  loudest = powers.max() else panic("a window has a sample")
  powers.find_where(power => power >= loudest / 4.0) else panic("the loudest has")
}

// A part of a sound, by the share of its energy that has gone by where it begins and ends.
data Shares { from: F64, to: F64 }

// The outermost 2% may be the noise before or after the playing. Going in to 15% lets a second
// string fill most of an end, if it has a tenth of the energy.
const first_end = Shares { from: 0.02, to: 0.15 }
const last_end = Shares { from: 0.85, to: 0.98 }

// Returns a stretch near each end of the sound, of at least `min_size` samples. They go by shares
// of its energy and not of its time, so that neither is in the quiet before or after the playing.
pub fn ends(sound: [i16], rate: SampleRate, min_size: Size) -> List<Stretch> {
  proved require 1 <= min_size <= sound.size
  claim every end in result { end.from + min_size <= end.to <= sound.size }

  energy = running_energy(sound)
  edge = raw.samples_in(edge_ms, rate)
  [first_end, last_end].map(shares => {
    shortest = shortest_from(position_of(shares.from, energy) + edge, min_size, sound.size)
    Stretch { from: shortest.from, to: max(position_of(shares.to, energy), shortest.to) }
  })
}

// Returns the energy of the samples before each position, up to the one after the last.
fn running_energy(sound: [i16]) -> List<F64> {
  claim result.size == sound.size + 1

  mean = F64(sound.sum(sample => Int(sample))) / F64(sound.size)
  var energy = List.filled(sound.size + 1, 0.0)
  for i, sample in sound { energy[i + 1] = energy[i] + (F64(sample) - mean).powi(2) }
  energy
}

// Returns where this share of the energy has gone by.
fn position_of(share: F64, energy: [F64]) -> Size {
  claim result < energy.size

  last = energy.size - 1
  energy[..last].partition_point(so_far => so_far < share * energy[last])
}
