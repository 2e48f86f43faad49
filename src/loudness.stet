// Finds the stretches of a recording to analyze, by where its energy is.
import arrays
import ./raw { SampleRate }

// The samples from `from`, up to but not including `to`.
pub data Stretch { from: Size, to: Size }

pub fn Stretch.of(self, sound: [i16]) -> [i16] { sound[@from..@to] }

// A pluck takes a moment to settle, and may begin with the click of a pick.
const attack_ms = 25

// Returns a stretch near each end of the sound, of at least `min_size` samples. They go by shares
// of its energy and not of its time, so that neither is in the quiet before or after the playing.
pub fn ends(sound: [i16], rate: SampleRate, min_size: Size) -> [Stretch; 2] {
  proved require 1 <= min_size <= sound.size
  claim every end in result { end.from + min_size <= end.to <= sound.size }

  energy = running_energy(sound)
  attack = raw.samples_in(attack_ms, rate)
  arrays.map([(0.02, 0.15), (0.85, 0.98)], ((first, last)) => {
    from = min(position_of(first, energy) + attack, sound.size - min_size)
    Stretch { from, to: max(position_of(last, energy), from + min_size) }
  })
}

// Returns the energy of the samples before each position, up to the one after the last.
fn running_energy(sound: [i16]) -> List<F64> {
  claim result.size == sound.size + 1

  mean = F64(sound.sum(sample => Int(sample))) / F64(sound.size)
  var energy = List.filled(sound.size + 1, 0.0)
  for i, sample in sound { energy[i + 1] = energy[i] + (F64(sample) - mean).powi(2) }
  energy
}

// Returns where this share of the energy has gone by.
fn position_of(share: F64, energy: [F64]) -> Size {
  claim result < energy.size

  last = energy.size - 1
  energy[..last].partition_point(so_far => so_far < share * energy[last])
}
