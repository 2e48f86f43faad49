// Checks a reading against the start and the end of its recording.
//
// A recording may have two things in turn, such as two strings, or a string and a loud click. Its
// reading is then one of them, or a period that they share. Either way, an end has another pitch.
import ./curves
import ./loudness
import ./notes { Hertz }
import ./peaks { Ratio }
import ./pitch
import ./raw { SampleRate }
import ./targets { Targets }

// This is nearly a semitone, which is more than vibrato or a sharp start moves a string.
const max_percent_apart = 5

pub fn have_another_pitch(
  estimate: Hertz,
  sound: [i16],
  rate: SampleRate,
  targets: Targets,
  ratio: Ratio,
) -> Bool {
  pitches(sound, rate, targets, ratio).any(other => {
    (other.units - estimate.units).abs() * 100 > max_percent_apart * estimate.units
  })
}

// Returns the estimate for each end that would be measured by itself.
pub fn pitches(sound: [i16], rate: SampleRate, targets: Targets, ratio: Ratio) -> List<Hertz> {
  var found = List<Hertz>()
  min_size = targets.periods(curves.full_search_periods, rate)
  if sound.size <= min_size { return found }
  for end in loudness.ends(sound, rate, min_size) {
    if pitch.measure(end.of(sound), rate, targets, ratio) is :measured(reading) {
      found.push(reading.estimate)
    }
  }

  found
}
