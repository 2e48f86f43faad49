// The tunings, and how far a pitch is from the nearest of their notes.
import json { Json }
import ./notes { Cents, Hertz }

// Equal temperament, with A4 at 440 Hz.
pub table Note | label: Str | hertz: Hertz {
  e1           | "E1"       | 41.2034
  a1           | "A1"       | 55.0000
  c2           | "C2"       | 65.4064
  d2           | "D2"       | 73.4162
  e2           | "E2"       | 82.4069
  g2           | "G2"       | 97.9989
  a2           | "A2"       | 110.0000
  c3           | "C3"       | 130.8128
  d3           | "D3"       | 146.8324
  g3           | "G3"       | 195.9977
  a3           | "A3"       | 220.0000
  b3           | "B3"       | 246.9417
  d4           | "D4"       | 293.6648
  e4           | "E4"       | 329.6276
  a4           | "A4"       | 440.0000
  e5           | "E5"       | 659.2551
}

// Each tuning's open strings, from the lowest.
pub table Tuning | notes: [Note] {
  violin         | [:g3, :d4, :a4, :e5]
  viola          | [:c3, :g3, :d4, :a4]
  cello          | [:c2, :g2, :d3, :a3]
  bass           | [:e1, :a1, :d2, :g2]
  guitar         | [:e2, :a2, :d3, :g3, :b3, :e4]
  guitar_drop_d  | [:d2, :a2, :d3, :g3, :b3, :e4]
}

pub fn Tuning.lowest(self) -> Note {
  claim @notes.has(result) and every note in @notes { result.hertz <= note.hertz }

  @notes[0]
}

// Nearness is by musical interval, and not by hertz. A tie goes to the lower string.
fn Tuning.nearest(self, pitch: Hertz) -> Note {
  claim @is_nearest(result, pitch)

  var best = @notes[0]
  for done, note in @notes {
    invariant @notes.has(best)
    invariant every i in 0..done { is_as_near(best.hertz, @notes[i].hertz, pitch) }

    if is_nearer(note.hertz, best.hertz, pitch) { best = note }
  }

  best
}

// Of two notes, the higher is nearer to a pitch that's above their geometric mean.
fn is_nearer(note: Hertz, other: Hertz, pitch: Hertz) -> Bool {
  above_mean = pitch.units * pitch.units - note.units * other.units
  (note > other and above_mean > 0) or (note < other and above_mean < 0)
}

pub spec fn Tuning.is_nearest(self, note: Note, pitch: Hertz) -> Bool {
  @notes.has(note) and every other in @notes { is_as_near(note.hertz, other.hertz, pitch) }
}

// An interval is the higher frequency over the lower. This compares two without dividing.
spec fn is_as_near(note: Hertz, other: Hertz, pitch: Hertz) -> Bool {
  max(note.units, pitch.units) * min(other.units, pitch.units)
    <= max(other.units, pitch.units) * min(note.units, pitch.units)
}

// The tuning has a string at or under this pitch, and one at or over it.
pub spec fn Tuning.spans(self, pitch: Hertz) -> Bool {
  (any note in @notes { note.hertz <= pitch }) and any note in @notes { pitch <= note.hertz }
}

// A string's pitch, and its note. Cents aren't stored, so they can't disagree with these.
pub data Reading { note: Note, estimate: Hertz }

pub fn Tuning.reading_of(self, estimate: Hertz) -> Reading {
  claim result.estimate == estimate and @is_nearest(result.note, estimate)

  Reading { note: @nearest(estimate), estimate }
}

// Two sounds together repeat more slowly than either, so a pitch far outside the strings is seldom
// the one that was meant.
const max_cents_outside: Cents = 250

// This goes by the cents as they'd be shown. It isn't a rule of Reading, since older ones that are
// stored may be further out.
pub fn Tuning.is_out_of_range(self, reading: Reading) -> Bool {
  is_outside = @notes.all(note => reading.estimate < note.hertz)
    or @notes.all(note => reading.estimate > note.hertz)
  is_outside and reading.report().cents.abs() > max_cents_outside
}

// A reading as it's shown. Positive cents are sharp, and negative ones are flat.
pub type Report {
  pub readonly note: Text,
  pub readonly target_hz: Hertz,
  pub readonly estimate_hz: Hertz,
  pub readonly cents: Cents,
}
  claim some(@cents.units)
    == (1200.0 * (F64(@estimate_hz.units) / F64(@target_hz.units)).log2() * 10.0).round().to_int()

pub Report is Json

pub fn Reading.report(self) -> Report {
  claim result.note == @note.label and result.target_hz == @note.hertz
  claim result.estimate_hz == @estimate

  octaves = (F64(@estimate.units) / F64(@note.hertz.units)).log2()
  tenths = (1200.0 * octaves * 10.0).round().to_int() else panic("both frequencies are positive")
  Report {
    note: @note.label,
    target_hz: @note.hertz,
    estimate_hz: @estimate,
    cents: Cents.units(tenths),
  }
}
