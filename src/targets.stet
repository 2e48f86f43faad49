// What a recording is judged against, and how far a pitch is from the nearest of those targets.
import json { Json }
import ./notes { Cents, Hertz, TargetHertz }

// A string's note as its tuning spells it, and the frequency that it should have.
pub data Target { note: Text, hertz: TargetHertz }

// One for each of a tuning's strings, in any order.
pub data Targets { all: List<Target> } where not all.is_empty()

pub fn Targets.lowest(self) -> TargetHertz {
  claim any target in @all { result == target.hertz }
  claim every target in @all { result <= target.hertz }

  var lowest = @all[0].hertz
  for target in @all { lowest = min(lowest, target.hertz) }
  lowest
}

// Returns how many samples, or lags, it takes to hold this many periods of the lowest target.
pub fn Targets.periods(self, count: u8, per_second: Size) -> Int {
  (Int(count) * per_second * notes.units_per_hertz).ceil_div(@lowest().units)
}

// Nearness is by musical interval, and not by hertz. A tie goes to the lower string.
fn Targets.nearest(self, pitch: Hertz) -> Target {
  claim @is_nearest(result, pitch)

  var best = 0
  for done, target in @all {
    invariant every i in 0..done { is_as_near(@all[best].hertz, @all[i].hertz, pitch) }

    if is_nearer(target.hertz, @all[best].hertz, pitch) { best = done }
  }

  @all[best]
}

// Of two notes, the higher is nearer to a pitch that's above their geometric mean.
fn is_nearer(note: Hertz, other: Hertz, pitch: Hertz) -> Bool {
  above_mean = pitch.units * pitch.units - note.units * other.units
  (note > other and above_mean > 0) or (note < other and above_mean <= 0)
}

pub spec fn Targets.is_nearest(self, target: Target, pitch: Hertz) -> Bool {
  @all.has(target) and every other in @all { is_as_near(target.hertz, other.hertz, pitch) }
}

// An interval is the higher frequency over the lower. This compares two without dividing.
spec fn is_as_near(note: Hertz, other: Hertz, pitch: Hertz) -> Bool {
  max(note.units, pitch.units) * min(other.units, pitch.units)
    <= max(other.units, pitch.units) * min(note.units, pitch.units)
}

// There's a target at or under this pitch, and one at or over it.
pub spec fn Targets.spans(self, pitch: Hertz) -> Bool {
  (any target in @all { target.hertz <= pitch }) and any target in @all { pitch <= target.hertz }
}

// A string's pitch, and its target. Cents aren't stored, so they can't disagree with these.
pub data Reading { target: Target, estimate: Hertz }

pub fn Targets.reading_of(self, estimate: Hertz) -> Reading {
  claim result.estimate == estimate and @is_nearest(result.target, estimate)

  Reading { target: @nearest(estimate), estimate }
}

// Two sounds together repeat more slowly than either, so a pitch far outside the strings is seldom
// the one that was meant.
const max_cents_outside: Cents = 250

// This goes by the cents as they'd be shown. It isn't a rule of Reading, since older ones that are
// stored may be further out.
pub fn Targets.is_out_of_range(self, reading: Reading) -> Bool {
  is_outside = @all.all(target => reading.estimate < target.hertz)
    or @all.all(target => reading.estimate > target.hertz)
  is_outside and reading.report().cents.abs() > max_cents_outside
}

// A reading as it's shown. Positive cents are sharp, and negative ones are flat.
pub type Report {
  pub readonly note: Text,
  pub readonly target_hz: Hertz,
  pub readonly estimate_hz: Hertz,
  pub readonly cents: Cents,
}
  claim some(@cents.units)
    == (1200.0 * (F64(@estimate_hz.units) / F64(@target_hz.units)).log2() * 10.0).round().to_int()

pub Report is Json

pub fn Reading.report(self) -> Report {
  claim result.note == @target.note and result.target_hz == @target.hertz
  claim result.estimate_hz == @estimate

  octaves = (F64(@estimate.units) / F64(@target.hertz.units)).log2()
  tenths = (1200.0 * octaves * 10.0).round().to_int() else panic("both frequencies are positive")
  Report {
    note: @target.note,
    target_hz: @target.hertz,
    estimate_hz: @estimate,
    cents: Cents.units(tenths),
  }
}
