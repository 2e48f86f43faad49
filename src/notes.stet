// Notes as people spell them, and the frequency that a string should have.

// Cents are worked out from frequencies as they're shown, so anyone can check them from a sheet.
pub type ExactHertz = Decimal(4)
pub type Hertz = ExactHertz where 1 <= it <= 200_000
pub type Cents = Decimal(1)
pub const units_per_hertz = 10_000

// The frequency of the A above middle C, from which the others follow.
pub type A4 = Tenths where 390 <= it <= 470
pub type Tenths = Decimal(1)
pub const standard_a4: A4 = 440

// Takes only plain digits, with at most one after the point.
pub fn read_a4(text: Str) -> A4? {
  a4 = try A4.of(try Tenths.read(text))
  if "{a4}" == text or "{a4}" == "{text}.0" { a4 } else { none }
}

// How far a string is meant to be from equal temperament.
pub type Offset = Cents where -30 <= it <= 30, "must be from -30 to 30"

// From B0 at the lowest A4 and offset, to A5 at the highest.
pub type TargetHertz = ExactHertz where 26 <= it <= 957

pub type Note = Text
  where read_semitones(it) is not none,
    "must be a note from B0 to A5, such as G3, F#2 or Bb1, and not a Cb, Fb, E# or B#"

table semitones_above_c(spelling: Str) -> Int? {
  "C"          => 0
  "C#" or "Db" => 1
  "D"          => 2
  "D#" or "Eb" => 3
  "E"          => 4
  "F"          => 5
  "F#" or "Gb" => 6
  "G"          => 7
  "G#" or "Ab" => 8
  "A"          => 9
  "A#" or "Bb" => 10
  "B"          => 11
  else         => none
}

// Above A4. The lowest is B0, and the highest is A5.
type Semitones = Int where -46 <= it <= 12

fn read_semitones(note: Str) -> Semitones? {
  octave = try (try note.bytes.last()).to_digit(10)
  Semitones.of(
    12 * (Int(octave) - 4) + (try semitones_above_c(note.first_bytes(note.size - 1))) - 9
  )
}

pub fn semitones_above_a4(note: Note) -> Int { read_semitones(note) else panic("it's a note") }

pub fn target_hertz(note: Note, offset: Offset, a4: A4) -> TargetHertz {
  claim some(result.units)
    == (
      F64(a4.units) * 1_000.0
        * (2.0).pow(F64(1_000 * semitones_above_a4(note) + offset.units) / 12_000.0)
    ).round().to_int()

  octaves = F64(1_000 * semitones_above_a4(note) + offset.units) / 12_000.0
  units = (F64(a4.units) * 1_000.0 * (2.0).pow(octaves)).round().to_int() else panic("it's finite")
  ExactHertz.units(units)
}
