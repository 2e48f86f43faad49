// What a tuning is, and the built-in ones.
import json { Json }
import ./notes { A4, Note, Offset }
import ./targets { Target, Targets }

pub data OpenString { note: Note, offset: Offset = 0 }

pub OpenString is Json

pub type Strings = List<OpenString>
  where 1 <= it.size <= 12, "must have 1 to 12 strings",
    have_different_notes(it), "must not have the same note twice, however it's spelled"

fn have_different_notes(strings: [OpenString]) -> Bool {
  Set.of(strings.map(string => notes.semitones_above_a4(string.note))).size == strings.size
}

pub data Tuning { strings: Strings }

// A name that an account may save a tuning under. It will be a form's field, like `class`.
pub type Name = Text where is_well_formed(it), not is_reserved(it)

fn is_well_formed(name: Str) -> Bool {
  name.size <= 40
    and name.bytes.first() is some('a'..='z')
    and name.bytes.all(byte => byte is 'a'..='z' | '0'..='9' | '_')
}

// `skip_ms` is a form's field too, but it came after saved tunings, so an account may already have
// one of that name. They can't be confused, since a tuning's field holds a file and the skip is
// text.
fn is_reserved(name: Str) -> Bool {
  BuiltIn.from_name(name) is not none or name is "class" | "a4_hz"
}

// Each one's notes, from the lowest.
pub table BuiltIn | notes: [Str] {
  violin          | ["G3", "D4", "A4", "E5"]
  viola           | ["C3", "G3", "D4", "A4"]
  cello           | ["C2", "G2", "D3", "A3"]
  bass            | ["E1", "A1", "D2", "G2"]
  guitar          | ["E2", "A2", "D3", "G3", "B3", "E4"]
  guitar_drop_d   | ["D2", "A2", "D3", "G3", "B3", "E4"]
}

pub fn BuiltIn.tuning(self) -> Tuning {
  Tuning { strings: @notes.map(note => OpenString { note }) }
}

pub fn Tuning.targets(self, a4: A4) -> Targets {
  claim result.all.size == @strings.size
  claim every i in 0..@strings.size {
    result.all[i].note == @strings[i].note
      and result.all[i].hertz == notes.target_hertz(@strings[i].note, @strings[i].offset, a4)
  }

  Targets { all: @strings.map(string => string.target(a4)) }
}

fn OpenString.target(self, a4: A4) -> Target {
  Target { note: @note, hertz: notes.target_hertz(@note, @offset, a4) }
}
