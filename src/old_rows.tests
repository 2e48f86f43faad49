import ./sounds { at_440 }
import ./tunings { BuiltIn }

test "each note's frequency is the one that its label names" {
  note = each(NoteV1.all)
  semitone = "C D EF G A B".find(note.label[0]) else panic("it starts with a letter")
  octave = note.label[1..].to_int() else panic("it ends with a digit")
  from_a4 = 12 * (octave - 4) + semitone - 9
  expect note.hertz.units == (4_400_000.0 * (2.0).pow(F64(from_a4) / 12.0)).round().to_int()
  expect note.label.lower_ascii() == note.name
}

fn stored(tuning: TuningV1, outcome: OutcomeV1?) -> RecordingV1 {
  RecordingV1 {
    name: "a.raw",
    class: "Year 5",
    tuning,
    bytes: 8,
    uploaded_at: Moment.epoch(),
    outcome,
  }
}

test "a built-in tuning at 440 has the targets that it always had, as a waiting recording does" {
  tuning = each(TuningV1.all)
  built_in = BuiltIn.from_name(tuning.name) else panic("it's still built in")
  expect stored(tuning, none).upgraded() == Recording {
    name: "a.raw",
    class: "Year 5",
    tuning: tuning.name,
    a4: 440,
    bytes: 8,
    uploaded_at: Moment.epoch(),
    progress: :waiting(at_440(built_in)),
  }
}

test "a stored answer stays as it was" {
  far_out = stored(:violin, OutcomeV1.measured(ReadingV1 { note: :g3, estimate: 150 })).upgraded()
  expect far_out.progress is :answered(:measured(reading))
    and reading == Reading { target: Target { note: "G3", hertz: 195.9977 }, estimate: 150 }

  reason = each(Rejection.all)
  expect stored(:bass, OutcomeV1.rejected(reason)).upgraded().progress
    == :answered(:rejected(reason))
}
