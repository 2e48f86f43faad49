// A recording as it was stored when there were only six tunings, and how it's read today.
import server/store
import ./notes { Hertz, TargetHertz }
import ./outcomes { Outcome, Rejection }
import ./state { ClassName, FileName, Progress, Recording }
import ./targets { Reading, Target, Targets }

pub data RecordingV1 {
  name: FileName,
  class: ClassName?,
  tuning: TuningV1,
  bytes: Size,
  uploaded_at: Moment,
  outcome: OutcomeV1?,
}

pub RecordingV1 is store.Row

pub type OutcomeV1 = measured(ReadingV1) | rejected(Rejection)
pub data ReadingV1 { note: NoteV1, estimate: Hertz }

// Equal temperament, with A4 at 440 Hz.
pub table NoteV1 | label: Str | hertz: TargetHertz {
  e1             | "E1"       | 41.2034
  a1             | "A1"       | 55.0000
  c2             | "C2"       | 65.4064
  d2             | "D2"       | 73.4162
  e2             | "E2"       | 82.4069
  g2             | "G2"       | 97.9989
  a2             | "A2"       | 110.0000
  c3             | "C3"       | 130.8128
  d3             | "D3"       | 146.8324
  g3             | "G3"       | 195.9977
  a3             | "A3"       | 220.0000
  b3             | "B3"       | 246.9417
  d4             | "D4"       | 293.6648
  e4             | "E4"       | 329.6276
  a4             | "A4"       | 440.0000
  e5             | "E5"       | 659.2551
}

pub table TuningV1 | notes: [NoteV1] {
  violin           | [:g3, :d4, :a4, :e5]
  viola            | [:c3, :g3, :d4, :a4]
  cello            | [:c2, :g2, :d3, :a3]
  bass             | [:e1, :a1, :d2, :g2]
  guitar           | [:e2, :a2, :d3, :g3, :b3, :e4]
  guitar_drop_d    | [:d2, :a2, :d3, :g3, :b3, :e4]
}

fn NoteV1.target(self) -> Target { Target { note: @label, hertz: @hertz } }

pub fn RecordingV1.upgraded(take self) -> Recording {
  progress: Progress = match @outcome {
    none => :waiting(Targets { all: @tuning.notes.map(note => note.target()) })
    some(:measured(ReadingV1 { note, estimate })) =>
      :answered(:measured(Reading { target: note.target(), estimate }))
    some(:rejected(reason)) => :answered(:rejected(reason))
  }

  Recording {
    name: @name,
    class: @class,
    tuning: @tuning.name,
    a4: 440,
    bytes: @bytes,
    uploaded_at: @uploaded_at,
    progress,
  }
}
