// These tests break each rule in `State.rules` on purpose. The routes never do, so nothing else
// would notice if a rule were weakened or removed.
import ./sounds { at_440 }
import ./tunings { BuiltIn }

// Returns whether the rules let `user_id` make this edit, starting from a State in which Ann's
// recording 0 is waiting, her recording 9 was ambiguous, and she has a tuning named t0.
fn is_allowed(user_id: Str, make_edit: fn(edit State)) -> Bool {
  var before = State {}
  add_recording(edit before, "ann", 0)
  add_recording(edit before, "ann", 9)
  reject(edit before, 9, :ambiguous)
  add_tuning(edit before, "ann", 0)
  var after = copy before, tx = saved_state.fake_tx(user_id, Moment.epoch())
  make_edit(edit after)
  saved_state.run_rules(before, after, edit tx)
  tx.broken_rule is none
}

fn sample() -> Recording {
  Recording {
    name: "a.raw",
    class: none,
    tuning: "violin",
    bytes: 1,
    uploaded_at: Moment.epoch(),
    progress: :waiting(at_440(:violin)),
  }
}

fn add_recording(edit state: State, owner: Str, number: Int) {
  state.recordings.put((owner, "{number}"), Private(owner, sample()))
  state.audio.put((owner, "{number}"), Private(owner, Audio { bytes: [1] }))
}

fn add_tuning(edit state: State, owner: Str, number: Int) {
  state.tunings.put((owner, "t{number}"), Private(owner, BuiltIn.violin.tuning()))
}

fn reject(edit state: State, number: Int, reason: outcomes.Rejection) {
  viewer = access.writer_for(saved_state.fake_tx("ann", Moment.epoch()))
  state.record_outcome(viewer, "{number}", :rejected(reason))
}

test "a member can change only their own recordings" {
  expect is_allowed("ann", state => state.remove_recording(("ann", "0")))
  expect not is_allowed("bo", state => state.remove_recording(("ann", "0")))
  expect not is_allowed("bo", state => add_recording(edit state, "ann", 1))
}

test "a recording belongs to the member who uploaded it" {
  anns = Private("ann", Recording { ..sample(), progress: :answered(:rejected(:too_short)) })
  expect not is_allowed("bo", state => state.recordings.insert(("bo", "1"), anns))
  expect not is_allowed("ann", state => state.audio.put(("ann", "0"), Private("bo", Audio {
    bytes: [1],
  })))
}

test "a recording's outcome never changes" {
  expect is_allowed("ann", state => reject(edit state, 0, :no_pitch))
  expect is_allowed("ann", state => reject(edit state, 9, :no_pitch))  // It does nothing.
  other = Private("ann", Recording { ..sample(), progress: :answered(:rejected(:no_pitch)) })
  expect not is_allowed("ann", state => state.recordings.put(("ann", "9"), other))
  expect not is_allowed("ann", state => add_recording(edit state, "ann", 9))
}

test "a recording keeps its targets until it gets its outcome" {
  changed = each(
    Recording { ..sample(), progress: :waiting(at_440(:viola)) },
    Recording { ..sample(), tuning: "viola" },
  )
  expect not is_allowed("ann", state => state.recordings.put(("ann", "0"), Private("ann", changed)))
}

test "a recording keeps its skip_ms while it waits, as it gets its outcome, and afterwards" {
  answered = Progress.answered(:rejected(:ambiguous))
  (id, progress) = each(("0", sample().progress), ("0", answered), ("9", answered))
  skip_ms = each(0, 300)
  allowed = is_allowed("ann", state => {
    state.recordings.put(("ann", id), Private("ann", Recording { ..sample(), skip_ms, progress }))
    if progress is :answered(_) { state.audio.remove(("ann", id)) }
  })

  expect allowed == (skip_ms == 0)
}

test "audio is kept for just as long as its recording is waiting" {
  expect not is_allowed("ann", state => state.audio.remove(("ann", "0")))
  expect not is_allowed("ann", state => state.recordings.remove(("ann", "0")))
  expect not is_allowed("ann", state => state.audio.put(("ann", "9"), Private("ann", Audio {
    bytes: [1],
  })))
}

test "an account has at most 100,000 recordings" {
  done = Private("ann", Recording { ..sample(), progress: :answered(:rejected(:too_short)) })
  total = each(100_000, 100_001)
  allowed =
    is_allowed("ann", state => for i in 2..total { state.recordings.put(("ann", "new {i}"), done) })
  expect allowed == (total == 100_000)
}

test "an account has at most 1 GB waiting" {
  bytes = each(1_000_000_000, 1_000_000_001)
  larger = Private("ann", Recording { ..sample(), bytes })
  allowed = is_allowed("ann", state => {
    state.remove_recording(("ann", "0"))
    add_recording(edit state, "ann", 1)
    state.recordings.put(("ann", "1"), larger)
  })

  expect allowed == (bytes == 1_000_000_000)
}

test "a member can save or change only their own tunings" {
  expect is_allowed("ann", state => state.tunings.remove(("ann", "t0")))
  expect is_allowed("bo", state => add_tuning(edit state, "bo", 0))
  expect not is_allowed("bo", state => state.tunings.remove(("ann", "t0")))
  expect not is_allowed("bo", state => add_tuning(edit state, "ann", 1))

  anns = Private("ann", BuiltIn.violin.tuning())
  expect not is_allowed("bo", state => state.tunings.put(("bo", "t0"), anns))
}

test "an account has at most 100 tunings" {
  total = each(100, 101)
  expect is_allowed("ann", state => for i in 1..total { add_tuning(edit state, "ann", i) })
    == (total == 100)
}

test "a removed member's recordings and tunings are deleted, and nobody else's are" {
  var state = State {}, tx = saved_state.fake_tx("ann", Moment.epoch())
  for i in 0..50 { add_recording(edit state, "ann", i) }
  add_recording(edit state, "bo", 0)
  for owner in ["ann", "bo"] { add_tuning(edit state, owner, 0) }
  while state.remove_member(edit tx, "ann") {}
  expect state.recordings.all().keys() == [("bo", "0")]
  expect state.audio.all().keys() == [("bo", "0")]
  expect state.tunings.all().keys() == [("bo", "t0")]
}
