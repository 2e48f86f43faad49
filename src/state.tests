// These tests break each rule in `State.rules` on purpose. The routes never do, so nothing else
// would notice if a rule were weakened or removed.

// Returns whether the rules let `user_id` make this edit, starting from a State in which Ann's
// recording 0 is waiting, and her recording 9 was ambiguous.
fn is_allowed(user_id: Str, make_edit: fn(edit State)) -> Bool {
  var before = State {}
  add_recording(edit before, "ann", 0)
  add_recording(edit before, "ann", 9)
  reject(edit before, 9, :ambiguous)
  var after = copy before, tx = saved_state.fake_tx(user_id, Moment.epoch())
  make_edit(edit after)
  saved_state.run_rules(before, after, edit tx)
  tx.broken_rule is none
}

fn sample() -> Recording {
  Recording {
    name: "a.raw",
    class: none,
    tuning: :violin,
    uploaded_at: Moment.epoch(),
    outcome: none,
  }
}

fn add_recording(edit state: State, owner: Str, number: Int) {
  state.recordings.put((owner, "{number}"), Private(owner, sample()))
  state.audio.put((owner, "{number}"), Private(owner, Audio { bytes: [1] }))
}

fn remove_recording(edit state: State, owner: Str, number: Int) {
  state.recordings.remove((owner, "{number}"))
  state.audio.remove((owner, "{number}"))
}

fn reject(edit state: State, number: Int, reason: analysis.Rejection) {
  viewer = access.writer_for(saved_state.fake_tx("ann", Moment.epoch()))
  state.record_outcome(viewer, "{number}", :rejected(reason))
}

test "a member can change only their own recordings" {
  expect is_allowed("ann", state => remove_recording(edit state, "ann", 0))
  expect not is_allowed("bo", state => remove_recording(edit state, "ann", 0))
  expect not is_allowed("bo", state => add_recording(edit state, "ann", 1))
}

test "a recording belongs to the member who uploaded it" {
  anns = Private("ann", Recording { ..sample(), outcome: Outcome.rejected(:too_short) })
  expect not is_allowed("bo", state => state.recordings.insert(("bo", "1"), anns))
  expect not is_allowed("ann", state => state.audio.put(("ann", "0"), Private("bo", Audio {
    bytes: [1],
  })))
}

test "a recording's outcome never changes" {
  expect is_allowed("ann", state => reject(edit state, 0, :no_pitch))
  expect is_allowed("ann", state => reject(edit state, 9, :no_pitch))  // It does nothing.
  other = Private("ann", Recording { ..sample(), outcome: Outcome.rejected(:no_pitch) })
  expect not is_allowed("ann", state => state.recordings.put(("ann", "9"), other))
  expect not is_allowed("ann", state => add_recording(edit state, "ann", 9))
}

test "audio is kept for just as long as its recording is waiting" {
  expect not is_allowed("ann", state => state.audio.remove(("ann", "0")))
  expect not is_allowed("ann", state => state.recordings.remove(("ann", "0")))
  expect not is_allowed("ann", state => state.audio.put(("ann", "9"), Private("ann", Audio {
    bytes: [1],
  })))
}

test "a removed member's recordings are deleted, and nobody else's are" {
  var state = State {}, tx = saved_state.fake_tx("ann", Moment.epoch())
  for owner in ["ann", "bo"] { add_recording(edit state, owner, 0) }
  state.remove_member(edit tx, "ann")
  expect state.recordings.size() == 1 and state.recordings.has(("bo", "0"))
  expect state.audio.all().keys() == [("bo", "0")]
}
