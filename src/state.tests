// These tests break each rule in `State.rules` on purpose. The routes never do, so nothing else
// would notice if a rule were weakened or removed.

// Returns whether the rules let `user_id` make this edit, starting from a State in which Ann has
// recording 0.
fn is_allowed(user_id: Str, make_edit: fn(edit State)) -> Bool {
  var before = State {}
  add_recording(edit before, "ann", 0)
  var after = copy before, tx = saved_state.fake_tx(user_id, Moment.epoch())
  make_edit(edit after)
  saved_state.run_rules(before, after, edit tx)
  tx.broken_rule is none
}

fn sample() -> Recording {
  Recording {
    name: "a.raw",
    class: none,
    tuning: :violin,
    uploaded_at: Moment.epoch(),
    outcome: none,
  }
}

fn add_recording(edit state: State, owner: Str, number: Int) {
  state.recordings.put((owner, "{number}"), Private(owner, sample()))
}

test "a member can change only their own recordings" {
  expect is_allowed("ann", state => state.recordings.remove(("ann", "0")))
  expect not is_allowed("bo", state => state.recordings.remove(("ann", "0")))
  expect not is_allowed("bo", state => add_recording(edit state, "ann", 1))
}

test "a recording belongs to the member who uploaded it" {
  anns = Private("ann", sample())
  expect not is_allowed("bo", state => state.recordings.insert(("bo", "1"), anns))
}

test "a removed member's recordings are deleted, and nobody else's are" {
  var state = State {}, tx = saved_state.fake_tx("ann", Moment.epoch())
  for owner in ["ann", "bo"] { add_recording(edit state, owner, 0) }
  state.remove_member(edit tx, "ann")
  expect state.recordings.size() == 1 and state.recordings.has(("bo", "0"))
}
