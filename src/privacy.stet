// Proves that asking for a recording by its id, or a tuning by its name, tells nothing about anyone
// else's. Nothing calls this code.
import error
import server/private_rows { Private }
import ./access { Viewer }
import ./state { Recording, State }
import ./tunings { Tuning }
import ./uploads

type Lookup<T> = found(T) | refused(error.Error)

// Showing a recording and deleting one both begin with this.
fn look_up(state: State, viewer: Viewer, id: Str) -> Lookup<Recording> {
  :found(access.recording(state, viewer, id) catch refusal { return :refused(refusal) })
}

// Adding, changing or removing another account's recording makes no difference to what's found,
// or to the refusal.
pub fn others_recording_changes_no_lookup(
  edit state: State,
  viewer: Viewer,
  asked_id: Str,
  key: (Text, Text),
  row: Private<Recording>?,
) -> ProofOnly<Bool> fails nothing {
  claim result

  if key.0 == viewer.customer() { return proof_only(true) }
  before = look_up(state, viewer, asked_id)
  if row is some(stored) { state.recordings.put(key, stored) } else { state.recordings.remove(key) }
  after = look_up(state, viewer, asked_id)
  proof_only(identical(before, after))
}

// An upload begins with this, and deleting a tuning with `access.saved_tuning`.
fn look_up_tuning(state: State, viewer: Viewer, name: Str) -> Lookup<Tuning> {
  :found(uploads.tuning_named(state, viewer, name) catch refusal { return :refused(refusal) })
}

pub fn others_tuning_changes_no_lookup(
  edit state: State,
  viewer: Viewer,
  name: Str,
  key: (Text, Text),
  row: Private<Tuning>?,
) -> ProofOnly<Bool> fails nothing {
  claim result

  if key.0 == viewer.customer() { return proof_only(true) }
  before = (look_up_tuning(state, viewer, name), access.saved_tuning(state, viewer, name))
  if row is some(stored) { state.tunings.put(key, stored) } else { state.tunings.remove(key) }
  after = (look_up_tuning(state, viewer, name), access.saved_tuning(state, viewer, name))
  proof_only(identical(before, after))
}
