// Proves that asking for a recording by its id tells nothing about anyone else's. Nothing calls
// this code.
import error
import server/private_rows { Private }
import ./access { Viewer }
import ./state { Recording, State }

type Lookup = found(Recording) | refused(error.Error)

// Showing a recording and deleting one both begin with this.
fn look_up(state: State, viewer: Viewer, id: Str) -> Lookup {
  :found(access.recording(state, viewer, id) catch refusal { return :refused(refusal) })
}

// Adding, changing or removing another account's recording makes no difference to what's found,
// or to the refusal.
pub fn others_recording_changes_no_lookup(
  edit state: State,
  viewer: Viewer,
  asked_id: Str,
  key: (Text, Text),
  row: Private<Recording>?,
) -> ProofOnly<Bool> fails nothing {
  claim result

  if key.0 == viewer.customer() { return proof_only(true) }
  before = look_up(state, viewer, asked_id)
  if row is some(stored) { state.recordings.put(key, stored) } else { state.recordings.remove(key) }
  after = look_up(state, viewer, asked_id)
  proof_only(identical(before, after))
}
