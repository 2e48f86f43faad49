// Who may do what: a member may do anything with their own recordings and tunings, and nothing with
// anyone else's. Handlers look inside rows only through these functions.
import error
import server/http
import server/private_rows { Private, Reader }
import server/saved_state { Operator, Tx }
import ./raw { SkipMs }
import ./state { Audio, ClassName, Progress, Recording, State }
import ./targets { Targets }
import ./tunings { Tuning }

// Who is asking. The field is private, so that handlers can't read a row themselves.
pub check Viewer { reader: Reader }

pub fn viewer_for(caller: http.SignedIn<Text>) -> Viewer {
  claim result.reader.owner == caller.id

  Viewer { reader: private_rows.read_as(caller.id) }
}

// Who a change is for, which a handler can't set. Use this inside a change, so that a proof of the
// rules knows it too.
pub fn writer_for(tx: Tx) -> Viewer {
  claim result.reader.owner == tx.user_id

  Viewer { reader: private_rows.read_as(tx.user_id) }
}

// The account whose rows the viewer works with.
pub fn Viewer.customer(self) -> Str { @reader.owner }

// The key of one of those rows.
pub fn Viewer.key(self, id: Str) -> (Text, Text) { (@customer(), id) }

// The index key of those that are in a class, or with none, of them all.
pub fn Viewer.class_key(self, class: ClassName?) -> (Text, Text) { (@customer(), class else "") }

// Returns none if the viewer may not see this recording. Lists call this for each row.
pub fn read_recording(viewer: Viewer, stored: Private<Recording>) -> Recording? {
  claim (result is not none) == (stored.owner == viewer.reader.owner)

  stored.read(viewer.reader)
}

pub spec fn holds_file(viewer: Viewer, stored: Private<Audio>, file: [u8]) -> Bool {
  stored.read(viewer.reader) is some(audio) and audio.bytes == file
}

// Someone else's recording gets 404, as if it didn't exist.
pub fn recording(state: State, viewer: Viewer, id: Str) -> Recording {
  claim succeeds == (state.recordings.row((viewer.reader.owner, id))?.owner == viewer.reader.owner)

  stored = error.found(state.recordings.get(viewer.key(id)))
  error.found(read_recording(viewer, stored))
}

pub fn read_tuning(viewer: Viewer, stored: Private<Tuning>) -> Tuning? {
  claim (result is not none) == (stored.owner == viewer.reader.owner)

  stored.read(viewer.reader)
}

// Returns the one that the viewer has saved under this name.
pub fn saved_tuning(state: State, viewer: Viewer, name: Str) -> Tuning? {
  claim result == state.tunings.row((viewer.reader.owner, name))?.read(viewer.reader)

  read_tuning(viewer, try state.tunings.get(viewer.key(name)))
}

// Returns what the analysis needs, or none if the recording is no longer waiting. This reads any
// owner's, so it asks for the Operator, which no route has.
pub fn to_analyze(
  state: State,
  _operator: Operator,
  key: (Text, Text),
) -> (Targets, SkipMs, Audio)? {
  claim if result is some((targets, skip_ms, sound)) {
    state.recordings.row(key)?.read(private_rows.read_as(key.0))?.progress
        == Progress.waiting(targets)
      and state.recordings.row(key)?.read(private_rows.read_as(key.0))?.skip_ms == skip_ms
      and state.audio.row(key)?.read(private_rows.read_as(key.0)) == sound
  }

  reader = private_rows.read_as(key.0)
  audio = try state.audio.get(key)
  stored = try state.recordings.get(key)
  found = try stored.read(reader)
  :waiting(targets) = found.progress else return none
  (targets, found.skip_ms, try audio.read(reader))
}
