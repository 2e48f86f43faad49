// The stored data, and the rules that it follows. Each change is synced to disk before its response
// is sent.
import server/private_rows { Private }
import server/saved_state { Tx }
import server/store
import ./access { Viewer }
import ./notes { A4 }
import ./old_rows { RecordingV1 }
import ./outcomes { Outcome }
import ./raw { SkipMs }
import ./targets { Targets }
import ./tunings { Name, Tuning }

// Each account's quotas.
const max_recordings = 100_000
const max_waiting_bytes = 1_000_000_000
const max_tunings = 100

pub type ClassName = Text where 1 <= it.size <= 100
pub type FileName = Text where it.size <= 255

// One string's recording. A shop's has no class. `tuning` is only the name that it was sent under.
pub data Recording {
  name: FileName,
  class: ClassName?,
  tuning: Text,
  a4: A4 = 440,
  skip_ms: SkipMs = 0,
  bytes: Size,
  uploaded_at: Moment,
  progress: Progress,
}

// A waiting recording has its own copy of its targets, so it doesn't depend on its tuning.
pub type Progress = waiting(Targets) | answered(Outcome)

pub Recording is store.Row {
  version = 2
  fn upgrade(take old: RecordingV1) -> Recording { old.upgraded() }
}

// The file as it was uploaded. It's kept only while its recording is waiting.
pub data Audio { bytes: List<u8> }

pub data RecordingIndexes {
  class: store.Index<(Text, Text)>,  // by owner and class, where "" has all of the owner's
  waiting: store.Index<Text>,        // by id
  waiting_bytes: store.Index<Text>,  // by owner
}

pub RecordingIndexes is store.Indexes<(Text, Text), Private<Recording>> {
  fn add_keys(edit self, key: (Text, Text), stored: Private<Recording>) {
    @class.add((key.0, ""))
    if stored.read_for_index(@class).class is some(class) { @class.add((key.0, class)) }
    if stored.read_for_index(@waiting).progress is :waiting(_) {
      @waiting.add(key.1)
      @waiting_bytes.add_amount(key.0, stored.read_for_index(@waiting_bytes).bytes)
    }
  }
}

// A recording's key is its owner and its id, and a tuning's is its owner and its name. An owner is
// one account, such as a school or a shop.
pub type State {
  pub recordings: store.Table<(Text, Text), Private<Recording>, store.InMemory, RecordingIndexes> =
    store.Table(),
  pub audio: store.Table<(Text, Text), Private<Audio>, store.OnDisk> = store.Table(),
  pub tunings: store.Table<(Text, Text), Private<Tuning>> = store.Table(),
}

pub State is store.Tables

pub const database = saved_state.Database<State>.new()

// Returns the keys of every owner's waiting recordings whose ids come after `id`, oldest first.
pub fn State.waiting_after(self, id: Str, limit: Int) -> List<(Text, Text)> {
  @recordings.all_by(it => it.waiting).after(id).limit(limit).keys()
}

// Adds a recording under a new id, with its file if it's waiting.
pub fn State.save_upload(
  edit self,
  viewer: Viewer,
  id: Str,
  take recording: Recording,
  file: [u8],
) {
  claim @keeps_audio_since(old self, viewer)
  claim @seen_by(viewer, id) == old recording
  claim if (old recording).progress is :waiting(_) {
    @audio.row(viewer.key(id)) is some(stored) and access.holds_file(viewer, stored, file)
  }

  if recording.progress is :waiting(_) {
    @audio.insert(viewer.key(id), Private(viewer.customer(), Audio { bytes: file }))
  } else if @audio.has(viewer.key(id)) {
    panic("a new id has no audio")
  }

  @recordings.insert(viewer.key(id), Private(viewer.customer(), recording))
}

// Does nothing if the recording has gone, or already has its outcome.
pub fn State.record_outcome(edit self, viewer: Viewer, id: Str, outcome: Outcome) {
  claim if (old self).seen_by(viewer, id) is some(waiting) and waiting.progress is :waiting(_) {
    @seen_by(viewer, id) == Recording { ..waiting, progress: :answered(outcome) }
  }

  stored = @recordings.get(viewer.key(id)) else return
  recording = access.read_recording(viewer, stored) else panic("a row is under its owner's key")
  if recording.progress is :answered(_) { return }
  answered = Recording { ..recording, progress: :answered(outcome) }
  @recordings.put(viewer.key(id), Private(viewer.customer(), answered))
  @audio.remove(viewer.key(id))
}

pub fn State.remove_recording(edit self, key: (Text, Text)) {
  @recordings.remove(key)
  @audio.remove(key)
}

pub fn State.save_tuning(edit self, viewer: Viewer, name: Name, tuning: Tuning) {
  claim @tunings.row(viewer.key(name)) is some(stored)
    and access.read_tuning(viewer, stored) == tuning

  @tunings.put(viewer.key(name), Private(viewer.customer(), tuning))
}

// Deletes a removed member's tunings and a batch of their recordings, and returns whether there may
// be more. The library calls it as that member. The batch is small because each may have megabytes
// of audio.
pub fn State.remove_member(edit self, edit tx: Tx, _member_id: Str) -> Bool {
  State { recordings: _, audio: _, tunings: _ } = self  // A new table has to be listed here.
  for key in @tunings.all().under(tx.user_id).keys() { @tunings.remove(key) }
  batch = @recordings.all().under(tx.user_id).limit(20).keys()
  for key in batch { @remove_recording(key) }
  not batch.is_empty()
}

pub State is saved_state.Stored {
  keeps_members = true

  // This runs after every change. If a rule is broken, nothing is saved.
  fn rules(before: State, after: State, edit tx: Tx) {
    State { recordings, audio, tunings } = after  // A new table has to be listed here.

    only_own = recordings.all_changes(before.recordings, ((owner, _), _, _) => owner == tx.user_id)
      and audio.all_changes(before.audio, ((owner, _), _, _) => owner == tx.user_id)
    kept_only_own = tx.keeps_rule("a member can change only their own recordings", only_own)
    proved require kept_only_own

    // A row's owner decides who can read it.
    true_owner = recordings.all_new_values(
      before.recordings,
      row => row.owner,
      id => id == tx.user_id,
    ) and audio.all_new_values(before.audio, row => row.owner, id => id == tx.user_id)
    kept_true_owner = tx.keeps_rule("a recording belongs to the member who uploaded it", true_owner)
    proved require kept_true_owner

    own_tunings = tunings.all_changes(before.tunings, ((owner, _), _, _) => owner == tx.user_id)
      and tunings.all_new_values(before.tunings, row => row.owner, id => id == tx.user_id)
    kept_own_tunings =
      tx.keeps_rule("a member can save or change only their own tunings", own_tunings)
    proved require kept_own_tunings

    viewer = access.writer_for(tx)
    is_final = recordings.all_changes(before.recordings, (_, old_row, new_row) => {
      old_row is none or new_row is none or is_waiting(viewer, old_row) or new_row == old_row
    })

    kept_is_final = tx.keeps_rule("a recording's outcome never changes", is_final)
    proved require kept_is_final

    // This covers its `skip_ms` too, and all else that it was uploaded with.
    only_answered = recordings.all_changes(before.recordings, (_, old_row, new_row) => {
      old_row is none
        or new_row is none
        or new_row == old_row
        or is_answer(viewer, old_row, new_row)
    })

    kept_only_answered =
      tx.keeps_rule("a recording keeps its targets until it gets its outcome", only_answered)
    proved require kept_only_answered

    has_audio = recordings.all_changes(
      before.recordings,
      (key, _, row) => is_waiting(viewer, row) == audio.has(key),
    )
      and audio.all_changes(
        before.audio,
        (key, _, row) => is_waiting(viewer, recordings.get(key)) == (row is not none),
      )
    kept_has_audio =
      tx.keeps_rule("audio is kept for just as long as its recording is waiting", has_audio)
    proved require kept_has_audio

    // A request may go over a quota. These have messages, so it gets 409 and that text.
    tx.guard_rule(
      "an account has at most 100,000 recordings",
      recordings.count_under(tx.user_id) <= max_recordings,
      message: "You have too many recordings. Delete some first.",
    )

    tx.guard_rule(
      "an account has at most 1 GB waiting",
      recordings.sum_by(it => it.waiting_bytes, tx.user_id) <= max_waiting_bytes,
      message: "You have too much waiting to be analyzed. Try again when some is done.",
    )

    tx.guard_rule(
      "an account has at most 100 tunings",
      tunings.count_under(tx.user_id) <= max_tunings,
      message: "You have 100 tunings, which is the most. Delete or replace one.",
    )
  }
}

fn is_waiting(viewer: Viewer, row: Private<Recording>?) -> Bool {
  row is some(stored)
    and access.read_recording(viewer, stored) is some(recording)
    and recording.progress is :waiting(_)
}

// Says whether the second row is the first with an outcome, and no other change.
fn is_answer(viewer: Viewer, old_row: Private<Recording>?, new_row: Private<Recording>?) -> Bool {
  before = access.read_recording(viewer, old_row else return false) else return false
  after = access.read_recording(viewer, new_row else return false) else return false
  after.progress is :answered(_) and after == Recording { ..before, progress: after.progress }
}

spec fn State.seen_by(self, viewer: Viewer, id: Str) -> Recording? {
  access.read_recording(viewer, try @recordings.row(viewer.key(id)))
}

// Each recording is as it was, or else it has audio just if it's waiting.
pub spec fn State.keeps_audio_since(self, before: State, viewer: Viewer) -> Bool {
  every key: (Text, Text) {
    (identical(@recordings.row(key), before.recordings.row(key))
        and identical(@audio.row(key), before.audio.row(key)))
      or is_waiting(viewer, @recordings.row(key)) == (@audio.row(key) is not none)
  }
}
