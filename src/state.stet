// The stored data, and the rules that it follows. Each change is synced to disk before its response
// is sent.
import server/private_rows { Private }
import server/saved_state { Tx }
import server/store
import ./analysis { Outcome }
import ./tunings { Tuning }

pub type ClassName = Text where 1 <= it.size <= 100
pub type FileName = Text where it.size <= 255

// One string's recording. A shop's has no class, and one that's waiting has no outcome.
pub data Recording {
  name: FileName,
  class: ClassName?,
  tuning: Tuning,
  uploaded_at: Moment,
  outcome: Outcome?,
}

pub data RecordingIndexes {
  class: store.Index<(Text, Text)>,  // by owner and class
}

pub RecordingIndexes is store.Indexes<(Text, Text), Private<Recording>> {
  fn add_keys(edit self, key: (Text, Text), stored: Private<Recording>) {
    if stored.read_for_index(@class).class is some(class) { @class.add((key.0, class)) }
  }
}

// A recording's key is its owner and its id. An owner is one account, such as a school or a shop.
pub type State {
  pub recordings: store.Table<(Text, Text), Private<Recording>, store.InMemory, RecordingIndexes> =
    store.Table(),
}

pub State is store.Tables

pub const database = saved_state.Database<State>.new()

// Deletes a removed member's recordings. The library calls it as that member.
pub fn State.remove_member(edit self, edit tx: Tx, _member_id: Str) {
  State { recordings: _ } = self  // A new table won't compile until it's listed here.
  _ = @recordings.remove_range(:under(tx.user_id))
}

pub State is saved_state.Stored {
  keeps_members = true

  // This runs after every change. If a rule is broken, nothing is saved.
  fn rules(before: State, after: State, edit tx: Tx) {
    State { recordings } = after  // A new table won't compile until it's listed here.

    only_own = recordings.all_changes(before.recordings, ((owner, _), _, _) => owner == tx.user_id)
    tx.guard_rule("a member can change only their own recordings", only_own)

    // A row's owner decides who can read it.
    true_owner =
      recordings.all_new_values(before.recordings, row => row.owner, id => id == tx.user_id)
    tx.guard_rule("a recording belongs to the member who uploaded it", true_owner)
  }
}
