// Who may do what: a member may do anything with their own recordings, and nothing with anyone
// else's. Handlers look inside rows only through these functions.
import server/private_rows { Reader }
import server/saved_state { Tx }

// Who is asking. The field is private, so that handlers can't read a row themselves.
pub check Viewer { reader: Reader }

// Who a change is for, which a handler can't set. Use this inside a change, so that a proof of the
// rules knows it too.
pub fn writer_for(tx: Tx) -> Viewer {
  claim result.reader.owner == tx.user_id

  Viewer { reader: private_rows.read_as(tx.user_id) }
}

// The account whose rows the viewer works with.
pub fn Viewer.customer(self) -> Str { @reader.owner }

// The key of one of those rows.
pub fn Viewer.key(self, id: Str) -> (Text, Text) { (@customer(), id) }
