// Who may do what. A handler says which role it needs by taking one of these callers.
import server/http
import server/private_rows { Private, Reader }
import server/saved_state { Tx }
import server/verbs

// Each role includes the ones before it. Whoever signs up is a partner. Ranks are saved with the
// accounts, so don't renumber them.
pub table Role | rank: Int {
  partner      | 0
  engineer     | 1
  maintainer   | 2
  admin        | 3
}

pub type Engineer = verbs.HasRole<Text, 1>
pub type Maintainer = verbs.HasRole<Text, 2>
pub type Admin = http.Staff<Text>  // main.stet sets `staff_role` to the admin's rank.

// A member who may read their own private rows.
pub check Viewer { reader: Reader }

pub fn viewer_for(caller: http.SignedIn<Text>) -> Viewer {
  claim result.reader.owner == caller.id

  Viewer { reader: private_rows.read_as(caller.id) }
}

// The member whom a change is for, which a handler can't set.
pub fn writer_for(tx: Tx) -> Viewer {
  claim result.reader.owner == tx.user_id

  Viewer { reader: private_rows.read_as(tx.user_id) }
}

pub fn Viewer.id(self) -> Str { @reader.owner }

// Returns none if the row is someone else's.
pub fn Viewer.read(self, row: Private<Set<Text>>) -> Set<Text>? {
  claim if result is not none { row.owner == @reader.owner }

  row.read(@reader)
}
