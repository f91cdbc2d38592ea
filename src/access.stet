// Who may do what. A handler says which role it needs by taking one of these callers.
import server/http
import server/verbs

// Each role includes the ones before it. Whoever signs up is a partner. Ranks are saved with the
// accounts, so don't renumber them.
pub table Role | rank: Int {
  partner      | 0
  engineer     | 1
  maintainer   | 2
  admin        | 3
}

pub type Engineer = verbs.HasRole<Text, 1>
pub type Maintainer = verbs.HasRole<Text, 2>
pub type Admin = http.Staff<Text>  // main.stet sets `staff_role` to the admin's rank.
