// Who may do what. Handlers look inside an interview only through these functions.
import error
import uuid { Uuid }
import server/http
import server/private_rows { Private, Reader }
import server/saved_state { Tx }
import server/verbs
import ./interview { Interview }
import ./state { State }

pub const citizen_role = 0
pub const clerk_role = 1
pub const head_clerk_role = 2

pub type HeadClerk = verbs.HasRole<Text, head_clerk_role>

// The citizen who is asking.
pub check Viewer { reader: Reader }

pub fn Viewer.id(self) -> Str { @reader.owner }

pub fn viewer_for(caller: http.SignedIn<Text>) -> Viewer {
  claim result.reader.owner == caller.id

  Viewer { reader: private_rows.read_as(caller.id) }
}

// Who a change is for, which a handler can't set.
pub fn writer_for(tx: Tx) -> Viewer {
  claim result.reader.owner == tx.user_id

  Viewer { reader: private_rows.read_as(tx.user_id) }
}

pub fn read_interview(viewer: Viewer, stored: Private<Interview>) -> Interview? {
  claim (result is not none) == (stored.owner == viewer.reader.owner)

  stored.read(viewer.reader)
}

// Someone else's interview gets 404, as if it didn't exist.
pub fn interview(state: State, viewer: Viewer, id: Uuid) -> Interview {
  stored = error.found(state.interviews.get(id))
  error.found(read_interview(viewer, stored))
}

// A clerk may read anyone's interview once it's submitted, and no other.
pub fn read_submission(_clerk: http.Staff<Text>, stored: Private<Interview>) -> Interview? {
  claim if result is some(interview) { interview.outcome is some(:submit(_)) }

  interview = try stored.read(private_rows.read_as(stored.owner))
  if interview.is_submitted() { interview } else { none }
}
