// Who may do what. Handlers look inside an interview only through these functions.
import error
import uuid { Uuid }
import server/http { Request }
import server/private_rows { Private, Reader }
import server/saved_state { Tx }
import server/verbs
import ./catalog { Catalog }
import ./interview { Interview }
import ./state { database, State }

pub const citizen_role = 0
pub const clerk_role = 1
pub const head_clerk_role = 2

pub type HeadClerk = verbs.HasRole<Text, head_clerk_role>

// The citizen who is asking.
pub check Viewer { reader: Reader }

pub fn Viewer.id(self) -> Str { @reader.owner }

pub fn viewer_for(caller: http.SignedIn<Text>) -> Viewer {
  claim result.reader.owner == caller.id

  Viewer { reader: private_rows.read_as(caller.id) }
}

// Who a change is for, which a handler can't set.
pub fn writer_for(tx: Tx) -> Viewer {
  claim result.reader.owner == tx.user_id

  Viewer { reader: private_rows.read_as(tx.user_id) }
}

pub fn read_interview(viewer: Viewer, stored: Private<Interview>) -> Interview? {
  claim (result is not none) == (stored.owner == viewer.reader.owner)

  stored.read(viewer.reader)
}

// Someone else's interview gets 404, as if it didn't exist.
pub fn interview(state: State, viewer: Viewer, id: Uuid) -> Interview {
  stored = error.found(state.interviews.get(id))
  error.found(read_interview(viewer, stored))
}

// A clerk may read anyone's interview once it's submitted, and no other.
pub fn read_submission(_clerk: http.Staff<Text>, stored: Private<Interview>) -> Interview? {
  claim if result is some(interview) { interview.outcome is some(:submit(_)) }

  interview = try stored.read(private_rows.read_as(stored.owner))
  if interview.is_submitted() { interview } else { none }
}

// Like `interview`, a draft that hasn't been submitted gets 404.
pub fn submission(state: State, clerk: http.Staff<Text>, id: Uuid) -> Interview {
  error.found(read_submission(clerk, error.found(state.interviews.get(id))))
}

// A read makes its reply in `show`, which is given the catalog and at most one interview. So no
// part of a reply can come from any other draft.

pub fn with_catalog<T: Copy + Owned>(
  request: Request,
  show: pure fn(Catalog) -> T fails error.Error,
) -> T {
  database.read(request, state => to_anyone(state, show))
}

pub fn with_interview<T: Copy + Owned>(
  caller: http.SignedIn<Text>,
  request: Request,
  id: Uuid,
  show: pure fn(Catalog, Interview) -> T,
) -> T {
  database.read(request, state => to_citizen(state, caller, id, show))
}

pub fn with_submission<T: Copy + Owned>(
  clerk: http.Staff<Text>,
  request: Request,
  id: Uuid,
  show: pure fn(Catalog, Interview) -> T,
) -> T {
  database.read(request, state => to_clerk(state, clerk, id, show))
}

pub fn to_anyone<T>(state: State, show: pure fn(Catalog) -> T fails error.Error) -> T {
  show(state.catalog)
}

pub fn to_citizen<T: Owned>(
  state: State,
  caller: http.SignedIn<Text>,
  id: Uuid,
  show: pure fn(Catalog, Interview) -> T,
) -> T {
  show(state.catalog, interview(state, viewer_for(caller), id))
}

pub fn to_clerk<T: Owned>(
  state: State,
  clerk: http.Staff<Text>,
  id: Uuid,
  show: pure fn(Catalog, Interview) -> T,
) -> T {
  show(state.catalog, submission(state, clerk, id))
}
