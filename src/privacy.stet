// Proves that other people's drafts make no difference to a reply, or to a refusal. `show` stands
// for whatever a handler makes of what access.stet gives it. Nothing calls this code.
import error
import uuid { Uuid }
import server/http { Response, SignedIn, Staff }
import server/private_rows { Private }
import ./access
import ./catalog { Catalog }
import ./interview { Interview }
import ./state { State }

type Outcome = replied(Response) | refused(error.Error)

fn outcome_of(reply: fn() -> Response fails error.Error) -> Outcome {
  :replied(reply() catch refusal { return :refused(refusal) })
}

fn set_draft(edit state: State, id: Uuid, draft: Private<Interview>?) {
  if draft is some(row) { state.interviews.put(id, row) } else { state.interviews.remove(id) }
}

// Starting, changing, submitting or deleting someone else's interview changes nothing that a
// citizen is sent about an interview, such as its advice.
pub fn advice_ignores_others(
  edit state: State,
  caller: SignedIn<Text>,
  asked_id: Uuid,
  show: pure fn(Catalog, Interview) -> Response,
  other_id: Uuid,
  other: Private<Interview>?,
) -> ProofOnly<Bool> fails nothing {
  claim result

  was_hers = state.interviews.get(other_id) is some(row) and row.owner == caller.id
  is_hers = other is some(row) and row.owner == caller.id
  if was_hers or is_hers { return proof_only(true) }

  before = outcome_of(() => access.to_citizen(state, caller, asked_id, show))
  set_draft(edit state, other_id, other)
  after = outcome_of(() => access.to_citizen(state, caller, asked_id, show))
  proof_only(identical(before, after))
}

// What a clerk is sent about one submission, such as its comparison, depends on no other interview.
// Nor can a clerk tell that an interview exists until it's submitted.
pub fn review_ignores_others(
  edit state: State,
  clerk: Staff<Text>,
  asked_id: Uuid,
  show: pure fn(Catalog, Interview) -> Response,
  other_id: Uuid,
  other: Private<Interview>?,
) -> ProofOnly<Bool> fails nothing {
  claim result

  spec was_submitted = state.saved(other_id)?.outcome is some(:submit(_))
  before = outcome_of(() => access.to_clerk(state, clerk, asked_id, show))
  set_draft(edit state, other_id, other)
  spec is_submitted = state.saved(other_id)?.outcome is some(:submit(_))
  after = outcome_of(() => access.to_clerk(state, clerk, asked_id, show))
  proof_only(identical(before, after) or (other_id == asked_id and (was_submitted or is_submitted)))
}

// No interview at all makes a difference to a public read, such as the search.
pub fn search_ignores_drafts(
  edit state: State,
  show: pure fn(Catalog) -> Response fails error.Error,
  id: Uuid,
  draft: Private<Interview>?,
) -> ProofOnly<Bool> fails nothing {
  claim result

  before = outcome_of(() => access.to_anyone(state, show))
  set_draft(edit state, id, draft)
  after = outcome_of(() => access.to_anyone(state, show))
  proof_only(identical(before, after))
}
