// Proves that other people's drafts make no difference to what anyone is matched with. Nothing
// calls this code.
import error
import uuid { Uuid }
import server/private_rows { Private }
import ./access { Viewer }
import ./advice_routes { Advice }
import ./interview { Interview }
import ./petition_routes { Search }
import ./state { State }

type Outcome = advised(Advice) | refused(error.Error)

fn outcome_of(state: State, viewer: Viewer, id: Uuid) -> Outcome {
  :advised(advice_routes.advice_on(state, viewer, id) catch refusal { return :refused(refusal) })
}

fn set_draft(edit state: State, id: Uuid, draft: Private<Interview>?) {
  if draft is some(row) { state.interviews.put(id, row) } else { state.interviews.remove(id) }
}

// Starting, changing, submitting or deleting someone else's interview changes nothing in the advice
// that a citizen is sent: not its matches, their order, their scores or its question.
pub fn advice_ignores_others(
  edit state: State,
  viewer: Viewer,
  asked_id: Uuid,
  other_id: Uuid,
  other: Private<Interview>?,
) -> ProofOnly<Bool> fails nothing {
  claim result

  was_hers = state.interviews.get(other_id) is some(row) and row.owner == viewer.id()
  is_hers = other is some(row) and row.owner == viewer.id()
  if was_hers or is_hers { return proof_only(true) }

  before = outcome_of(state, viewer, asked_id)
  set_draft(edit state, other_id, other)
  after = outcome_of(state, viewer, asked_id)
  proof_only(identical(before, after))
}

// No interview at all makes a difference to the public search.
pub fn search_ignores_drafts(
  edit state: State,
  wanted: Search,
  id: Uuid,
  draft: Private<Interview>?,
) -> ProofOnly<Bool> fails nothing {
  claim result

  before = petition_routes.matches_for(state, wanted)
  set_draft(edit state, id, draft)
  after = petition_routes.matches_for(state, wanted)
  proof_only(identical(before, after))
}
