// The routes by which clerks read submitted drafts and decide on them. They aren't told whose a
// draft is.
import error
import json { Json }
import uuid { Uuid }
import server/http { Request, Response, Staff }
import server/private_rows { Private }
import server/verbs { Verbs }
import ./access
import ./catalog { Catalog }
import ./comparison
import ./duplicates
import ./interview { Decision, Declined, Interview, Reason }
import ./paging { Page }
import ./refusals { check_open, refusal_error }
import ./state { database, has_failed_write, is_from_its_write }
import ./views {
  ComparisonView, InterviewView, comparison_view, interview_page, interview_view, shows_saved,
}

pub fn add_routes(edit router: http.Router<Text>) {
  router.read("GET /submissions", list)
  router.read("GET /submissions/:id", show)
  router.write("POST /submissions/:id/decision", decide)
}

// Lists those that are waiting, the oldest first.
fn list(clerk: Staff<Text>, request: Request, wanted: paging.Wanted) -> Page<InterviewView> {
  database.read(request, state => {
    // Clerks are shown only what has been submitted.
    claim every item in result.items {
      state.saved(item.id) is some(interview)
        and interview.outcome is some(:submit(_))
        and identical(item, interview_view(state.catalog, item.id, interview))
    }

    waiting = state.interviews.all_by(it => it.waiting_since)
    interview_page(state.catalog, waiting.page(wanted.from, wanted.limit, (id, stored) => {
      (id, try access.read_submission(clerk, stored))
    }))
  })
}

data Review is Json { draft: InterviewView, comparison: List<ComparisonView> }

// The comparison is made now, so it has the petitions that were published while this one waited.
fn show(clerk: Staff<Text>, request: Request, id: Uuid) -> Review {
  access.with_submission(clerk, request, id, (catalog, interview) => Review {
    draft: interview_view(catalog, id, interview),
    comparison: comparison.compare(catalog, interview).map(comparison_view),
  })
}

data Declining { reason: Reason, join_instead: Int? }
type Ruling = publish | decline(Declining)
Ruling is Json { tag = :member("type") }

fn decide(clerk: Staff<Text>, request: Request, id: Uuid, ruling: Ruling) -> Response {
  claim if succeeds { is_from_its_write(result) } else { has_failed_write() }

  database.write(request, clerk, (state, tx) => {
    // Only a waiting draft is decided on, and one can always be published.
    claim if succeeds { (old state).is_waiting(id) and not state.is_waiting(id) }
    claim if ruling is :publish and (old state).is_waiting(id) { succeeds }

    claim if succeeds { shows_saved(result, state, id) }

    // Publishing adds just one petition, which is open and has her words.
    claim if succeeds and ruling is :publish {
      number = (old state).catalog.petitions.size() + 1
      state.saved(id)?.decision == :published(number)
        and state.catalog.petitions.differs_only_at((old state).catalog.petitions, number)
        and state.catalog.petitions.row(number) is some(petition)
        and petition.is_open
        and petition.proposal == (old state).saved(id)?.proposal
    }

    // Declining publishes nothing, and saves the petition that the clerk named.
    claim if succeeds and ruling is :decline(declining) {
      identical(state.catalog, (old state).catalog)
        and state.saved(id)?.decision is some(:declined(declined))
        and declined.join_instead == declining.join_instead
    }

    // That one has to be open, and neither opposite nor led to by an opposite one's marks. Any such
    // petition will do.
    claim if ruling is :decline(declining)
        and (old state).is_waiting(id)
        and (old state).saved(id) is some(draft) {
      succeeds
        == if declining.join_instead is some(number) {
          (old state).catalog.petitions.row(number)?.is_open == true
            and not duplicates.marks_lead_from_opposite((old state).catalog, draft, number)
        }
    }

    stored = error.found(state.interviews.get(id))
    var interview = error.found(access.read_submission(clerk, stored))
    decision: Decision = match ruling {
      :publish => :published(state.catalog.publish(interview.proposal, tx.now))
      :decline(Declining { reason, join_instead }) => {
        if join_instead is some(number) { check_join_instead(state.catalog, interview, number) }
        :declined(Declined { reason, join_instead })
      }
    }

    // A refusal undoes the publication too, since they're one change.
    interview.decide(decision) catch refusal { fail refusal_error(refusal) }
    state.interviews.put(id, Private(stored.owner, interview))
    http.json_of(200, interview_view(state.catalog, id, interview))
  })
}

// "Opposed" comes last, since it invites the clerk to name another petition, and that's no use once
// the draft has been decided on.
fn check_join_instead(catalog: Catalog, interview: Interview, number: Int) {
  check_open(catalog, number)
  if interview.waiting_since() is none { fail refusal_error(:not_waiting) }
  if duplicates.is_or_replaces_opposite(catalog, interview, number) {
    fail refusal_error(:already_opposed)
  }
}
