// The routes by which clerks read submitted drafts and decide on them. They aren't told whose a
// draft is.
import error
import json { Json }
import uuid { Uuid }
import server/http { Request, Response, Staff }
import server/private_rows { Private }
import server/verbs { Verbs }
import ./access
import ./advice_routes { ComparisonView }
import ./comparison
import ./interview { Decision, Declined, Reason }
import ./interview_routes { InterviewView }
import ./paging { Page }
import ./state { database }

pub fn add_routes(edit router: http.Router<Text>) {
  router.read("GET /submissions", list)
  router.read("GET /submissions/:id", show)
  router.write("POST /submissions/:id/decision", decide)
}

// Lists those that are waiting, the oldest first.
fn list(clerk: Staff<Text>, request: Request, wanted: paging.Wanted) -> Page<InterviewView> {
  database.read(request, state => {
    waiting = state.interviews.all_by(it => it.waiting_since)
    paging.reply(waiting.page(wanted.from, wanted.limit, (id, stored) => {
      interview_routes.view(id, try access.read_submission(clerk, stored))
    }))
  })
}

data Review is Json { draft: InterviewView, comparison: List<ComparisonView> }

// The comparison is made now, so it has the petitions that were published while this one waited.
fn show(clerk: Staff<Text>, request: Request, id: Uuid) -> Review {
  database.read(request, state => {
    interview = error.found(access.read_submission(clerk, error.found(state.interviews.get(id))))
    Review {
      draft: interview_routes.view(id, interview),
      comparison: comparison.compare(state.catalog, interview).map(advice_routes.comparison_view),
    }
  })
}

data Declining { reason: Reason, join_instead: Int? }
type Ruling = publish | decline(Declining)
Ruling is Json { tag = :member("type") }

fn decide(clerk: Staff<Text>, request: Request, id: Uuid, ruling: Ruling) -> Response {
  database.write(request, clerk, (state, tx) => {
    stored = error.found(state.interviews.get(id))
    var interview = error.found(access.read_submission(clerk, stored))
    decision: Decision = match ruling {
      :publish => :published(state.catalog.publish(interview.proposal, tx.now))
      :decline(Declining { reason, join_instead }) => {
        if join_instead is some(number) { interview_routes.check_open(state.catalog, number) }
        :declined(Declined { reason, join_instead })
      }
    }

    // A refusal undoes the publication too, since they're one change.
    interview.decide(decision) catch refusal { fail interview_routes.refusal_error(refusal) }
    state.interviews.put(id, Private(stored.owner, interview))
    http.json_of(200, interview_routes.view(id, interview))
  })
}
