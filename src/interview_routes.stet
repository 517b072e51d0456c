// The routes for a citizen's own interviews.
import error
import json { Json }
import uuid { Uuid }
import server/http { Request, Response, SignedIn }
import server/private_rows { Private }
import server/saved_state { Tx }
import server/verbs { Verbs }
import ./access
import ./authorities { Authority }
import ./catalog { Catalog }
import ./interview { About, Choice, Fact, Interview, Note, Referral, Refusal, Verdict }
import ./paging { Page }
import ./proposal { Proposal, ShortText }
import ./refusals { check_open, check_published, refusal_error }
import ./state { database, has_failed_write, is_from_its_write, State }
import ./views { AimAnswer, InterviewView, Joining, interview_page, interview_view, shows_saved }
import ./words

pub fn add_routes(edit router: http.Router<Text>) {
  router.read("GET /interviews", list)
  router.read("GET /interviews/:id", show)
  router.write("POST /interviews", start)
  router.write("PUT /interviews/:id/proposal", reword)
  router.write("POST /interviews/:id/answers", answer)
  router.write("POST /interviews/:id/outcome", finish)
  router.write("DELETE /interviews/:id", delete)
}

fn list(caller: SignedIn<Text>, request: Request, wanted: paging.Wanted) -> Page<InterviewView> {
  database.read(request, state => {
    // She's shown only her own.
    claim every item in result.items {
      state.interviews.row(item.id)?.owner == caller.id
        and state.saved(item.id) is some(interview)
        and identical(item, interview_view(state.catalog, item.id, interview))
    }

    viewer = access.viewer_for(caller)
    newest_first = state.interviews.all_with_key(it => it.owner, caller.id).reversed()
    interview_page(state.catalog, newest_first.page(wanted.from, wanted.limit, (id, stored) => {
      (id, try access.read_interview(viewer, stored))
    }))
  })
}

fn show(caller: SignedIn<Text>, request: Request, id: Uuid) -> InterviewView {
  access.with_interview(
    caller,
    request,
    id,
    (catalog, interview) => interview_view(catalog, id, interview),
  )
}

spec fn shows_own(reply: Response, state: State, citizen: Str, id: Uuid) -> Bool {
  shows_saved(reply, state, id) and state.interviews.row(id)?.owner == citizen
}

fn start(caller: SignedIn<Text>, request: Request, proposal: Proposal) -> Response {
  claim if succeeds { is_from_its_write(result) } else { has_failed_write() }

  database.write(request, caller, (state, tx) => {
    // No wording is refused.
    claim succeeds and result.status == 201
    claim succeeds and any id: Uuid {
      (old state).saved(id) is none
        and shows_saved(result, state, id)
        and state.has_unfinished(tx.user_id, id)
        and state.saved(id)?.proposal == proposal
    }

    // An id from `tx.new_id()` has a counter, which would tell her how busy others have been.
    id = uuid.v7(tx.now, Random.bytes(16))
    interview = Interview(proposal, tx.now)
    state.interviews.insert(id, Private(tx.user_id, interview))
    http.json_of(201, interview_view(state.catalog, id, interview))
  })
}

// Edits one of the caller's interviews, and replies with it as it was saved. The claims are at its
// callers, since one here would hide its body from the proofs of `State.rules`.
fn change(
  edit state: State,
  tx: Tx,
  id: Uuid,
  make_edit: pure fn(edit Interview, Catalog) fails Refusal | error.Error,
) -> Response {
  var interview = access.interview(state, access.writer_for(tx), id)
  make_edit(edit interview, state.catalog) catch Refusal(refusal) { fail refusal_error(refusal) }
  state.interviews.put(id, Private(tx.user_id, interview))
  http.json_of(200, interview_view(state.catalog, id, interview))
}

fn reword(caller: SignedIn<Text>, request: Request, id: Uuid, proposal: Proposal) -> Response {
  claim if succeeds { is_from_its_write(result) } else { has_failed_write() }

  database.write(request, caller, (state, tx) => {
    // No wording is refused.
    claim if (old state).has_unfinished(tx.user_id, id) {
      succeeds and result.status == 200 and state.saved(id)?.proposal == proposal
    }

    claim if succeeds { shows_own(result, state, tx.user_id, id) }

    change(edit state, tx, id, (interview, _) => interview.reword(proposal))
  })
}

data FactAnswer { subject: ShortText, answer: Choice }

type Answer =
  | aim(AimAnswer)
  | topic(FactAnswer)
  | place(FactAnswer)
  | actor(FactAnswer)
  | authority(FactAnswer)
  | part(FactAnswer)

Answer is Json { tag = :member("about") }

spec fn Answer.is_new_to(self, interview: Interview, catalog: Catalog) -> Bool {
  match self {
    :aim(given) =>
      interview.takes_new_aim(given.petition) and catalog.petitions.row(given.petition) is not none
    :topic(given) =>
      interview.takes_new_fact(:topic, given.subject) and words.is_meaningful(given.subject)
    :place(given) => interview.takes_new_fact(:place, given.subject)
    :actor(given) => interview.takes_new_fact(:actor, given.subject)
    :authority(given) => interview.takes_new_fact(:authority, given.subject)
      and catalog.directory.entries.row(given.subject) is not none
    :part(given) =>
      interview.takes_new_fact(:part, given.subject) and given.subject == interview.proposal.place
  }
}

// She needn't wait to be asked, and may answer about any published petition.
fn answer(caller: SignedIn<Text>, request: Request, id: Uuid, sent: Answer) -> Response {
  claim if succeeds { is_from_its_write(result) } else { has_failed_write() }

  database.write(request, caller, (state, tx) => {
    // The aim that's saved is the one that she sent, and she's taken to have judged nothing else.
    claim if succeeds {
      every number: Int {
        if sent is :aim(given) and given.petition == number {
          state.saved_aim(id, number) == given.answer
        } else {
          state.saved_aim(id, number) == (old state).saved_aim(id, number)
        }
      }
    }

    // An answer to one of the advice's questions is accepted, and uses up room for one. So the
    // questions run out.
    claim if (old state).has_unfinished(tx.user_id, id)
        and (old state).saved(id) is some(earlier)
        and sent.is_new_to(earlier, (old state).catalog) {
      succeeds and state.saved(id) is some(later) and later.room() == earlier.room() - 1
    }

    claim if succeeds { shows_own(result, state, tx.user_id, id) }

    change(edit state, tx, id, (interview, catalog) => match sent {
      :aim(given) => {
        check_published(catalog, given.petition)
        interview.judge(given.petition, Verdict { aim: given.answer, note: given.note })
      }
      :topic(given) => {
        error.check(words.is_meaningful(given.subject), "a topic needs a word that isn't filler")
        interview.learn(given.as_fact(:topic))
      }
      :place(given) => interview.learn(given.as_fact(:place))
      :actor(given) => interview.learn(given.as_fact(:actor))
      :authority(given) => {
        _ = listed_authority(catalog, given.subject)
        interview.learn(given.as_fact(:authority))
      }
      :part(given) => {
        is_hers = given.subject == interview.proposal.place
        error.check(is_hers, "the subject has to be the draft's place, as it was written")
        interview.learn(given.as_fact(:part))
      }
    })
  })
}

fn FactAnswer.as_fact(self, about: About) -> Fact {
  Fact { about, subject: @subject, answer: @answer }
}

data Approaching { authority: ShortText }
data Submitting { reason: Note = "" }
type Ending = join(Joining) | approach(Approaching) | submit(Submitting)
Ending is Json { tag = :member("type") }

// The advice is only advice. She may end the interview at any point, in any of the three ways.
fn finish(caller: SignedIn<Text>, request: Request, id: Uuid, ending: Ending) -> Response {
  claim if succeeds { is_from_its_write(result) } else { has_failed_write() }

  database.write(request, caller, (state, tx) => {
    // Her draft is submitted as it is, whatever the catalog holds and whatever she has answered.
    claim if ending is :submit(_) and (old state).has_unfinished(tx.user_id, id) {
      succeeds and result.status == 200 and state.is_submission(old state, tx.user_id, id)
    }

    // She can join any open petition that she doesn't oppose, wherever the map puts it.
    claim if ending is :join(joining)
        and (old state).has_unfinished(tx.user_id, id)
        and (old state).catalog.petitions.row(joining.petition)?.is_open == true
        and (old state).saved_aim(id, joining.petition) != :opposite {
      succeeds and state.saved(id)?.outcome == :join(joining.petition)
    }

    claim if succeeds { shows_own(result, state, tx.user_id, id) }

    change(edit state, tx, id, (interview, catalog) => match ending {
      :join(Joining { petition }) => {
        check_open(catalog, petition)
        interview.join(petition)
      }
      :approach(Approaching { authority }) => {
        Authority { name, contact, .. } = listed_authority(catalog, authority)
        interview.approach(Referral { authority, name, contact })
      }
      :submit(Submitting { reason }) => interview.submit(reason, tx.now)
    })
  })
}

fn listed_authority(catalog: Catalog, id: Str) -> Authority {
  catalog.directory.entries.get(id)
    else fail error.bad_request("there is no such authority", code: "no_such_authority")
}

fn delete(caller: SignedIn<Text>, request: Request, id: Uuid) -> Response {
  database.write(request, caller, (state, tx) => {
    _ = access.interview(state, access.writer_for(tx), id)  // This fails unless it's hers.
    state.interviews.remove(id)
    http.empty(204)
  })
}
