// How a petition, a comparison and an interview are sent, whichever route sends them.
import json { Json }
import uuid { Uuid }
import server/http { Response }
import server/store
import ./catalog { Catalog, Petition }
import ./comparison { Comparison }
import ./duplicates
import ./interview { Aim, Declined, Fact, Interview, Note, Referral }
import ./location { PlaceIs }
import ./paging { Page }
import ./proposal { Proposal }
import ./state { State }

pub data PetitionView {
  number: Int,
  proposal: Proposal,
  published_at: Moment,
  is_open: Bool,
  duplicate_of: Int?,
}

pub PetitionView is Json { writes_null = true }

pub fn petition_view(number: Int, petition: Petition) -> PetitionView {
  Petition { proposal, published_at, is_open, duplicate_of } = petition
  PetitionView { number, proposal, published_at, is_open, duplicate_of }
}

pub data ComparisonView {
  petition: PetitionView,
  score: Int,
  shared: List<Text>,
  only_in_draft: List<Text>,
  only_in_petition: List<Text>,
  is_close: Bool,
  same_place: Bool,
  place_is: PlaceIs,
  same_actor: Bool,
  aim: Aim?,
  note: Text?,
  facts: List<Fact>,
}

pub ComparisonView is Json { writes_null = true }

pub fn comparison_view(compared: Comparison) -> ComparisonView {
  ComparisonView {
    petition: petition_view(compared.found.number, compared.found.petition),
    score: compared.found.score,
    shared: compared.found.shared,
    only_in_draft: compared.contrast.only_in_draft,
    only_in_petition: compared.contrast.only_in_petition,
    is_close: compared.is_close,
    same_place: compared.contrast.same_place,
    place_is: compared.found.place_is,
    same_actor: compared.contrast.same_actor,
    aim: compared.verdict?.aim,
    note: compared.verdict?.note,
    facts: compared.facts,
  }
}

// A client sends these two in the same shape as it reads them.
pub data AimAnswer is Json { petition: Int, answer: Aim, note: Note = "" }
pub data Joining { petition: Int }

data SubmissionView { reason: Text, submitted_at: Moment, published_as: Int?, declined: Declined? }
type OutcomeView = join(Joining) | approach(Referral) | submit(SubmissionView)
OutcomeView is Json { tag = :member("type") }

fn outcome_view(interview: Interview) -> OutcomeView? {
  match try interview.outcome {
    :join(petition) => :join(Joining { petition })
    :approach(referral) => :approach(referral)
    :submit(submission) => :submit(SubmissionView {
      reason: submission.reason,
      submitted_at: submission.submitted_at,
      published_as: interview.published_as(),
      declined: if interview.decision is some(:declined(declined)) { declined } else { none },
    })
  }
}

pub data InterviewView {
  id: Uuid,
  proposal: Proposal,
  started_at: Moment,
  aims: List<AimAnswer>,
  facts: List<Fact>,
  outcome: OutcomeView?,
  join_now: Int?,
}

pub InterviewView is Json { writes_null = true }

pub fn interview_view(catalog: Catalog, id: Uuid, interview: Interview) -> InterviewView {
  // What is sent never sends her to a closed petition, to one that she has called opposite, or to
  // one that its marks lead to.
  claim if result.join_now is some(number) {
    catalog.petitions.row(number)?.is_open == true
      and not duplicates.marks_lead_from_opposite(catalog, interview, number)
  }

  InterviewView {
    id,
    proposal: interview.proposal,
    started_at: interview.started_at,
    aims: interview.verdicts.map((petition, verdict) => {
      AimAnswer { petition, answer: verdict.aim, note: verdict.note }
    }),
    facts: interview.facts,
    outcome: outcome_view(interview),
    join_now: duplicates.join_now(catalog, interview),
  }
}

pub fn interview_page(
  catalog: Catalog,
  page: store.Page<(Uuid, Interview)>,
) -> Page<InterviewView> {
  Page {
    items: page.items.map(((id, interview)) => interview_view(catalog, id, interview)),
    next: page.next,
  }
}

// For claims: whether a write's reply has this interview as it's saved, and nothing else.
pub spec fn shows_saved(reply: Response, state: State, id: Uuid) -> Bool {
  state.saved(id) is some(interview)
    and (identical(reply, http.json_of(200, interview_view(state.catalog, id, interview)))
      or identical(reply, http.json_of(201, interview_view(state.catalog, id, interview))))
}
