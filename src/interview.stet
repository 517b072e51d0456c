// One citizen's session: what she wants, and what she has answered. It knows nothing of the
// catalog.
import json { Json }
import server/store
import ./proposal { Proposal, ShortText }

// For each kind of answer. The service seldom asks nearly this many questions.
const max_answers = 100

pub type Note = Text where it.char_count() <= 500, "must be at most 500 characters"

// How the result that a petition seeks compares with hers.
pub type Aim = same | opposite | different
pub data Verdict { aim: Aim, note: Note = "" }

// Whether a topic, a place or an actor suits her, which can bear on many petitions, or whether she
// would approach an authority, whose id is then the subject. `part` is whether a petition for only
// part of her place would do, and its subject is her place.
pub type About = topic | place | actor | authority | part
pub type Choice = yes | no | unsure
pub data Fact { about: About, subject: ShortText, answer: Choice }
pub Fact is Json

// The name and contact are copied, since clerks may edit the directory later.
pub data Referral { authority: Text, name: Text, contact: Text }
pub data Submission { reason: Note, submitted_at: Moment }
pub type Outcome = join(Int) | approach(Referral) | submit(Submission)

pub type Reason = Note where proposal.is_filled(it), "can't be blank"
pub data Declined { reason: Reason, join_instead: Int? }
pub type Decision = published(Int) | declined(Declined)

pub type Refusal = already_opposed | too_many_answers | finished | not_waiting

pub type Interview {
  pub readonly proposal: Proposal,
  pub readonly started_at: Moment,
  pub readonly verdicts: Map<Int, Verdict> = Map(),  // by petition number
  pub readonly facts: List<Fact> = [],               // the latest last
  pub readonly outcome: Outcome? = none,             // none until she ends it
  pub readonly decision: Decision? = none,           // a clerk's, on a submitted draft
}
  // It never ends by joining a petition that she has said opposes her aim.
  claim if @outcome is some(:join(number)) { @verdicts.get(number)?.aim != :opposite }

  // Nor does a clerk send her to one.
  claim if @decision is some(:declined(declined)) and declined.join_instead is some(number) {
    @verdicts.get(number)?.aim != :opposite
  }

  claim if @decision is not none { @outcome is some(:submit(_)) }

  // Nothing undoes "this opposes my aim".
  claim every method {
    every number: Int {
      if (old self).has_called_opposite(number) { @has_called_opposite(number) }
    }
  }

pub Interview is store.Row
pub Interview is Equal

pub fn Interview.new(take proposal: Proposal, now: Moment) -> Interview {
  Interview { proposal, started_at: now }
}

pub fn Interview.aim_of(self, number: Int) -> Aim? { @verdicts.get(number)?.aim }

// This is her own answer alone. `duplicates.is_or_replaces_opposite` follows the clerks' marks too.
pub fn Interview.has_called_opposite(self, number: Int) -> Bool { @aim_of(number) == :opposite }

pub fn Interview.is_submitted(self) -> Bool { @outcome is some(:submit(_)) }

pub fn Interview.has_room_for_aim(self) -> Bool { @verdicts.size < max_answers }

pub fn Interview.has_room_for_fact(self) -> Bool { @facts.size < max_answers }

// For claims: how many more answers it can hold, of both kinds.
pub spec fn Interview.room(self) -> Int { max(100 - @verdicts.size, 0) + max(100 - @facts.size, 0) }

// Whether an answer about this would be a new one, and within the limit.
pub spec fn Interview.takes_new_aim(self, number: Int) -> Bool {
  @verdicts.size < 100 and not @verdicts.has(number)
}

pub spec fn Interview.takes_new_fact(self, about: About, subject: Str) -> Bool {
  @facts.size < 100 and every fact in @facts { fact.about != about or fact.subject != subject }
}

// Returns none unless it's waiting for a clerk.
pub fn Interview.waiting_since(self) -> Moment? {
  if @decision is none and @outcome is some(:submit(submission)) {
    submission.submitted_at
  } else {
    none
  }
}

pub fn Interview.published_as(self) -> Int? {
  if @decision is some(:published(number)) { number } else { none }
}

// The petition that she joined, that her draft became, or that a clerk named in its place.
pub fn Interview.ended_with(self) -> Int? {
  if @outcome is some(:join(number)) { return number }
  match try @decision {
    :published(number) => number
    :declined(declined) => declined.join_instead
  }
}

// Whether this is `earlier` with a clerk's decision added, and nothing else changed.
pub fn Interview.is_decision_on(self, earlier: Interview) -> Bool {
  @decision is not none and Interview { ..self, decision: none } == earlier
}

fn Interview.check_unfinished(self) {
  if @outcome is not none { fail Refusal.finished }
}

// Her other answers compared petitions with the old words, so they're asked again.
pub fn Interview.reword(edit self, take proposal: Proposal) {
  @check_unfinished()
  if proposal == @proposal { return }
  @proposal = proposal
  @verdicts.retain((_, verdict) => verdict.aim is :opposite)
  @facts.clear()
}

pub fn Interview.judge(edit self, number: Int, take verdict: Verdict) {
  claim if succeeds {
    @verdicts.get(number) is some(saved) and saved.aim == old verdict.aim
  }

  @check_unfinished()
  if @has_called_opposite(number) and verdict.aim is not :opposite { fail Refusal.already_opposed }
  if not @verdicts.has(number) and not @has_room_for_aim() { fail Refusal.too_many_answers }
  @verdicts[number] = verdict
}

pub fn Interview.learn(edit self, take fact: Fact) {
  claim if old @outcome is none and (old self).takes_new_fact(old fact.about, old fact.subject) {
    succeeds and @facts.size == old @facts.size + 1
  }

  @check_unfinished()
  others = @facts.filter(other => other.about != fact.about or other.subject != fact.subject)
  if others.size >= max_answers { fail Refusal.too_many_answers }
  @facts = others
  @facts.push(fact)
}

pub fn Interview.join(edit self, number: Int) {
  @check_unfinished()
  if @has_called_opposite(number) { fail Refusal.already_opposed }
  @outcome = :join(number)
}

pub fn Interview.approach(edit self, take referral: Referral) {
  @check_unfinished()
  @outcome = :approach(referral)
}

// Neither the matches nor her answers have any say in this.
pub fn Interview.submit(edit self, take reason: Note, now: Moment) {
  claim succeeds == (old @outcome is none)
  claim if succeeds { @outcome is some(:submit(_)) and @proposal == old @proposal }

  @check_unfinished()
  @outcome = :submit(Submission { reason, submitted_at: now })
}

pub fn Interview.decide(edit self, take decision: Decision) {
  if @waiting_since() is none { fail Refusal.not_waiting }
  if decision is :declined(declined)
      and declined.join_instead is some(number)
      and @has_called_opposite(number) {
    fail Refusal.already_opposed
  }

  @decision = decision
}
