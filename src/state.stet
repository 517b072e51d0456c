// The stored data, and the rules that every change to it has to pass. Those that have a
// `proved require` are proved for every route, including any that's added later.
import uuid { Uuid }
import server/http { Response }
import server/private_rows { Private }
import server/saved_state { Database, Tx }
import server/store
import ./access
import ./catalog { Catalog }
import ./interview { Aim, Interview }
import ./map_proofs { is_sound }
import ./mark_proofs { marks_end }

pub data InterviewIndexes { owner: store.Index<Text>, waiting_since: store.Index<Moment> }

pub InterviewIndexes is store.Indexes<Uuid, Private<Interview>> {
  fn add_keys(edit self, _id: Uuid, stored: Private<Interview>) {
    @owner.add(stored.owner)
    if stored.read_for_index(@waiting_since).waiting_since() is some(at) { @waiting_since.add(at) }
  }
}

// What's public is kept apart from the drafts, so that matching can be given the catalog alone.
pub type State {
  pub catalog: Catalog = Catalog {},
  pub interviews: store.Table<Uuid, Private<Interview>, store.InMemory, InterviewIndexes> =
    store.Table(),
}

pub State is store.Tables

pub const database = saved_state.Database<State>.new()

// A handler claims these to say that it refuses nothing by itself. Its reply is then the one that
// its change claims, unless the store fails or the request is a repeat.
pub spec fn is_from_its_write(reply: Response) -> Bool {
  Database.write.calls.size == 1
    and last Database<State>.write returned written
    and identical(written, reply)
}

pub spec fn has_failed_write() -> Bool {
  Database.write.calls.size == 1 and Database.write failed _
}

// For claims: the interview that's saved under `id`, whoever it belongs to.
pub spec fn State.saved(self, id: Uuid) -> Interview? {
  row = try @interviews.row(id)
  row.read(private_rows.read_as(row.owner))
}

pub spec fn State.saved_aim(self, id: Uuid, number: Int) -> Aim? {
  @saved(id)?.verdicts.get(number)?.aim
}

pub spec fn State.has_unfinished(self, citizen: Str, id: Uuid) -> Bool {
  @interviews.row(id)?.owner == citizen
    and @saved(id) is some(interview)
    and interview.outcome is none
}

pub spec fn State.is_waiting(self, id: Uuid) -> Bool {
  @saved(id) is some(interview)
    and interview.outcome is some(:submit(_))
    and interview.decision is none
}

// Whether this is `before` with one of the citizen's drafts submitted as it was, and nothing else
// changed.
pub spec fn State.is_submission(self, before: State, citizen: Str, id: Uuid) -> Bool {
  before.has_unfinished(citizen, id)
    and identical(@catalog, before.catalog)
    and @interviews.differs_only_at(before.interviews, id)
    and @interviews.row(id)?.owner == citizen
    and before.saved(id) is some(earlier)
    and @saved(id) is some(later)
    and later.outcome is some(:submit(_))
    and later.decision is none
    and later.proposal == earlier.proposal
    and identical(later.verdicts, earlier.verdicts)
}

// Deletes a removed member's interviews. The library calls it as that member.
pub fn State.remove_member(edit self, edit tx: Tx, _member_id: Str) {
  State { catalog: _, interviews: _ } = self  // A new table won't compile until it's listed here.
  for id in @interviews.all_with_key(it => it.owner, tx.user_id).keys() { @interviews.remove(id) }
}

pub State is saved_state.Stored {
  keeps_members = true

  fn rules(before: State, after: State, edit tx: Tx) {
    // A new table won't compile until it's listed here.
    State { catalog: Catalog { petitions, thesaurus, directory, map }, interviews } = after
    is_clerk = tx.role >= access.clerk_role

    only_clerks = petitions.all_changes(before.catalog.petitions, (_, _, _) => is_clerk)
      and thesaurus.lists.all_changes(before.catalog.thesaurus.lists, (_, _, _) => is_clerk)
      and directory.entries.all_changes(before.catalog.directory.entries, (_, _, _) => is_clerk)
      and map.entries.all_changes(before.catalog.map.entries, (_, _, _) => is_clerk)
    kept_only_clerks = tx.keeps_rule("only clerks change the catalog", only_clerks)
    proved require kept_only_clerks

    has_no_flaw =
      map.entries.all_changes(before.catalog.map.entries, (id, _, _) => map.flaw_at(id) is none)
    kept_has_no_flaw = tx.keeps_rule("every place leads to a top within ten", has_no_flaw)
    proved require kept_has_no_flaw

    // So no place ever lies within itself, or within one that's gone.
    proof map_proofs.stays_sound(before.catalog.map, map)
    if not tx.skips_proof {
      proved require if is_sound(before.catalog.map) { is_sound(map) }
    }

    // What a citizen has said about a petition would be wrong if its words could change.
    words_are_fixed = petitions.all_changes(before.catalog.petitions, (_, was, now) => {
      was is none or now?.proposal == was?.proposal
    })

    kept_words_are_fixed = tx.keeps_rule("a published petition keeps its words", words_are_fixed)
    proved require kept_words_are_fixed

    // An open petition has no mark, so a new mark can't close a circle.
    marks_lead_on = petitions.all_changes(before.catalog.petitions, (_, was, now) => {
      petition = now else return true
      other = petition.duplicate_of else return true
      not petition.is_open and (was?.duplicate_of == other or petitions.get(other)?.is_open == true)
    })

    kept_marks_lead_on =
      tx.keeps_rule("a duplicate is closed, and a new mark names an open petition", marks_lead_on)
    proved require kept_marks_lead_on

    proof mark_proofs.still_end(before.catalog, after.catalog)
    if not tx.skips_proof {
      proved require if marks_end(before.catalog) { marks_end(after.catalog) }
    }

    only_own = interviews.all_changes(before.interviews, (_, was, now) => match (was, now) {
      (some(old_row), some(new_row)) => {
        reader = private_rows.read_as(old_row.owner)
        old_row.read(reader) is some(earlier)
          and new_row.read(reader) is some(later)
          and if earlier.outcome is none {
            old_row.owner == tx.user_id and later.decision is none
          } else {
            is_clerk and later.is_decision_on(earlier)
          }
      }
      (none, some(row)) => {
        row.read(private_rows.read_as(tx.user_id)) is some(started) and started.decision is none
      }
      (some(row), none) => row.owner == tx.user_id
      (none, none) => true
    })

    kept_only_own = tx.keeps_rule(
      "only its citizen changes an interview, and only a clerk decides on it",
      only_own,
    )
    proved require kept_only_own

    // Interview's own methods keep this. The rule also covers saving a new Interview over an old
    // one.
    stays_opposed = interviews.all_changes(before.interviews, (_, was, now) => {
      (some(old_row), some(new_row)) = (was, now) else return true
      reader = private_rows.read_as(old_row.owner)
      old_row.read(reader) is some(earlier)
        and new_row.read(reader) is some(later)
        and earlier.verdicts.all(
          (number, _) => later.has_called_opposite(number)
            or not earlier.has_called_opposite(number)
        )
    })

    kept_stays_opposed = tx.keeps_rule("an opposing petition stays marked", stays_opposed)
    proved require kept_stays_opposed

    is_faithful = interviews.all_changes(before.interviews, (_, _, now) => {
      row = now else return true
      draft = row.read(private_rows.read_as(row.owner)) else return false
      number = draft.published_as() else return true
      not before.catalog.petitions.has(number) and petitions.get(number)?.proposal == draft.proposal
    })

    kept_is_faithful =
      tx.keeps_rule("a draft is published as a new petition, in its own words", is_faithful)
    proved require kept_is_faithful

    after.limit_interviews(edit tx)
  }
}

fn State.limit_interviews(self, edit tx: Tx) {
  tx.guard_rule(
    "a citizen has at most 200 interviews",
    @interviews.count_by(it => it.owner, tx.user_id) <= 200,
    message: "You have 200 interviews. Delete one to start another.",
  )
}
