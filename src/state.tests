// These tests break each rule in `State.rules` on purpose. The routes never do, so nothing else
// would notice if a rule were weakened or removed.
import ./helpers { asking, authority }
import ./interview { Decision, Declined, Refusal, Verdict }
import ./places { Place }
import ./thesaurus { Synonyms }

// Returns whether the rules let this member make this edit.
fn is_allowed(before: State, user_id: Str, role: Int, make_edit: fn(edit State)) -> Bool {
  var after = copy before, tx = saved_state.fake_tx(user_id, Moment.epoch(), role)
  make_edit(edit after)
  saved_state.run_rules(before, after, edit tx)
  tx.broken_rule is none
}

fn publish(edit state: State, action: Str) {
  _ = state.catalog.publish(asking(action), Moment.epoch())
}

test "only clerks publish" {
  expect is_allowed(State {}, "clerk", 1, state => publish(edit state, "Ban fireworks"))
  expect not is_allowed(State {}, "ann", 0, state => publish(edit state, "Ban fireworks"))
}

test "a published petition is never reworded or removed" {
  var before = State {}, reworded = State {}
  publish(edit before, "Ban fireworks")
  publish(edit reworded, "Allow fireworks")
  expect not is_allowed(before, "clerk", 1, state => state.catalog = copy reworded.catalog)
  expect not is_allowed(before, "clerk", 1, state => state.catalog = Catalog {})
}

fn mark(edit state: State, number: Int, other: Int, is_open: Bool = false) {
  _ = state.catalog.petitions.update(number, petition => {
    petition.is_open = is_open
    petition.duplicate_of = other
  })
}

test "a duplicate is closed, and a new mark names an open petition" {
  var before = State {}
  for _ in 0..3 { publish(edit before, "Ban fireworks") }
  mark(edit before, 1, 2)
  (other, is_open) = (each(1..=4), each(false, true))
  expect is_allowed(before, "cy", 1, state => mark(edit state, 2, other, is_open))
    == (other == 3 and not is_open)
  expect not is_allowed(before, "cy", 1, state => mark(edit state, 1, 2, is_open: true))
  expect not is_allowed(before, "cy", 1, state => {
    mark(edit state, 2, 3)
    mark(edit state, 3, 2)
  })
}

test "only clerks keep the synonym lists" {
  role = each(0, 1)
  list = Synonyms(["ban", "prohibit"])
  expect is_allowed(State {}, "cy", role, state => state.catalog.thesaurus.lists.put("ban", list))
    == (role == 1)
}

test "only clerks keep the directory" {
  role = each(0, 1)
  entry = authority("Ofcom")
  expect is_allowed(State {}, "cy", role, state => state.catalog.directory.entries.put("a", entry))
    == (role == 1)
}

test "only clerks keep the map" {
  role = each(0, 1)
  hull = Place { name: "Hull" }
  expect is_allowed(State {}, "cy", role, state => state.catalog.map.entries.put("hull", hull))
    == (role == 1)
}

test "no place lies within itself or one that's gone, or ends a chain of eleven" {
  var before = State {}
  for n in 1..=10 {
    place = Place { name: "Ham", within: if n == 1 { none } else { "{n - 1}" } }
    before.catalog.map.entries.put("{n}", place)
  }

  (id, within, is_sound) =
    each(("11", "9", true), ("11", "10", false), ("11", "12", false), ("1", "2", false))
  place = Place { name: "Ham", within }
  expect is_allowed(before, "cy", 1, state => state.catalog.map.entries.put(id, place)) == is_sound
  expect is_allowed(before, "cy", 1, state => state.catalog.map.entries.remove("10"))
  expect not is_allowed(before, "cy", 1, state => state.catalog.map.entries.remove("9"))
}

fn id_of(number: Int) -> Uuid { Uuid { high: 0, low: u64(number) } }

fn save(edit state: State, owner: Str, number: Int, action: Str = "Ban fireworks") {
  state.interviews.put(id_of(number), Private(owner, Interview(asking(action), Moment.epoch())))
}

test "only its citizen changes an interview" {
  var before = State {}
  save(edit before, "ann", 0)
  (user, role) = each(("ann", 0), ("bo", 0), ("cy", 1))
  is_ann = user == "ann"
  expect is_allowed(before, user, role, state => state.interviews.remove(id_of(0))) == is_ann
  expect is_allowed(before, user, role, state => save(edit state, "ann", 0, "Plant trees"))
    == is_ann
  expect is_allowed(before, user, role, state => save(edit state, "ann", 1)) == is_ann
  expect not is_allowed(before, user, role, state => save(edit state, "bo", 0))
}

fn change(edit state: State, make_edit: fn(edit Interview) fails Refusal) {
  stored = state.interviews.get(id_of(0)) else panic("it was saved")
  var interview: Interview = stored.read(private_rows.read_as("ann")) else panic("it's Ann's")
  make_edit(edit interview) catch _ { panic("the interview refused") }
  state.interviews.put(id_of(0), Private("ann", interview))
}

test "only a clerk decides on a submitted draft, and nobody rewrites it" {
  var before = State {}
  save(edit before, "ann", 0)
  change(edit before, interview => interview.submit("", Moment.epoch()))
  (user, role) = each(("ann", 0), ("bo", 0), ("cy", 1))
  declined = Decision.declined(Declined { reason: "Not for us", join_instead: none })
  is_decided =
    is_allowed(before, user, role, state => change(edit state, it => it.decide(declined)))
  expect is_decided == (role == 1)
  expect not is_allowed(before, user, role, state => save(edit state, "ann", 0, "Plant trees"))
}

test "a citizen can't add an interview that has been decided on" {
  is_added = is_allowed(State {}, "ann", 0, state => {
    save(edit state, "ann", 0)
    change(edit state, it => it.submit("", Moment.epoch()))
    change(edit state, it => it.decide(:declined(Declined { reason: "No", join_instead: none })))
  })

  expect not is_added
}

test "a decision is final" {
  var waiting = State {}
  save(edit waiting, "ann", 0)
  change(edit waiting, it => it.submit("", Moment.epoch()))
  var before = copy waiting
  publish(edit before, "Ban fireworks")
  change(edit before, it => it.decide(:published(1)))

  // A clerk can't put the draft back in the queue, or publish it again.
  is_published_again = each(false, true)
  expect not is_allowed(before, "cy", 1, state => {
    state.interviews = copy waiting.interviews
    if is_published_again {
      publish(edit state, "Ban fireworks")
      change(edit state, it => it.decide(:published(2)))
    }
  })
}

test "an opposing petition stays marked" {
  aim = each(interview.Aim.all)
  var before = State {}
  save(edit before, "ann", 0)
  change(edit before, it => it.judge(1, Verdict { aim }))
  expect is_allowed(before, "ann", 0, state => save(edit state, "ann", 0)) == (aim != :opposite)
}

test "a draft is published as a new petition, in its own words" {
  var before = State {}
  publish(edit before, "Ban fireworks")
  save(edit before, "ann", 0, "Ban fireworks")
  change(edit before, it => it.submit("", Moment.epoch()))
  (action, number) = (each("Ban fireworks", "Allow fireworks"), each(1, 2, 3))
  is_published = is_allowed(before, "cy", 1, state => {
    publish(edit state, action)
    change(edit state, it => it.decide(:published(number)))
  })

  expect is_published == (action == "Ban fireworks" and number == 2)
}

test "a citizen has at most 200 interviews" {
  expect is_allowed(State {}, "ann", 0, state => for i in 0..200 { save(edit state, "ann", i) })
  expect not is_allowed(State {}, "ann", 0, state => for i in 0..201 { save(edit state, "ann", i) })
}

test "at her limit, she can still submit one" {
  var before = State {}
  for i in 0..200 { save(edit before, "ann", i) }
  expect is_allowed(
    before,
    "ann",
    0,
    state => change(edit state, it => it.submit("", Moment.epoch())),
  )
}

test "a removed member's interviews are deleted, and nobody else's are" {
  var state = State {}, tx = saved_state.fake_tx("ann", Moment.epoch())
  for i, owner in ["ann", "bo", "ann"] { save(edit state, owner, i) }
  state.remove_member(edit tx, "ann")
  expect state.interviews.all().keys() == [id_of(1)]
}
