import json
import tasks
import server/scenarios { TestClient, anonymous, kill, start }
import ./helpers {
  approval, begin, decline_for, for_clerks, for_uk, join, mark, rule_on, say_aim, sign_up, submit,
  submitted,
}
import ./main { with_petitions }

const three_bans: List<Text> = ["Ban fireworks", "Outlaw fireworks", "Stop selling fireworks"]

// A petition's `is_open` and `duplicate_of`.
fn status_in(reply: scenarios.Reply, prefix: Str = "") -> Text {
  "{reply.json_at("{prefix}is_open")} {reply.json_at("{prefix}duplicate_of")}"
}

fn status_of(number: Int) -> Text { status_in(anonymous().get("/petitions/{number}")) }

test "a duplicate shows its mark, and is otherwise just closed" with scenarios {
  with_petitions(three_bans, clerk => {
    reply = clerk.patch("/petitions/1", `{"is_open":false,"duplicate_of":2}`)
    expect status_in(reply) == "false 2"
    if each(false, true) {
      kill()
      start([])
    }

    expected: List<Text> = ["false 2", "true null", "true null"]
    expect [1, 2, 3].map(number => status_of(number)) == expected
    listed = anonymous().get("/petitions")
    expect [2, 1, 0].map(at => status_in(listed, "items.{at}.")) == expected

    found = anonymous().get("/matches?action=fireworks")
    expect found.int_at("matches.size") == 2
    expect [0, 1].map(at => found.int_at("matches.{at}.petition.number")) == [2, 3]
    expect status_in(found, "matches.0.petition.") == "true null"
  })
}

test "only a clerk marks a duplicate, and only of another petition that's open" with scenarios {
  with_petitions(three_bans, clerk => {
    expect mark(sign_up("ann"), 1, 2) == 403
    expect mark(clerk, 1, 1) == 400 and mark(clerk, 1, 9) == 400
    expect clerk.patch("/petitions/1", `{"is_open":true,"duplicate_of":2}`).status() == 400
    expect clerk.patch("/petitions/1", `{"duplicate_of":2}`).status() == 400
    expect [2, 8, 9].all(other => mark(clerk, 9, other) == 404)
    expect status_of(1) == "true null"

    expect mark(clerk, 1, 2) == 200 and mark(clerk, 2, 1) == 409
    expect status_of(2) == "true null"

    // Each of these names a closed petition too.
    expect mark(clerk, 1, 1) == 400
    expect clerk.patch("/petitions/2", `{"is_open":true,"duplicate_of":1}`).status() == 400

    // A refusal leaves the earlier mark, and repeating that is refused once 2 has closed.
    expect mark(clerk, 2, 3) == 200 and mark(clerk, 1, 2) == 409
    expect status_of(1) == "false 2"
  })
}

test "each PATCH replaces the mark or clears it" with scenarios {
  (body, status) = each(
    (`{"is_open":false,"duplicate_of":3}`, "false 3"),
    (`{"is_open":false}`, "false null"),
    (`{"is_open":false,"duplicate_of":null}`, "false null"),
    (`{"is_open":true}`, "true null"),
    (`{"is_open":true,"duplicate_of":null}`, "true null"),
  )

  with_petitions(three_bans, clerk => {
    expect mark(clerk, 1, 2) == 200
    expect status_in(clerk.patch("/petitions/1", body)) == status and status_of(1) == status
  })
}

test "clerks who act at once can't mark petitions in a circle" with scenarios {
  with_petitions(three_bans, clerk => {
    statuses = simulate(only: [], () => tasks.map_index(2, i => mark(clerk, 1 + i, 2 - i)))
    expect statuses.sorted() == [200, 409]
    expect status_of(1) == if statuses[0] == 200 { "false 2" } else { "true null" }
    expect status_of(2) == if statuses[1] == 200 { "false 1" } else { "true null" }
  })
}

fn set_open(clerk: TestClient, number: Int, is_open: Bool) {
  expect clerk.patch("/petitions/{number}", json.object().put("is_open", is_open).finish()).status()
    == 200
}

const ban = for_uk("Ban fireworks")

fn drafted(citizen: TestClient) -> Text { begin(citizen, ban) }

fn joined(citizen: TestClient) -> Text {
  path = drafted(citizen)
  expect join(citizen, path, 1) == 200
  path
}

const use_the_first = `{"type":"decline","reason":"We have this one","join_instead":1}`

// For a citizen who has one interview, whose page and list have to agree.
fn sent_to(citizen: TestClient, path: Str) -> Text {
  page = citizen.get(path)
  expect citizen.get("/interviews").json_at("items.0") == page.body
  page.json_at("join_now")
}

test "she's sent on from a duplicate, and her interview stays as it ended" with scenarios {
  with_petitions(three_bans, clerk => {
    ann = sign_up("ann")
    path = drafted(ann)
    expect say_aim(ann, path, 1, "same") == 200
    ended = ann.post("{path}/outcome", `{"type":"join","petition":1}`)
    expect ended.json_at("join_now") == "null" and sent_to(ann, path) == "null"

    expect mark(clerk, 1, 2) == 200
    expect sent_to(ann, path) == "2"
    expect ann.get(path).json_at("outcome") == `{"type":"join","petition":1}`
    expect ann.get("{path}/advice").text_at("next.type") == "finished"
    expect say_aim(ann, path, 2, "same") == 409
    expect join(ann, path, 2) == 409 and submit(ann, path) == 409
    expect ann.get(path).body == ended.body.replace(`"join_now":null`, `"join_now":2`)
  })
}

test "the marks are followed to the first petition that's open now" with scenarios {
  with_petitions(three_bans, clerk => {
    ann = sign_up("ann")
    path = joined(ann)
    expect mark(clerk, 1, 2) == 200 and mark(clerk, 2, 3) == 200
    expect sent_to(ann, path) == "3" and status_of(1) == "false 2"

    for (number, is_open, expected) in [
      (3, false, "null"),
      (3, true, "3"),
      (2, true, "2"),
      (1, true, "null"),
    ] {
      set_open(clerk, number, is_open)
      expect sent_to(ann, path) == expected
    }
  })
}

test "she's sent on from the petition that a clerk named, or from her own" with scenarios {
  with_petitions(three_bans, clerk => {
    (bob, cat) = (sign_up("bob"), sign_up("cat"))
    (his, hers) = (submitted(bob, ban), submitted(cat, ban))
    expect rule_on(clerk, his, use_the_first) == 200 and rule_on(clerk, hers, approval) == 200
    expect sent_to(bob, his) == "null" and sent_to(cat, hers) == "null"

    expect mark(clerk, 1, 2) == 200 and mark(clerk, 4, 3) == 200
    expect sent_to(bob, his) == "2" and bob.get(his).int_at("outcome.declined.join_instead") == 1
    expect sent_to(cat, hers) == "3" and cat.get(hers).int_at("outcome.published_as") == 4
    expect clerk.get(for_clerks(his)).json_at("draft") == bob.get(his).body
    expect clerk.get(for_clerks(hers)).json_at("draft") == cat.get(hers).body
  })
}

test "she follows the latest mark, until it's cleared" with scenarios {
  with_petitions(three_bans, clerk => {
    ann = sign_up("ann")
    path = joined(ann)
    expect mark(clerk, 1, 2) == 200 and mark(clerk, 1, 3) == 200
    expect sent_to(ann, path) == "3"
    set_open(clerk, 1, false)
    expect status_of(1) == "false null" and sent_to(ann, path) == "null"
  })
}

test "an interview that hasn't ended with a petition isn't sent anywhere" with scenarios {
  with_petitions(three_bans, clerk => {
    (ann, bob) = (sign_up("ann"), sign_up("bob"))
    (hers, his) = (drafted(ann), submitted(bob, ban))
    expect say_aim(ann, hers, 1, "same") == 200 and mark(clerk, 1, 2) == 200
    expect sent_to(ann, hers) == "null"

    advice = ann.get("{hers}/advice")
    expect [0, 1, 2].any(at => {
      advice.int_at("matches.{at}.petition.number") == 1
        and status_in(advice, "matches.{at}.petition.") == "false 2"
    })

    expect advice.text_at("next.about") == "aim" and advice.int_at("next.petition") == 2
    expect join(ann, hers, 1) == 409

    expect sent_to(bob, his) == "null"
    expect clerk.get("/submissions").json_at("items.0.join_now") == "null"
    expect clerk.get(for_clerks(his)).json_at("draft.join_now") == "null"

    expect rule_on(clerk, his, `{"type":"decline","reason":"Not for us"}`) == 200
    expect clerk.put("/authorities/leeds", helpers.leeds_council).status() == 200
    expect ann.post("{hers}/outcome", `{"type":"approach","authority":"leeds"}`).status() == 200
    expect sent_to(ann, hers) == "null" and sent_to(bob, his) == "null"
  })
}

test "she's never sent to a petition that she has called opposite" with scenarios {
  (aim, ending) = (each("same", "different", "opposite"), each("joined", "declined", "published"))
  with_petitions(three_bans, clerk => {
    ann = sign_up("ann")
    path = drafted(ann)
    expect say_aim(ann, path, 2, aim) == 200
    if ending == "joined" {
      expect join(ann, path, 1) == 200
    } else {
      expect submit(ann, path) == 200
      expect rule_on(clerk, path, if ending == "declined" { use_the_first } else { approval })
        == 200
    }

    // The clerk isn't refused, which would give her answer away.
    expect mark(clerk, if ending == "published" { 4 } else { 1 }, 2) == 200
    expect sent_to(ann, path) == if aim == "opposite" { "null" } else { "2" }

    // Now 3 makes the request that 2 did.
    expect mark(clerk, 2, 3) == 200
    expect sent_to(ann, path) == if aim == "opposite" { "null" } else { "3" }
  })
}

// Petitions 1 and 4 are for a ban, and 2 and 3 are against one.
const both_sides: List<Text> = [
  "Ban fireworks",
  "Do not ban fireworks",
  "Keep fireworks legal",
  "Outlaw fireworks",
]

test "she isn't sent to a petition while the marks lead to it from an opposite one" with scenarios {
  with_petitions(both_sides, clerk => {
    (ann, bob) = (sign_up("ann"), sign_up("bob"))
    (hers, his) = (drafted(ann), joined(bob))
    expect say_aim(ann, hers, 2, "opposite") == 200 and join(ann, hers, 1) == 200

    expect mark(clerk, 1, 2) == 200 and mark(clerk, 2, 3) == 200
    expect sent_to(ann, hers) == "null" and sent_to(bob, his) == "3"
    expect mark(clerk, 1, 3) == 200
    expect sent_to(ann, hers) == "null" and sent_to(bob, his) == "3"
    set_open(clerk, 2, true)
    expect sent_to(ann, hers) == "3" and sent_to(bob, his) == "3"
  })
}

test "nor can a clerk name such a petition, though she may choose it herself" with scenarios {
  with_petitions(both_sides, clerk => {
    (cat, dan) = (sign_up("cat"), sign_up("dan"))
    (hers, his) = (drafted(cat), drafted(dan))
    expect say_aim(cat, hers, 2, "opposite") == 200 and say_aim(dan, his, 2, "opposite") == 200
    expect submit(cat, hers) == 200 and mark(clerk, 2, 3) == 200

    refused = decline_for(clerk, hers, 3)
    expect refused.status() == 409 and refused.text_at("error") == "opposed"
    expect clerk.get("/submissions").int_at("items.size") == 1
    expect decline_for(clerk, hers, 4).status() == 200
    expect decline_for(clerk, hers, 3).text_at("error") == "decided"

    // A decision that's already made stays.
    expect mark(clerk, 3, 4) == 200
    expect cat.get(hers).int_at("outcome.declined.join_instead") == 4

    expect say_aim(dan, his, 4, "same") == 200
    advice = dan.get("{his}/advice")
    expect advice.text_at("next.type") == "join" and advice.int_at("next.petition") == 4
    expect join(dan, his, 4) == 200
  })
}

// A refusal's status and code.
fn refusal_in(reply: scenarios.Reply) -> Text { "{reply.status()} {reply.text_at("error")}" }

test "a closed or unknown petition is refused first, then an ended draft, and last an opposed one"
    with scenarios {
  with_petitions(List.filled(5, "Ban fireworks"), clerk => {
    ann = sign_up("ann")
    expect mark(clerk, 2, 3) == 200
    set_open(clerk, 4, false)
    path = drafted(ann)
    for number in [1, 2] { expect say_aim(ann, path, number, "opposite") == 200 }
    expect submit(ann, path) == 200

    for (numbers, refusal) in [([1, 3], "409 opposed"), ([2, 4], "409 closed")] {
      for number in numbers {
        expect refusal_in(decline_for(clerk, path, number)) == refusal
      }
    }

    expect refusal_in(decline_for(clerk, path, 9)) == "400 no_such_petition"
    expect decline_for(clerk, path, 5).status() == 200

    for number in [1, 3, 5] {
      expect refusal_in(decline_for(clerk, path, number)) == "409 decided"
    }

    for number in [2, 4] {
      expect refusal_in(decline_for(clerk, path, number)) == "409 closed"
    }

    expect refusal_in(decline_for(clerk, path, 9)) == "400 no_such_petition"

    for (route, body, refusal) in [
      ("outcome", `{"type":"join","petition":1}`, "409 finished"),
      ("outcome", `{"type":"join","petition":3}`, "409 finished"),
      ("outcome", `{"type":"join","petition":4}`, "409 closed"),
      ("outcome", `{"type":"join","petition":9}`, "400 no_such_petition"),
      ("answers", `{"about":"aim","petition":1,"answer":"same"}`, "409 finished"),
      ("answers", `{"about":"aim","petition":9,"answer":"same"}`, "400 no_such_petition"),
    ] {
      expect refusal_in(ann.post("{path}/{route}", body)) == refusal
    }
  })
}
