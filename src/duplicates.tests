// Scenes in which clerks close petitions as duplicates.
import tasks
import server/scenarios { TestClient, anonymous, kill, start }
import ./helpers { asking, head_clerk, mark, publish, sign_up }
import ./main { with_server }
import ./proposal { Proposal }

fn for_uk(action: Str) -> Proposal { asking(action, "UK", "Government") }

// Runs a scene with three petitions, and gives it a clerk.
fn with_fireworks(scene: fn(TestClient)) {
  with_server(() => {
    clerk = head_clerk()
    for action in ["Ban fireworks", "Outlaw fireworks", "Stop selling fireworks"] {
      _ = publish(clerk, for_uk(action))
    }

    scene(clerk)
  })
}

// A petition's `is_open` and `duplicate_of`.
fn status_in(reply: scenarios.Reply, prefix: Str = "") -> Text {
  "{reply.json_at("{prefix}is_open")} {reply.json_at("{prefix}duplicate_of")}"
}

fn status_of(number: Int) -> Text { status_in(anonymous().get("/petitions/{number}")) }

test "a duplicate shows its mark, and is otherwise just closed" with scenarios {
  with_fireworks(clerk => {
    reply = clerk.patch("/petitions/1", `{"is_open":false,"duplicate_of":2}`)
    expect status_in(reply) == "false 2"
    if each(false, true) {
      kill()
      start([])
    }

    expected: List<Text> = ["false 2", "true null", "true null"]
    expect [1, 2, 3].map(number => status_of(number)) == expected
    listed = anonymous().get("/petitions")
    expect [2, 1, 0].map(at => status_in(listed, "items.{at}.")) == expected

    found = anonymous().get("/matches?action=fireworks")
    expect found.int_at("matches.size") == 2
    expect [0, 1].map(at => found.int_at("matches.{at}.petition.number")) == [2, 3]
    expect status_in(found, "matches.0.petition.") == "true null"
  })
}

test "only a clerk marks a duplicate, and only of another petition that's open" with scenarios {
  with_fireworks(clerk => {
    expect mark(sign_up("ann"), 1, 2) == 403
    expect mark(clerk, 1, 1) == 400 and mark(clerk, 1, 9) == 400
    expect clerk.patch("/petitions/1", `{"is_open":true,"duplicate_of":2}`).status() == 400
    expect clerk.patch("/petitions/1", `{"duplicate_of":2}`).status() == 400
    expect [2, 8, 9].all(other => mark(clerk, 9, other) == 404)
    expect status_of(1) == "true null"

    expect mark(clerk, 1, 2) == 200 and mark(clerk, 2, 1) == 409
    expect status_of(2) == "true null"

    // Each of these names a closed petition too.
    expect mark(clerk, 1, 1) == 400
    expect clerk.patch("/petitions/2", `{"is_open":true,"duplicate_of":1}`).status() == 400

    // A refusal leaves the earlier mark, and repeating that is refused once 2 has closed.
    expect mark(clerk, 2, 3) == 200 and mark(clerk, 1, 2) == 409
    expect status_of(1) == "false 2"
  })
}

test "each PATCH replaces the mark or clears it" with scenarios {
  (body, status) = each(
    (`{"is_open":false,"duplicate_of":3}`, "false 3"),
    (`{"is_open":false}`, "false null"),
    (`{"is_open":false,"duplicate_of":null}`, "false null"),
    (`{"is_open":true}`, "true null"),
    (`{"is_open":true,"duplicate_of":null}`, "true null"),
  )

  with_fireworks(clerk => {
    expect mark(clerk, 1, 2) == 200
    expect status_in(clerk.patch("/petitions/1", body)) == status and status_of(1) == status
  })
}

test "clerks who act at once can't mark petitions in a circle" with scenarios {
  with_fireworks(clerk => {
    statuses = simulate(only: [], () => tasks.map_index(2, i => mark(clerk, 1 + i, 2 - i)))
    expect statuses.sorted() == [200, 409]
    expect status_of(1) == if statuses[0] == 200 { "false 2" } else { "true null" }
    expect status_of(2) == if statuses[1] == 200 { "false 1" } else { "true null" }
  })
}
