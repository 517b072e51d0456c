import server/scenarios { anonymous, kill, start }
import ./helpers { asking, head_clerk, sign_up }
import ./main { with_server }

test "clerks publish petitions, whose numbers go on after a crash" with scenarios {
  with_server(() => {
    clerk = head_clerk()
    expect helpers.publish(clerk, asking("Ban fireworks")) == 1
    kill()
    start([])
    expect helpers.publish(clerk, asking("Plant more trees")) == 2

    body = json.encode(asking("Fix the roads"))
    expect sign_up("ann").post("/petitions", body).status() == 403
    expect anonymous().post("/petitions", body).status() == 401
  })
}

test "a petition needs an action, a place and someone to act" with scenarios {
  with_server(() => {
    clerk = head_clerk()
    for body in [
      `{"action":" ","place":"Leeds","actor":"Parliament"}`,
      `{"action":"Ban fireworks","place":"","actor":"Parliament"}`,
      `{"action":"Ban fireworks","place":"Leeds"}`,
    ] {
      expect clerk.post("/petitions", body).status() == 400
    }
  })
}

test "anyone can read the petitions, newest first, and clerks close and reopen them"
    with scenarios {
  with_server(() => {
    (clerk, guest) = (head_clerk(), anonymous())
    for action in ["Ban fireworks", "Plant trees"] { _ = helpers.publish(clerk, asking(action)) }

    first = guest.get("/petitions?limit=1")
    expect first.text_at("items.0.proposal.action") == "Plant trees"
    expect guest.get("/petitions?from={first.text_at("next")}").int_at("items.0.number") == 1
    expect guest.get("/petitions/3").status() == 404

    expect sign_up("ann").patch("/petitions/1", `{"is_open":false}`).status() == 403
    expect clerk.patch("/petitions/3", `{"is_open":false}`).status() == 404
    for is_open in ["false", "true"] {
      expect clerk.patch("/petitions/1", "\{\"is_open\":{is_open}}").status() == 200
      expect guest.get("/petitions/1").json_at("is_open") == is_open
    }
  })
}

test "matches follow a description as it grows, and are the same after a restart" with scenarios {
  with_server(() => {
    (clerk, guest) = (head_clerk(), anonymous())
    for place in ["York", "Leeds"] { _ = helpers.publish(clerk, asking("Fix potholes", place)) }
    expect guest.get("/matches?action=pothole&place=").int_at("matches.0.petition.number") == 1
    found = guest.get("/matches?action=pothole&place=leeds")
    expect found.int_at("matches.0.petition.number") == 2
    expect found.json_at("matches.0.shared") == `["pothole","leeds"]`
    expect guest.get("/matches?action=pothole&actor=parliament").json_at("matches.0.shared")
      == `["pothole","parliament"]`
    expect guest.get("/matches?place=leeds").status() == 400

    kill()
    start([])
    expect guest.get("/matches?action=pothole&place=leeds").body == found.body
  })
}
