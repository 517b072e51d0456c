// Tests of the whole server, on a simulated network, disk and clock. Each module of routes has its
// own scenes beside it.
import server/access_test { Customer }
import server/request_search
import server/scenarios { TestClient, day, wait }
import ./helpers {
  asking, begin, for_uk, head_clerk, log_in, potholes_in, publish, say, say_aim, sign_up,
}

pub fn with_server(scene: fn()) {
  scenarios.run(
    main,
    settings: ["HEAD_CLERK_NAME=head", "HEAD_CLERK_PASSWORD=head password"],
    scene,
  )
}

// The scene is given a clerk, who has published a petition for each of `actions`.
pub fn with_petitions(actions: [Text], scene: fn(TestClient)) {
  with_server(() => {
    clerk = head_clerk()
    for action in actions { _ = publish(clerk, for_uk(action)) }
    scene(clerk)
  })
}

// The scene is given a clerk, who has entered the map, and a petition about potholes in each of
// `places`.
pub fn with_map(places: [Text], scene: fn(TestClient)) {
  with_server(() => {
    clerk = head_clerk()
    helpers.enter_map(clerk)
    for place in places { _ = publish(clerk, potholes_in(place)) }
    scene(clerk)
  })
}

// The catalog is everyone's, so it's filled once for each server.
fn with_catalog(scene: fn()) {
  with_server(() => {
    clerk = head_clerk()
    for action in ["Never ban fireworks", "Tax fireworks"] { _ = publish(clerk, asking(action)) }
    duplicate = publish(clerk, asking("Put a tax on fireworks"))
    expect helpers.mark(clerk, duplicate, 2) == 200
    expect clerk.put("/synonyms/ban", `{"phrases":["ban","prohibit"]}`).status() == 200
    expect clerk.put("/authorities/leeds", helpers.leeds_council).status() == 200
    helpers.enter_map(clerk)
    scene()
  })
}

// A customer is one citizen. The tests that use this find each route by themselves.
fn set_up_customer(name: Str) -> Customer {
  (citizen, spare, clerk) = (sign_up(name), log_in(name), head_clerk())
  path = begin(citizen, asking("Ban fireworks near {name}"))

  // This has to be her first answer. The access test makes the other kinds from that one, and can't
  // guess an authority's id.
  expect say(citizen, path, "authority", "leeds", "no") == 200

  expect say_aim(citizen, path, 1, "opposite") == 200
  note = `{"about":"aim","petition":2,"answer":"different","note":"Mine is about noise"}`
  expect citizen.post("{path}/answers", note).status() == 200
  for about in ["topic", "place", "actor", "part"] {
    subject = if about == "part" { "England" } else { "York" }
    expect say(citizen, path, about, subject, "yes") == 200
  }

  for ending in [`{"type":"join","petition":2}`, `{"type":"approach","authority":"leeds"}`] {
    ended = begin(citizen, asking("Fix the potholes near {name}"))
    expect citizen.post("{ended}/outcome", ending).status() == 200
  }

  _ = helpers.submitted(citizen, asking("Plant trees near {name}"))

  Customer {
    people: [citizen],
    staff: [clerk],
    staff_only: [
      "POST PATCH /petitions/*",
      "PUT DELETE /synonyms/*",
      "PUT DELETE /authorities/*",
      "PUT DELETE /places/*",
      "/submissions/*",
      "/clerks/*",
    ],
    leavers: [(spare, spare.new_request("POST", "/logout", ""))],
  }
}

test "each route keeps citizens apart" with scenarios {
  set_time_limit(5m)
  access_test.run(with_catalog, set_up_customer, [
    :shared_reply("GET /petitions"),
    :shared("GET /petitions/:number"),
  ])
}

// This fails if a generated request breaks a rule in state.stet, causes a panic or gets a 500.
test "no sequence of requests breaks a rule" (seed: request_search.Seed) with scenarios {
  set_time_limit(5m)
  request_search.run(with_catalog, seed, set_up_customer)
}

test "an old session needs the password to delete the account" with scenarios {
  with_server(() => {
    ann = sign_up("ann")
    wait(day)
    expect ann.delete("/me").status() == 403
    expect ann.call("DELETE", "/me", `{"password":"ann password"}`).status() == 204
  })
}
