// Tests of the whole server, on a simulated network, disk and clock. Each module of routes has its
// own scenes beside it.
import json
import server/access_test { Customer }
import server/request_search
import server/scenarios { day, wait }
import ./helpers { asking, begin, head_clerk, log_in, publish, say_aim, sign_up }

pub fn with_server(scene: fn()) {
  scenarios.run(
    main,
    settings: ["HEAD_CLERK_NAME=head", "HEAD_CLERK_PASSWORD=head password"],
    scene,
  )
}

// The catalog is everyone's, so it's filled once for each server.
fn with_catalog(scene: fn()) {
  with_server(() => {
    clerk = head_clerk()
    for action in ["Never ban fireworks", "Tax fireworks"] { _ = publish(clerk, asking(action)) }
    duplicate = publish(clerk, asking("Put a tax on fireworks"))
    expect helpers.mark(clerk, duplicate, 2) == 200
    expect clerk.put("/synonyms/ban", `{"phrases":["ban","prohibit"]}`).status() == 200
    expect clerk.put("/authorities/leeds", helpers.leeds_council).status() == 200
    helpers.enter_map(clerk)
    scene()
  })
}

// A customer is one citizen. The tests that use this find each route by themselves.
fn set_up_customer(name: Str) -> Customer {
  (citizen, spare, clerk) = (sign_up(name), log_in(name), head_clerk())
  path = begin(citizen, asking("Ban fireworks near {name}"))

  // This has to be her first answer. The access test makes the other kinds from that one, and can't
  // guess an authority's id.
  refusal = `{"about":"authority","subject":"leeds","answer":"no"}`
  expect citizen.post("{path}/answers", refusal).status() == 200

  expect say_aim(citizen, path, 1, "opposite") == 200
  note = `{"about":"aim","petition":2,"answer":"different","note":"Mine is about noise"}`
  expect citizen.post("{path}/answers", note).status() == 200
  for about in ["topic", "place", "actor", "part"] {
    subject = if about == "part" { "England" } else { "York" }
    fact = json.object().put("about", about).put("subject", subject).put("answer", "yes").finish()
    expect citizen.post("{path}/answers", fact).status() == 200
  }

  for ending in [`{"type":"join","petition":2}`, `{"type":"approach","authority":"leeds"}`] {
    ended = begin(citizen, asking("Fix the potholes near {name}"))
    expect citizen.post("{ended}/outcome", ending).status() == 200
  }

  expect helpers.submit(citizen, begin(citizen, asking("Plant trees near {name}"))) == 200

  Customer {
    people: [citizen],
    staff: [clerk],
    staff_only: [
      "POST PATCH /petitions/*",
      "PUT DELETE /synonyms/*",
      "PUT DELETE /authorities/*",
      "PUT DELETE /places/*",
      "/submissions/*",
      "/clerks/*",
    ],
    leavers: [(spare, spare.new_request("POST", "/logout", ""))],
  }
}

test "each route keeps citizens apart" with scenarios {
  set_time_limit(5m)
  access_test.run(with_catalog, set_up_customer, [
    :shared_reply("GET /petitions"),
    :shared("GET /petitions/:number"),
  ])
}

// This fails if a generated request breaks a rule in state.stet, causes a panic or gets a 500.
test "no sequence of requests breaks a rule" (seed: request_search.Seed) with scenarios {
  set_time_limit(5m)
  request_search.run(with_catalog, seed, set_up_customer)
}

test "an old session needs the password to delete the account" with scenarios {
  with_server(() => {
    ann = sign_up("ann")
    wait(day)
    expect ann.delete("/me").status() == 403
    expect ann.call("DELETE", "/me", `{"password":"ann password"}`).status() == 204
  })
}
