import server/scenarios { anonymous }
import server/two_worlds
import ./helpers { asking, begin, head_clerk, publish, say_aim, sign_up }
import ./main { with_server }

test "advice compares her draft with each match, and shows her answers" with scenarios {
  with_server(() => {
    ann = sign_up("ann")
    _ = publish(head_clerk(), asking("Do not ban fireworks"))
    path = begin(ann, asking("Ban loud fireworks"))
    expect ann.get("{path}/advice").json_at("matches.0.only_in_draft") == `["loud"]`
    expect ann.get("{path}/advice").json_at("matches.0.aim") == "null"
    expect say_aim(ann, path, 1, "opposite") == 200
    expect ann.get("{path}/advice").text_at("matches.0.aim") == "opposite"
    expect sign_up("bo").get("{path}/advice").status() == 404
  })
}

// Bo's two matches are tied, so counting Ann's draft towards either word would reorder them.
test "nobody else can tell that Ann has a draft" with scenarios {
  set_time_limit(5m)
  two_worlds.run(with_server, worlds => {
    (ann, bo, clerk) = (sign_up("ann"), sign_up("bo"), head_clerk())
    for action in ["Ban fireworks", "Ban lanterns"] { _ = publish(clerk, asking(action)) }
    path = begin(bo, asking("Ban fireworks and lanterns"))
    _ = worlds.secretly(
      owner: ann,
      outsiders: [bo, clerk, anonymous()],
      () => ann.post("/interviews", json.encode(asking("Ban fireworks"))),
    )
    worlds.also_get(["{path}/advice", "/matches?action=fireworks+lanterns"])
  })
}
