import tasks
import server/scenarios { anonymous, wait }
import ./helpers {
  approval, asking, begin, decline_for, for_clerks, head_clerk, publish, rule_on, say_aim, sign_up,
  submit, submitted,
}
import ./main { with_server }

test "clerks see a draft from when it's submitted until it's withdrawn" with scenarios {
  with_server(() => {
    (ann, clerk) = (sign_up("ann"), head_clerk())
    _ = publish(clerk, asking("Ban fireworks"))
    path = begin(ann, asking("Ban loud fireworks"))
    expect say_aim(ann, path, 1, "different") == 200
    expect clerk.get(for_clerks(path)).status() == 404 and rule_on(clerk, path, approval) == 404
    expect clerk.get("/submissions").int_at("items.size") == 0

    expect submit(ann, path) == 200
    review = clerk.get(for_clerks(path))
    expect review.text_at("draft.outcome.reason") == "Mine goes further"
    expect review.text_at("comparison.0.aim") == "different"
    expect review.json_at("comparison.0.only_in_draft") == `["loud"]`
    expect ann.get(for_clerks(path)).status() == 403 and rule_on(ann, path, approval) == 403

    expect ann.delete(path).status() == 204
    expect clerk.get(for_clerks(path)).status() == 404
  })
}

test "a clerk reads the comparison that she saw, and she reads the clerk's reason" with scenarios {
  with_server(() => {
    (ann, clerk) = (sign_up("ann"), head_clerk())
    _ = publish(clerk, asking("Ban garden fireworks", "England", "Councils"))
    path = begin(ann, asking("Ban loud fireworks"))
    actor = `{"about":"actor","subject":"Councils","answer":"no"}`
    for body in [
      `{"about":"aim","petition":1,"answer":"different","note":"Mine is about noise"}`,
      actor,
    ] {
      expect ann.post("{path}/answers", body).status() == 200
    }

    advice = ann.get("{path}/advice")
    for (field, value) in [
      ("score", "98"),
      ("shared", `["Ban","fireworks","England"]`),
      ("only_in_draft", `["loud"]`),
      ("only_in_petition", `["garden"]`),
      ("same_place", "true"),
      ("same_actor", "false"),
      ("note", `"Mine is about noise"`),
    ] {
      expect advice.json_at("matches.0.{field}") == value
    }

    expect advice.json_at("matches.0.facts") == "[{actor}]"
    expect submit(ann, path) == 200
    expect clerk.get(for_clerks(path)).json_at("comparison") == advice.json_at("matches")

    expect rule_on(clerk, path, `{"type":"decline","reason":"This is a matter for councils"}`)
      == 200
    expect ann.get(path).text_at("outcome.declined.reason") == "This is a matter for councils"
  })
}

test "a draft is matched only once it's published, and then outlasts her account" with scenarios {
  with_server(() => {
    (ann, bo, clerk) = (sign_up("ann"), sign_up("bo"), head_clerk())
    anns = submitted(ann, asking("Ban fireworks"))
    wait(1s)
    bos = submitted(bo, asking("Ban all fireworks"))
    expect clerk.get("/submissions").text_at("items.0.proposal.action") == "Ban fireworks"
    expect clerk.get(for_clerks(bos)).int_at("comparison.size") == 0

    expect rule_on(clerk, anns, approval) == 200
    expect ann.get(anns).int_at("outcome.published_as") == 1
    expect clerk.get("/submissions").int_at("items.size") == 1
    expect clerk.get(for_clerks(bos)).int_at("comparison.0.petition.number") == 1
    expect clerk.get(for_clerks(anns)).int_at("comparison.size") == 0

    expect ann.delete("/me").status() == 204
    wait(1m)
    expect clerk.get(for_clerks(anns)).status() == 404
    expect anonymous().get("/petitions/1").text_at("proposal.action") == "Ban fireworks"
  })
}

test "a draft whose details have no spaces can be published" with scenarios {
  with_server(() => {
    ann = sign_up("ann")
    path = begin(ann, asking("Ban fireworks", details: "花火を禁止して".repeat(400)))
    expect submit(ann, path) == 200
    expect rule_on(head_clerk(), path, approval) == 200
  })
}

// The matches are tied, so counting Ann's draft towards either word would reorder them.
test "another submitted draft changes nothing in a clerk's comparison" with scenarios {
  with_server(() => {
    clerk = head_clerk()
    for action in ["Ban fireworks", "Ban lanterns"] { _ = publish(clerk, asking(action)) }
    review = for_clerks(submitted(sign_up("bo"), asking("Ban fireworks and lanterns")))
    alone = clerk.get(review)
    expect alone.int_at("comparison.size") == 2

    _ = submitted(sign_up("ann"), asking("Ban fireworks"))
    expect clerk.get(review).body == alone.body
  })
}

test "a clerk who declines can't send her to an opposing or a closed petition" with scenarios {
  with_server(() => {
    (ann, clerk) = (sign_up("ann"), head_clerk())
    for _ in 0..3 { _ = publish(clerk, asking("Ban fireworks")) }
    expect clerk.patch("/petitions/2", `{"is_open":false}`).status() == 200
    path = begin(ann, asking("Ban fireworks"))
    expect say_aim(ann, path, 1, "opposite") == 200 and submit(ann, path) == 200
    expect rule_on(clerk, path, `{"type":"decline","reason":" "}`) == 400

    statuses = [1, 2, 4, 3].map(number => decline_for(clerk, path, number).status())
    expect statuses == [409, 409, 400, 200]
    expect ann.get(path).json_at("outcome.declined")
      == `{"reason":"We have this one","join_instead":3}`
    expect rule_on(clerk, path, approval) == 409 and clerk.get("/petitions/4").status() == 404
  })
}

test "whatever fails, clerks who act at once publish a draft exactly once" with scenarios {
  with_server(() => {
    (ann, clerk) = (sign_up("ann"), head_clerk())
    path = submitted(ann, asking("Ban fireworks"))
    decision = "{for_clerks(path)}/decision"
    replies = simulate(() => tasks.map_index(2, _ => clerk.post(decision, approval)))
    acknowledged = replies.count(reply => reply.end is :status(200))
    expect acknowledged + Int(rule_on(clerk, path, approval) == 200) <= 1
    expect clerk.get("/petitions").int_at("items.size") == 1
    expect ann.get(path).int_at("outcome.published_as") == 1
  })
}
