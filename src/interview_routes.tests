import json
import tasks
import server/scenarios { TestClient, wait }
import ./helpers { asking, begin, head_clerk, join, publish, say, say_aim, sign_up, submit }
import ./main { with_server }

test "a citizen starts, rewords, lists and deletes her interviews" with scenarios {
  with_server(() => {
    ann = sign_up("ann")
    first = begin(ann, asking("Ban fireworks"))
    wait(1s)
    _ = begin(ann, asking("Plant trees"))
    expect ann.put("{first}/proposal", json.encode(asking("Ban loud fireworks"))).status() == 200
    expect ann.get(first).text_at("proposal.action") == "Ban loud fireworks"
    expect ann.get("/interviews").text_at("items.0.proposal.action") == "Plant trees"

    expect ann.delete(first).status() == 204
    expect ann.get(first).status() == 404 and ann.get("/interviews").int_at("items.size") == 1
  })
}

test "an interview is hidden from other citizens and from clerks" with scenarios {
  with_server(() => {
    path = begin(sign_up("ann"), asking("Ban fireworks"))
    for other in [sign_up("bo"), head_clerk()] {
      expect other.get(path).status() == 404 and other.delete(path).status() == 404
      expect other.put("{path}/proposal", json.encode(asking("Allow them"))).status() == 404
      expect other.get("/interviews").int_at("items.size") == 0
    }
  })
}

fn start_once(citizen: TestClient, i: Int) -> scenarios.Reply {
  citizen.with_header("idempotency-key", "key-{i}")
    .post("/interviews", json.encode(asking("Trees")))
}

test "whatever fails, an acknowledged interview is kept and a retry doesn't start another"
    with scenarios {
  with_server(() => {
    ann = sign_up("ann")
    replies = simulate(() => tasks.map_index(3, i => start_once(ann, i)))
    saved = ann.get("/interviews")
    for reply in replies {
      if reply.end is :status(201) { expect saved.contains(reply.text_at("id")) }
    }

    expect tasks.map_index(3, i => start_once(ann, i)).all(reply => reply.status() == 201)
    expect ann.get("/interviews").int_at("items.size") == 3
  })
}

test "answers are checked and saved" with scenarios {
  with_server(() => {
    ann = sign_up("ann")
    path = begin(ann, asking("Ban fireworks"))
    expect say_aim(ann, path, 1, "same") == 400
    _ = publish(head_clerk(), asking("Never ban fireworks"))
    expect say_aim(ann, path, 1, "yes") == 400
    expect say_aim(ann, path, 1, "opposite") == 200
    expect say_aim(ann, path, 1, "same") == 409

    expect say(ann, path, "topic", "the", "no") == 400
    saved = ann.post("{path}/answers", `{"about":"place","subject":"York","answer":"no"}`)
    expect saved.json_at("aims") == `[{"petition":1,"answer":"opposite","note":""}]`
    expect saved.json_at("facts") == `[{"about":"place","subject":"York","answer":"no"}]`
  })
}

test "opposition wins over answers that are sent at the same time" with scenarios {
  with_server(() => {
    ann = sign_up("ann")
    _ = publish(head_clerk(), asking("Never ban fireworks"))
    path = begin(ann, asking("Ban fireworks"))
    aims = ["same", "opposite", "different"]
    _ = simulate(only: [], () => tasks.map_index(3, i => say_aim(ann, path, 1, aims[i])))
    expect ann.get(path).text_at("aims.0.answer") == "opposite"
  })
}

test "she can join an open petition, unless she has said that it opposes her" with scenarios {
  with_server(() => {
    (ann, clerk) = (sign_up("ann"), head_clerk())
    for _ in 0..3 { _ = publish(clerk, asking("Ban fireworks")) }
    path = begin(ann, asking("Ban fireworks"))
    expect say_aim(ann, path, 1, "opposite") == 200
    expect clerk.patch("/petitions/2", `{"is_open":false}`).status() == 200
    expect [1, 2, 4, 3].map(petition => join(ann, path, petition)) == [409, 409, 400, 200]
    expect ann.get(path).json_at("outcome") == `{"type":"join","petition":3}`
    expect ann.get("{path}/advice").text_at("next.type") == "finished"
    expect submit(ann, path) == 409
  })
}

test "a referral outlasts the authority's entry" with scenarios {
  with_server(() => {
    (ann, clerk) = (sign_up("ann"), head_clerk())
    path = begin(ann, asking("Fix potholes"))
    ending = `{"type":"approach","authority":"leeds"}`
    expect ann.post("{path}/outcome", ending).status() == 400
    expect clerk.put("/authorities/leeds", helpers.leeds_council).status() == 200
    expect ann.post("{path}/outcome", ending).status() == 200
    expect clerk.delete("/authorities/leeds").status() == 204
    expect ann.get(path).text_at("outcome.contact") == "Civic Hall"
  })
}

test "a word-for-word copy of a petition can be submitted, whatever she has said of it"
    with scenarios {
  with_server(() => {
    ann = sign_up("ann")
    _ = publish(head_clerk(), asking("Ban fireworks"))
    for aim in ["", "same", "opposite", "different"] {
      path = begin(ann, asking("Ban fireworks"))
      if aim != "" { expect say_aim(ann, path, 1, aim) == 200 }
      expect ann.post("{path}/outcome", `{"type":"submit"}`).text_at("outcome.type") == "submit"
    }
  })
}

test "when joining races with opposing, only one succeeds" with scenarios {
  with_server(() => {
    ann = sign_up("ann")
    _ = publish(head_clerk(), asking("Never ban fireworks"))
    path = begin(ann, asking("Ban fireworks"))
    statuses = simulate(only: [], () => tasks.map_index(2, i => {
      if i == 0 { join(ann, path, 1) } else { say_aim(ann, path, 1, "opposite") }
    }))

    expect statuses.sorted() == [200, 409]
  })
}

test "nobody else can answer for her or end her interview" with scenarios {
  with_server(() => {
    (ann, bo, clerk) = (sign_up("ann"), sign_up("bo"), head_clerk())
    _ = publish(clerk, asking("Ban fireworks"))
    expect clerk.put("/authorities/leeds", helpers.leeds_council).status() == 200
    path = begin(ann, asking("Ban fireworks"))
    for (client, status) in [(bo, 404), (clerk, 404), (ann, 200)] {
      expect say_aim(client, path, 1, "same") == status
      for about in ["topic", "place", "actor", "authority"] {
        expect say(client, path, about, "leeds", "no") == status
      }

      expect submit(client, path) == status
    }
  })
}
