import json
import server/scenarios { TestClient, anonymous }
import server/two_worlds
import ./helpers {
  asking, begin, for_clerks, head_clerk, placed, potholes_in, publish, say, say_aim, sign_up,
  six_places, towns,
}
import ./main { with_map, with_server }

test "advice compares her draft with each match, and shows her answers" with scenarios {
  with_server(() => {
    ann = sign_up("ann")
    _ = publish(head_clerk(), asking("Do not ban fireworks"))
    path = begin(ann, asking("Ban loud fireworks"))
    expect ann.get("{path}/advice").json_at("matches.0.only_in_draft") == `["loud"]`
    expect ann.get("{path}/advice").json_at("matches.0.aim") == "null"
    expect say_aim(ann, path, 1, "opposite") == 200
    expect ann.get("{path}/advice").text_at("matches.0.aim") == "opposite"
    expect sign_up("bo").get("{path}/advice").status() == 404
  })
}

// Answers the next question as a client would, from what the advice says, and returns its text.
fn answer_next(citizen: TestClient, path: Str, answer: Str) -> Text {
  advice = citizen.get("{path}/advice")
  expect advice.json_at("next.choices").contains(json.quote(answer))
  about = advice.text_at("next.about")
  body = json.object().put("about", about).put("answer", answer)
  sent = if about == "aim" {
    body.put("petition", advice.int_at("next.petition")).finish()
  } else {
    body.put("subject", advice.text_at("next.subject")).finish()
  }

  expect citizen.post("{path}/answers", sent).status() == 200
  advice.text_at("next.text")
}

test "an interview leads past an opposing petition, which rewording doesn't bring back"
    with scenarios {
  with_server(() => {
    (ann, clerk) = (sign_up("ann"), head_clerk())
    _ = publish(clerk, asking("Do not ban fireworks", "Leeds"))
    _ = publish(clerk, asking("Prohibit fireworks"))
    path = begin(ann, asking("Ban fireworks", "Leeds"))
    expect answer_next(ann, path, "opposite").starts_with("Petition 1 says “Do not ban fireworks”.")
    expect answer_next(ann, path, "yes")
      == "You named “Leeds”. Would a petition about “England” cover the place you mean?"
    _ = answer_next(ann, path, "same")
    advice = ann.get("{path}/advice")
    expect advice.text_at("next.type") == "join" and advice.int_at("next.petition") == 2

    reworded = json.encode(asking("Do not ban fireworks", "Leeds"))
    expect ann.put("{path}/proposal", reworded).status() == 200
    _ = answer_next(ann, path, "no")
    expect ann.get("{path}/advice").text_at("next.type") == "submit"
  })
}

test "a question about a topic takes no side, so she can find a petition against it"
    with scenarios {
  with_server(() => {
    (ann, clerk) = (sign_up("ann"), head_clerk())
    for action in ["Ban fireworks", "Do not ban fireworks", "Tax fireworks"] {
      _ = publish(clerk, asking(action))
    }

    path = begin(ann, asking("Keep fireworks legal"))
    expect answer_next(ann, path, "yes")
      .ends_with("“Ban”. Is yours about that too, either for or against?")
    for aim in ["opposite", "same"] { _ = answer_next(ann, path, aim) }
    advice = ann.get("{path}/advice")
    expect advice.text_at("next.type") == "join" and advice.int_at("next.petition") == 2
  })
}

test "she is referred to an authority that she accepts, while it's listed" with scenarios {
  with_server(() => {
    (ann, clerk) = (sign_up("ann"), head_clerk())
    path = begin(ann, asking("Fix the potholes", "Leeds"))
    expect say(ann, path, "authority", "leeds", "yes") == 400
    expect clerk.put("/authorities/leeds", helpers.leeds_council).status() == 200
    expect answer_next(ann, path, "yes").starts_with("Leeds Council may deal with this.")
    advice = ann.get("{path}/advice")
    expect advice.text_at("next.type") == "approach"
      and advice.text_at("next.contact") == "Civic Hall"

    expect clerk.delete("/authorities/leeds").status() == 204
    expect ann.get("{path}/advice").text_at("next.type") == "submit"
  })
}

test "a subject is accepted as the question gave it, however it was written" with scenarios {
  with_server(() => {
    (ann, clerk) = (sign_up("ann"), head_clerk())
    odd = "Fireworks ‘cafe\u{301}’s’ {"𝐀".repeat(280)}"
    for place in [" here ", "\"🎆\""] { _ = publish(clerk, asking(odd, place, "é".repeat(120))) }
    _ = publish(clerk, asking("Fireworks"))
    path = begin(ann, asking("Fireworks"))

    var asked = List<Text>()
    while asked.size < 10 and ann.get("{path}/advice").text_at("next.type") == "question" {
      about = ann.get("{path}/advice").text_at("next.about")
      _ = answer_next(ann, path, if about == "aim" { "different" } else { "unsure" })
      asked.push(about)
    }

    expect asked.join(" ") == "actor topic topic aim place aim place aim"
  })
}

test "a draft about a GP is asked about a petition for GPs" with scenarios {
  with_server(() => {
    ann = sign_up("ann")
    _ = publish(head_clerk(), asking("Recruit more GPs", "UK", "Government"))
    path = begin(ann, asking("Let everyone see a GP within a week", "UK", "Government"))
    advice = ann.get("{path}/advice")
    expect advice.int_at("matches.size") == 1 and advice.json_at("matches.0.is_close") == "true"
    expect advice.json_at("matches.0.shared") == `["GP","UK","Government"]`
    expect advice.text_at("next.about") == "aim" and advice.int_at("next.petition") == 1
  })
}

test "she isn't asked whether MPs would do as well as an MP" with scenarios {
  with_server(() => {
    ann = sign_up("ann")
    _ = publish(head_clerk(), asking("Ban MPs from having second jobs", "UK", "MPs"))
    path = begin(ann, asking("An MP should not have a second job", "UK", "MP"))
    advice = ann.get("{path}/advice")
    expect advice.json_at("matches.0.same_actor") == "true"
    expect advice.json_at("matches.0.only_in_draft") == "[]"
    expect advice.json_at("matches.0.only_in_petition") == `["Ban"]`
    expect advice.text_at("next.about") == "aim" and advice.int_at("next.petition") == 1
  })
}

test "an authority for taxis is offered for a draft about a taxi" with scenarios {
  with_server(() => {
    ann = sign_up("ann")
    council = `{"name":"Leeds City Council","contact":"Hall","topics":["taxis"],"places":["Leeds"]}`
    expect head_clerk().put("/authorities/leeds", council).status() == 200
    path = begin(ann, asking("Put a camera in every taxi", "Leeds", "Government"))
    advice = ann.get("{path}/advice")
    expect advice.text_at("next.type") == "question"
    expect advice.text_at("next.about") == "authority" and advice.text_at("next.subject") == "leeds"
  })
}

// The numbers of the petitions in a reply's list of matches.
fn listed(client: TestClient, path: Str, field: Str = "matches") -> List<Int> {
  reply = client.get(path)
  List.filled_by(reply.int_at("{field}.size"), i => reply.int_at("{field}.{i}.petition.number"))
}

// The scene is given Ann, and the path of her interview about potholes in Carlisle.
fn with_potholes(scene: fn(TestClient, Str)) {
  with_server(() => {
    (ann, clerk) = (sign_up("ann"), head_clerk())
    for proposal in helpers.pothole_petitions() { _ = publish(clerk, proposal) }
    scene(ann, begin(ann, potholes_in("Carlisle")))
  })
}

fn rule_out_towns(citizen: TestClient, path: Str) {
  for town in towns {
    expect answer_next(citizen, path, "no").contains("about “{town}” cover")
  }
}

const one_to_eleven: List<Int> = List.filled_by(11, i => i + 1)

const none_left = "None of the best matches is left. You can submit your draft, and a clerk will see how it compares."

test "once she has ruled out the ten, she's led to an eleventh that has her words" with scenarios {
  with_potholes((ann, path) => {
    expect listed(ann, "{path}/advice") == one_to_eleven
    rule_out_towns(ann, path)
    expect answer_next(ann, path, "yes").contains("about “England” cover")
    expect answer_next(ann, path, "same").starts_with("Petition 11 says")
    advice = ann.get("{path}/advice")
    expect advice.text_at("next.type") == "join" and advice.int_at("next.petition") == 11
  })
}

test "an eleventh that opposes her is listed once, and she's advised to submit" with scenarios {
  with_potholes((ann, path) => {
    rule_out_towns(ann, path)
    for answer in ["yes", "opposite"] { _ = answer_next(ann, path, answer) }
    expect listed(ann, "{path}/advice") == one_to_eleven
    advice = ann.get("{path}/advice")
    expect advice.text_at("next.type") == "submit" and advice.text_at("next.text") == none_left
  })
}

test "an earlier no sets the eleventh aside too" with scenarios {
  with_potholes((ann, path) => {
    expect say(ann, path, "place", "England", "no") == 200
    rule_out_towns(ann, path)
    expect ann.get("{path}/advice").text_at("next.text") == none_left
  })
}

test "the clerk sees the eleventh, and the public search keeps to ten" with scenarios {
  with_potholes((ann, path) => {
    expect helpers.submit(ann, path) == 200
    expect listed(head_clerk(), for_clerks(path), "comparison") == one_to_eleven
    search = "/matches?action=Fix+potholes&place=Carlisle&actor=Government"
    expect listed(anonymous(), search) == one_to_eleven[..10]
  })
}

fn search_in(place: Str) -> Text {
  "/matches?action=Fix+potholes&place={place}&actor=Government"
}

test "she, the search and the clerk are all told where each match is" with scenarios {
  with_map(six_places, clerk => {
    ann = sign_up("ann")
    expected = "1 same, 4 wider, 5 narrower, 6 unknown, 2 elsewhere, 3 elsewhere"
    path = begin(ann, potholes_in("Leeds"))
    expect placed(ann, "{path}/advice") == expected
    expect placed(anonymous(), search_in("Leeds")) == expected
    expect helpers.submit(ann, path) == 200
    expect placed(clerk, for_clerks(path), "comparison") == expected
  })
}

test "a change to the map or the synonyms applies to an interview that has begun" with scenarios {
  with_map(six_places, clerk => {
    ann = sign_up("ann")
    britain = begin(ann, potholes_in("Britain"))
    expect placed(ann, "{britain}/advice").contains("4 unknown")
    expect clerk.put("/synonyms/uk", `{"phrases":["UK","Britain"]}`).status() == 200
    expect placed(ann, "{britain}/advice").contains("4 narrower")

    leeds = begin(ann, potholes_in("Leeds"))
    expect clerk.put("/places/york-2", `{"name":"York","within":"wales"}`).status() == 200
    expect placed(ann, "{leeds}/advice")
      == "1 same, 2 unknown, 4 wider, 5 narrower, 6 unknown, 3 elsewhere"
    expect placed(ann, "{begin(ann, potholes_in("York"))}/advice").starts_with("2 same,")
  })
}

// The scene is given Ann and her interview about Carlisle. England's petition follows fifty towns'.
fn with_fifty_towns(scene: fn(TestClient, Str)) {
  fifty = List.filled_by(50, i => "Town{i}")
  with_map(fifty + ["England"], clerk => {
    ann = sign_up("ann")
    for town in fifty { expect helpers.put_place(clerk, town, "england") == 200 }
    scene(ann, begin(ann, potholes_in("Carlisle")))
  })
}

test "fifty other towns don't keep England's petition from her" with scenarios {
  with_fifty_towns((ann, path) => {
    expected = List.filled_by(50, i => if i == 0 { 51 } else { i })
    expect listed(ann, "{path}/advice") == expected
    expect listed(anonymous(), search_in("Carlisle")) == expected[..10]
  })
}

test "she's asked at once about England's petition, and never about the fifty towns"
    with scenarios {
  (aim, ending) = each(("same", "join"), ("opposite", "submit"))
  with_fifty_towns((ann, path) => {
    expect answer_next(ann, path, aim).starts_with("Petition 51 says")
    advice = ann.get("{path}/advice")
    expect advice.text_at("next.type") == ending
    if ending == "join" { expect advice.int_at("next.petition") == 51 }
  })
}

test "her own answers beat the map, and leave the order as it was" with scenarios {
  with_map(six_places, _ => {
    ann = sign_up("ann")
    path = begin(ann, potholes_in("Carlisle"))
    expect listed(ann, "{path}/advice") == [4, 6, 1, 2, 3, 5]
    for (place, answer) in [("England", "no"), ("Narnia", "no"), ("York", "yes")] {
      expect say(ann, path, "place", place, answer) == 200
    }

    expect listed(ann, "{path}/advice") == [4, 6, 1, 2, 3, 5]
    expect ann.get("{path}/advice").text_at("next.text").starts_with("Petition 2 says")
    expect say_aim(ann, path, 3, "same") == 200
    advice = ann.get("{path}/advice")
    expect advice.text_at("next.type") == "join" and advice.int_at("next.petition") == 3
    expect ann.post("{path}/outcome", `{"type":"join","petition":3}`).status() == 200
  })
}

test "her answer about a part of her place is kept, shown, changed and forgotten like any other"
    with scenarios {
  with_map(six_places, _ => {
    ann = sign_up("ann")
    path = begin(ann, potholes_in("UK"))
    asked = ann.get("{path}/advice")
    expect asked.text_at("next.about") == "part" and asked.text_at("next.subject") == "UK"
    expect asked.json_at("next.bears_on") == "[1,2,3,4,5]"
    for other in ["Wales", "uk"] { expect say(ann, path, "part", other, "no") == 400 }
    expect answer_next(ann, path, "no")
      == "Some similar petitions cover only part of “UK”. Would one of those do?"

    (advice, no) = (ann.get("{path}/advice"), `[{"about":"part","subject":"UK","answer":"no"}]`)
    expect advice.text_at("next.subject") == "Narnia" and ann.get(path).json_at("facts") == no
    expect advice.json_at("matches.4.facts") == no and advice.json_at("matches.5.facts") == "[]"

    expect say(ann, path, "part", "UK", "yes") == 200 and ann.get(path).int_at("facts.size") == 1
    expect ann.get("{path}/advice").text_at("next.subject") == "Leeds"

    reworded = json.encode(asking("Fix all potholes", "UK", "Government"))
    expect ann.put("{path}/proposal", reworded).status() == 200
    expect ann.get("{path}/advice").text_at("next.about") == "part"
  })
}

// The second place is an accent alone, which is spelled like no place at all once it's folded.
test "to a search with no place, every place is unknown" with scenarios {
  with_map(["Leeds", "\u{301}"], _ => {
    expect placed(anonymous(), search_in("")) == "1 unknown, 2 unknown"
  })
}

// Bo's two matches are tied, so counting Ann's draft towards either word would reorder them.
test "nobody else can tell that Ann has a draft, and only clerks that she has submitted one"
    with scenarios {
  set_time_limit(5m)
  is_submitted = each(false, true)
  two_worlds.run(with_server, worlds => {
    (ann, bo, clerk) = (sign_up("ann"), sign_up("bo"), head_clerk())
    for action in ["Ban fireworks", "Ban lanterns"] { _ = publish(clerk, asking(action)) }
    path = begin(bo, asking("Ban fireworks and lanterns"))
    waiting = helpers.submitted(bo, asking("Ban fireworks and lanterns"))
    outsiders: List<TestClient> = if is_submitted {
      [bo, anonymous()]
    } else {
      [bo, clerk, anonymous()]
    }

    _ = worlds.secretly(owner: ann, outsiders: outsiders, () => {
      started = ann.post("/interviews", json.encode(asking("Ban fireworks")))
      if is_submitted {
        expect helpers.submit(ann, "/interviews/{started.text_at("id")}") == 200
      }

      started
    })

    worlds.also_get(["{path}/advice", for_clerks(waiting), "/matches?action=fireworks+lanterns"])
  })
}
