// Tries each limit through the routes, at its edge and just past it.
import json
import server/scenarios { anonymous }
import ./helpers { asking, begin, head_clerk, join, publish, say, say_aim, sign_up, submit }
import ./main { with_server }

test "each text's limit counts characters" with scenarios {
  with_server(() => {
    ann = sign_up("ann")
    for (field, limit) in [("action", 300), ("place", 120), ("actor", 120), ("details", 3_000)] {
      for (size, status) in [(limit, 201), (limit + 1, 400)] {
        var draft = json.object().put(field, "é".repeat(size))
        for other in ["action", "place", "actor"] {
          if other != field { draft = draft.put(other, "Anything") }
        }

        expect ann.post("/interviews", draft.finish()).status() == status
      }
    }

    _ = publish(head_clerk(), asking("Ban fireworks"))
    path = begin(ann, asking("Ban fireworks"))
    for (size, status) in [(500, 200), (501, 400)] {
      aim = json.object().put("about", "aim").put("petition", 1).put("answer", "different")
      expect ann.post("{path}/answers", aim.put("note", "é".repeat(size)).finish()).status()
        == status
    }
  })
}

fn phrases(count: Size) -> List<Text> { List.filled_by(count, n => "word{n}") }

test "a clerk's lists and ids have limits" with scenarios {
  with_server(() => {
    clerk = head_clerk()
    for (count, status) in [(50, 200), (51, 400)] {
      list = json.object().put("phrases", phrases(count))
      expect clerk.put("/synonyms/words", list.finish()).status() == status
    }

    for (count, status) in [(100, 200), (101, 400)] {
      entry =
        json.object().put("name", "Office").put("contact", "By post").put("topics", phrases(count))
      expect clerk.put("/authorities/office", entry.finish()).status() == status
    }

    for (size, status) in [(64, 200), (65, 404)] {
      expect clerk.put("/places/{"a".repeat(size)}", `{"name":"Hull"}`).status() == status
    }
  })
}

test "a page has 50 items, unless it's asked for 1 to 200" with scenarios {
  with_server(() => {
    (clerk, guest) = (head_clerk(), anonymous())
    for _ in 0..51 { _ = publish(clerk, asking("Ban fireworks")) }

    first = guest.get("/petitions")
    expect List.filled_by(first.int_at("items.size"), at => first.int_at("items.{at}.number"))
      == List.filled_by(50, at => 51 - at)
    last = guest.get("/petitions?from={first.text_at("next")}")
    expect last.int_at("items.size") == 1 and last.int_at("items.0.number") == 1
    expect last.json_at("next") == "null"

    expect [0, 1, 200, 201].map(limit => guest.get("/petitions?limit={limit}").status())
      == [400, 200, 200, 400]
  })
}

test "with 200 interviews she can still submit, and has to delete one to start another"
    with scenarios {
  with_server(() => {
    (ann, draft) = (sign_up("ann"), asking("Ban fireworks"))
    paths = List.filled_by(200, _ => begin(ann, draft))
    refused = ann.post("/interviews", json.encode(draft))
    expect refused.status() == 409
    expect refused.text_at("message") == "You have 200 interviews. Delete one to start another."

    expect submit(ann, paths[0]) == 200
    expect ann.delete(paths[1]).status() == 204
    expect ann.post("/interviews", json.encode(draft)).status() == 201
  })
}

test "with 100 aims she's told that her interview is full, and can still join" with scenarios {
  with_server(() => {
    (ann, clerk) = (sign_up("ann"), head_clerk())
    _ = publish(clerk, asking("Ban fireworks", "UK", "Councils"))
    path = begin(ann, asking("Ban fireworks", "UK", "Government"))
    for _ in 0..100 {
      number = publish(clerk, asking("Plant trees", "UK", "Government"))
      expect say_aim(ann, path, number, "different") == 200
    }

    expect ann.get("{path}/advice").text_at("next.text")
      == "You want “Government” to act. Would action by “Councils” do as well?"
    expect say(ann, path, "actor", "Councils", "yes") == 200
    advice = ann.get("{path}/advice")
    expect advice.text_at("next.type") == "submit"
    expect advice.text_at("next.text")
      == "This interview can't hold more answers. You can submit your draft, and a clerk will see how it compares."

    refused = ann.post("{path}/answers", `{"about":"aim","petition":1,"answer":"same"}`)
    expect refused.status() == 409 and refused.text_at("error") == "too_many_answers"
    expect join(ann, path, 1) == 200
  })
}
