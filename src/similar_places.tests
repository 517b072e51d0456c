// Places whose names have the same words, and that only the map tells apart.
import json
import server/scenarios { TestClient }
import ./helpers { asking, begin, head_clerk, publish, put_place, say_aim, sign_up }
import ./main { with_server }
import ./proposal { Proposal }

fn library_in(place: Str) -> Proposal { asking("Save the library", place, "Government") }

// Runs a scene with `hers` in Somerset and `other` in London, and gives it a clerk.
fn with_towns(hers: Str, other: Str, scene: fn(TestClient)) {
  with_server(() => {
    clerk = head_clerk()
    expect put_place(clerk, "UK", none) == 200
    for county in ["Somerset", "London"] { expect put_place(clerk, county, "uk") == 200 }
    for (id, name, within) in [("hers", hers, "somerset"), ("other", other, "london")] {
      entry = json.object().put("name", name).put("within", within)
      expect clerk.put("/places/{id}", entry.finish()).status() == 200
    }

    for place in [other, "Somerset", hers] { _ = publish(clerk, library_in(place)) }
    for (id, name, place) in [("a", "Bexley", other), ("b", "Somerset", "Somerset")] {
      entry = json.object().put("name", "{name} Council").put("contact", "By post")
      body = entry.put("topics", ["library"]).put("places", [place]).finish()
      expect clerk.put("/authorities/{id}", body).status() == 200
    }

    scene(clerk)
  })
}

// Each match's number, `place_is` and `same_place`.
fn placed(citizen: TestClient, path: Str) -> Text {
  advice = citizen.get("{path}/advice")
  List
    .filled_by(advice.int_at("matches.size"), at => {
      number = advice.int_at("matches.{at}.petition.number")
      "{number} {advice.text_at("matches.{at}.place_is")} {advice.json_at("matches.{at}.same_place")}"
    })
    .join(", ")
}

fn say_no(citizen: TestClient, path: Str, about: Str, subject: Str) {
  body = json.object().put("about", about).put("subject", subject).put("answer", "no").finish()
  expect citizen.post("{path}/answers", body).status() == 200
}

test "two towns on the map are told apart, however alike their names" with scenarios {
  (hers, other, is_listed) = each(
    ("Wells", "Welling", false),
    ("Wells", "Welling", true),
    ("Norton", "Over Norton", false),
    ("London Road, Oxford", "Oxford Road, London", false),
  )

  with_towns(hers, other, clerk => {
    if is_listed {
      list = json.object().put("phrases", [hers, other]).finish()
      expect clerk.put("/synonyms/towns", list).status() == 200
    }

    ann = sign_up("ann")
    path = begin(ann, library_in(hers.lower_ascii()))
    expect placed(ann, path) == "3 same true, 2 wider false, 1 elsewhere false"

    say_no(ann, path, "place", other)
    for number in [3, 2] {
      advice = ann.get("{path}/advice")
      expect advice.text_at("next.about") == "aim" and advice.int_at("next.petition") == number
      expect say_aim(ann, path, number, "different") == 200
    }

    advice = ann.get("{path}/advice")
    expect advice.text_at("next.about") == "authority" and advice.text_at("next.subject") == "b"
    say_no(ann, path, "authority", "b")
    expect ann.get("{path}/advice").text_at("next.type") == "submit"
  })
}

test "spelling doesn't part two towns unless both are on the map" with scenarios {
  with_towns("Wells", "Welling", clerk => {
    expect clerk.delete("/places/hers").status() == 204
    ann = sign_up("ann")
    expect placed(ann, begin(ann, library_in("Wells")))
      == "1 same true, 3 same true, 2 elsewhere false"
  })
}
