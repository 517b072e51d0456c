// Places whose names have the same words, and that only the map tells apart.
import json
import server/scenarios { TestClient }
import ./advisor
import ./catalog { Catalog }
import ./comparison
import ./helpers {
  asking, authority, begin, head_clerk, placed, publish, put_place, say, say_aim, sign_up,
}
import ./interview { Choice, Fact, Interview, Verdict }
import ./main { with_server }
import ./places { Place }
import ./proposal { Proposal }
import ./thesaurus { Synonyms }

fn library_in(place: Str) -> Proposal { asking("Save the library", place, "Government") }

// Runs a scene with `hers` in Somerset and `other` in London, and gives it a clerk.
fn with_towns(hers: Str, other: Str, scene: fn(TestClient)) {
  with_server(() => {
    clerk = head_clerk()
    expect put_place(clerk, "UK", none) == 200
    for county in ["Somerset", "London"] { expect put_place(clerk, county, "uk") == 200 }
    for (id, name, within) in [("hers", hers, "somerset"), ("other", other, "london")] {
      entry = json.object().put("name", name).put("within", within)
      expect clerk.put("/places/{id}", entry.finish()).status() == 200
    }

    for place in [other, "Somerset", hers] { _ = publish(clerk, library_in(place)) }
    for (id, name, place) in [("a", "Bexley", other), ("b", "Somerset", "Somerset")] {
      entry = json.object().put("name", "{name} Council").put("contact", "By post")
      body = entry.put("topics", ["library"]).put("places", [place]).finish()
      expect clerk.put("/authorities/{id}", body).status() == 200
    }

    scene(clerk)
  })
}

// Each match's `same_place`.
fn same_places(advice: scenarios.Reply) -> Text {
  List
    .filled_by(advice.int_at("matches.size"), i => advice.json_at("matches.{i}.same_place"))
    .join(", ")
}

test "two towns on the map are told apart, however alike their names" with scenarios {
  (hers, other, is_listed) = each(
    ("Wells", "Welling", false),
    ("Wells", "Welling", true),
    ("Norton", "Over Norton", false),
    ("London Road, Oxford", "Oxford Road, London", false),
  )

  with_towns(hers, other, clerk => {
    if is_listed {
      list = json.object().put("phrases", [hers, other]).finish()
      expect clerk.put("/synonyms/towns", list).status() == 200
    }

    ann = sign_up("ann")
    path = begin(ann, library_in(hers.lower_ascii()))
    expect placed(ann, "{path}/advice") == "3 same, 2 wider, 1 elsewhere"
    expect same_places(ann.get("{path}/advice")) == "true, false, false"

    expect say(ann, path, "place", other, "no") == 200
    for number in [3, 2] {
      advice = ann.get("{path}/advice")
      expect advice.text_at("next.about") == "aim" and advice.int_at("next.petition") == number
      expect say_aim(ann, path, number, "different") == 200
    }

    advice = ann.get("{path}/advice")
    expect advice.text_at("next.about") == "authority" and advice.text_at("next.subject") == "b"
    expect say(ann, path, "authority", "b", "no") == 200
    expect ann.get("{path}/advice").text_at("next.type") == "submit"
  })
}

test "spelling doesn't part two towns unless both are on the map" with scenarios {
  with_towns("Wells", "Welling", clerk => {
    expect clerk.delete("/places/hers").status() == 204
    ann = sign_up("ann")
    path = begin(ann, library_in("Wells"))
    expect placed(ann, "{path}/advice") == "1 same, 3 same, 2 elsewhere"
    expect same_places(ann.get("{path}/advice")) == "true, true, false"
  })
}

// The rest draws maps on which most names have another's words, and says what's right from the
// entries alone.

// These differ in their endings, their filler, their order and their punctuation, or are synonyms.
const names: List<Text> = [
  "Ham", "Hams", "Hamming", "Over Ham", "North Ham", "Ham, North", "North-Ham", "Poole", "Pool",
]

type Town = Int where 0 <= it <= 8

// `withins[n]` is the town that n lies within, if that's an earlier one.
data Drawn { withins: [Town; 9], lists: [(Town, Town)?; 3] }

fn Drawn.chain_from(self, town: Int) -> List<Int> {
  var chain: List<Int> = [town], at = town
  while @withins[at] < at {
    at = @withins[at]
    chain.push(at)
  }

  chain
}

fn Drawn.standing(self, hers: Int, theirs: Int) -> Str {
  if hers == theirs { return "same" }
  if @chain_from(hers).has(theirs) { return "wider" }
  if @chain_from(theirs).has(hers) { "narrower" } else { "elsewhere" }
}

// Each town has an authority with its own id, and the petition with the next number.
fn Drawn.catalog(self) -> Catalog {
  var catalog = helpers.catalog_of(names.map(name => library_in(name)))
  for town, name in names {
    within = @chain_from(town).get(1).map(wider => "{wider}")
    catalog.map.entries.insert("{town}", Place { name, within })
    catalog.directory.entries.insert("{town}", authority("Office", ["library"], [name]))
  }

  for id, (one, other) in @lists.filter_map(it => it) {
    catalog.thesaurus.lists.insert("{id}", Synonyms([names[one], names[other]]))
  }

  catalog
}

fn written_otherwise(town: Town) -> Text { " {names[town].upper_ascii().replace("A", "Á")} " }

test "a match's place, and the answers that bear on it, go by its entry" (
  map: Drawn,
  hers: Town,
  answers: [(Town, Choice); 4],
) {
  var interview = Interview(library_in(written_otherwise(hers)), Moment.epoch())
  for (town, answer) in answers {
    interview.learn(Fact { about: :place, subject: written_otherwise(town), answer })
  }

  matches = comparison.compare(map.catalog(), interview)
  expect matches.size == names.size
  for compared in matches {
    theirs = compared.found.number - 1
    expect compared.found.place_is.name == map.standing(hers, theirs)
    expect compared.contrast.same_place == (theirs == hers)
    expect compared.facts.map(fact => fact.answer)
      == answers.filter(it => it.0 == theirs).last_items(1).map(it => it.1)
  }
}

test "she's asked about each entry for itself, and offered her own and those above it" (
  map: Drawn,
  hers: Town,
) {
  catalog = map.catalog()
  var interview = Interview(library_in(written_otherwise(hers)), Moment.epoch())
  var places = List<Text>(), aims = List<Int>(), offers = List<Text>()
  loop {
    match advisor.next_step(catalog, interview, comparison.compare(catalog, interview)) {
      :ask(:aim(number)) => {
        aims.push(number - 1)
        interview.judge(number, Verdict { aim: :different })
      }
      :ask(:difference(asked)) => {
        if asked.about is :place {
          expect asked.petitions.map(number => names[number - 1]) == [asked.subject]
          places.push(asked.subject)
        }

        interview.learn(Fact { about: asked.about, subject: asked.subject, answer: :yes })
      }
      :offer(id) => {
        offers.push(id)
        interview.learn(Fact { about: :authority, subject: id, answer: :no })
      }
      else => break
    }
  }

  towns = List.filled_by(names.size, town => town)
  narrower = towns.filter(town => map.standing(hers, town) == "narrower")
  expect places.sorted() == narrower.map(town => names[town]).sorted()
  expect aims.sorted() == towns.filter(town => map.standing(hers, town) != "elsewhere")
  expect offers == map.chain_from(hers).first_items(3).map(town => "{town}")
}
