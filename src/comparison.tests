import ./helpers { asking, catalog_of, potholes_in }
import ./interview { About }
import ./proposal { Proposal }
import ./thesaurus { Synonyms }

fn interview_on(take proposal: Proposal) -> Interview { Interview(proposal, Moment.epoch()) }

test "a comparison says what each side has that the other lacks" {
  var catalog = catalog_of([asking("Prohibit fireworks in gardens", "UK", "Councils", "At night")])
  catalog.thesaurus.lists.insert("ban", Synonyms(["ban", "prohibit"]))
  catalog.thesaurus.lists.insert("uk", Synonyms(["UK", "United Kingdom"]))
  draft = asking("Ban loud fireworks at night", "the United Kingdom", "Parliament")
  compared = compare(catalog, interview_on(draft))[0]
  expect compared.contrast.only_in_draft == ["loud"]
    and compared.contrast.only_in_petition == ["gardens"]
  expect compared.is_close and compared.contrast.same_place and not compared.contrast.same_actor
}

test "her details find a petition too, and a word that they repeat counts once" {
  catalog = catalog_of([asking("Ban fireworks"), asking("Protect pets")])
  brief = compare(catalog, interview_on(asking("Ban fireworks")))
  full = compare(catalog, interview_on(asking("Ban fireworks", details: "Fireworks scare pets")))
  expect full.map(each => each.found.number) == [1, 2]
  expect full[0].found == brief[0].found
}

test "a place isn't the same as one whose name contains it" {
  (theirs, hers) = each(("York", "New York"), ("New York", "York"))
  catalog = catalog_of([asking("Fix potholes", theirs)])
  expect not compare(catalog, interview_on(asking("Fix potholes", hers)))[0].contrast.same_place
}

test "two places aren't the same for having the same short name" {
  var catalog = catalog_of([asking("Fix potholes", "Newcastle-under-Lyme")])
  catalog.thesaurus.lists.insert("tyne", Synonyms(["Newcastle", "Newcastle upon Tyne"]))
  catalog.thesaurus.lists.insert("lyme", Synonyms(["Newcastle", "Newcastle-under-Lyme"]))
  draft = asking("Fix potholes", "Newcastle upon Tyne")
  expect not compare(catalog, interview_on(draft))[0].contrast.same_place
}

test "two actors aren't the same for being spelled like filler" {
  catalog = catalog_of([asking("Fund vaccines", actor: each("WHO", "Who"))])
  expect not compare(
    catalog,
    interview_on(asking("Fund vaccines", actor: "You")),
  )[0].contrast.same_actor
}

test "a name counts in every part of a proposal, as any other word does" {
  name = each("Ofcom", "WHO", "ME", "IT", "A&E", "m & s")
  catalog =
    catalog_of([asking("Audit {name}", "At {name}", "The {name}"), asking("Audit", details: name)])
  var interview = interview_on(asking(name, name, name))
  [first, second] = compare(catalog, interview) else panic("both should match")
  expect first.found.shared == [name] and second.found.shared == [name]
  expect first.contrast.same_place
    and first.contrast.same_actor
    and first.is_close
    and second.is_close

  interview.reword(asking("Audit"))
  interview.learn(Fact { about: :topic, subject: name, answer: :no })
  named = compare(catalog, interview).filter(each => not each.facts.is_empty())
  expect named.map(each => each.contrast.only_in_petition) == [[name]]
}

test "no word runs from the end of an action into the details" {
  (action, details) = each(("Fund plan B", "& C too"), ("Fund plan B &", "C too"))
  catalog = catalog_of([asking(action, details: details)])
  expect compare(catalog, interview_on(asking("B or C"))).map(each => each.contrast.only_in_draft)
    == [[]]
}

test "a match is close if it shares a quarter of either action" {
  catalog = catalog_of([
    asking("Ban fireworks"),
    asking("Restrict loud fireworks sales"),
    asking("Restrict loud garden fireworks sales"),
    asking("Protect pets", details: "Fireworks scare them"),
  ])

  compared = compare(catalog, interview_on(asking("Stop people setting fireworks alight")))
  expect compared.map(each => each.is_close) == [true, true, false, false]
}

test "one answer bears on each petition with that place or topic, and the latest stands" {
  catalog = catalog_of([
    asking("Ban fireworks at night", "York"),
    asking("Ban fireworks", "york"),
    asking("Ban fireworks on all nights", "Leeds"),
  ])

  var interview = interview_on(asking("Ban fireworks"))
  york = Fact { about: :place, subject: "YORK", answer: :no }
  night = Fact { about: :topic, subject: "night", answer: :yes }
  for fact in [Fact { ..york, subject: "York", answer: :yes }, york, night] {
    interview.learn(fact)
  }

  expect compare(catalog, interview).map(each => each.facts) == [[york, night], [york], [night]]
}

test "an answer about what she wrote herself bears on a petition that has its synonym" {
  var catalog = catalog_of([asking("Recruit rural family doctors", "Britain", "Ministers")])
  for id, phrases in [["GP", "family doctor"], ["UK", "Britain"], ["Government", "ministers"]] {
    catalog.thesaurus.lists.insert("{id}", Synonyms(phrases.map(phrase => copy phrase)))
  }

  (about, subject) =
    each((About.topic, "GPs"), (:topic, "rural GPs"), (:place, "Britain"), (:actor, "Government"))
  var interview = interview_on(asking("Recruit GPs", "UK", "Government"))
  interview.learn(Fact { about, subject, answer: :no })
  expect compare(catalog, interview)[0].facts == interview.facts
}

test "a petition that she has judged is compared however little it matches" {
  catalog = catalog_of([asking("Plant trees")] + List.filled(11, asking("Ban fireworks")))
  var interview = interview_on(asking("Ban fireworks"))
  for number in [1, 2, 12] { interview.judge(number, Verdict { aim: :different }) }
  numbers = compare(catalog, interview).map(each => each.found.number)
  expect numbers == [2, 3, 4, 5, 6, 7, 8, 9, 10, 11, 12, 1]
}

test "nothing below the fiftieth is brought in" {
  places = List.filled_by(50, i => "Town{i}") + ["England"]
  var catalog = catalog_of(places.map(place => potholes_in(place)))
  interview = interview_on(potholes_in("Carlisle"))
  expect compare(catalog, interview).map(each => each.found.number)
    == List.filled_by(50, i => i + 1)
  _ = catalog.petitions.update(1, petition => { petition.is_open = false })
  expect compare(catalog, interview).map(each => each.found.number)
    == List.filled_by(50, i => i + 2)
}

test "of the judged petitions that no longer match, those that are elsewhere come last" {
  var catalog = helpers.on_map(["York", "Cardiff", "Narnia"])
  for number in [2, 3] {
    _ = catalog.petitions.update(number, petition => { petition.is_open = false })
  }

  var interview = interview_on(potholes_in("Leeds"))
  for number in [2, 3] { interview.judge(number, Verdict { aim: :different }) }
  expect compare(catalog, interview).map(each => each.found.number) == [1, 3, 2]
}

// The route refuses such a topic, but a later release may count more words as filler.
test "a saved no to a topic that has become filler sets no petition aside" {
  var interview = interview_on(asking("Ban fireworks"))
  interview.learn(Fact { about: :topic, subject: "the", answer: :no })
  expect compare(catalog_of([asking("Ban fireworks")]), interview)[0].facts.is_empty()
}
