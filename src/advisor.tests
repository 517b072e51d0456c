import ./authorities { Names }
import ./helpers { asking, authority, catalog_of, on_map, potholes_in, six_places }
import ./interview { About, Aim, Choice, Fact, Verdict }
import ./proposal { Proposal }
import ./thesaurus { Synonyms }

fn step_for(catalog: Catalog, interview: Interview) -> Step {
  next_step(catalog, interview, comparison.compare(catalog, interview))
}

// Gives these answers in turn, and returns each question and then what comes next.
fn transcript(catalog: Catalog, draft: Proposal, answers: [Str]) -> List<Text> {
  var interview = Interview(draft, Moment.epoch()), lines = List<Text>()
  for answer in answers {
    step = step_for(catalog, interview)
    lines.push(describe(step))
    reply(edit interview, step, Aim.from_name(answer), Choice.from_name(answer))
  }

  lines + [describe(step_for(catalog, interview))]
}

fn describe(step: Step) -> Text {
  match step {
    :ask(:aim(number)) => "aim {number}"
    :ask(:difference(asked)) => "{asked.about.name} {asked.subject}"
    :join(number) => "join {number}"
    :offer(id) => "offer {id}"
    :approach(id) => "approach {id}"
    :submit => "submit"
    :full => "full"
    :finished => "finished"
  }
}

fn reply(edit interview: Interview, step: Step, aim: Aim?, choice: Choice?) {
  match step {
    :ask(:aim(number)) => interview.judge(number, Verdict { aim: aim else panic("needs an aim") })
    :ask(:difference(asked)) => {
      answer = choice else panic("needs a choice")
      interview.learn(Fact { about: asked.about, subject: asked.subject, answer })
    }
    :offer(id) => {
      interview.learn(Fact {
        about: :authority,
        subject: id,
        answer: choice else panic("needs a choice"),
      })
    }
    else => panic("nothing was asked")
  }
}

test "with nothing close, she is advised to submit" {
  catalog = catalog_of([asking("Protect pets", details: "Fireworks scare them")])
  expect transcript(catalog, asking("Stop people setting fireworks alight"), []) == ["submit"]
}

test "even an identical petition is only joined on her word" {
  (catalog, draft) = (catalog_of([asking("Ban fireworks")]), asking("Ban fireworks"))
  expect transcript(catalog, draft, ["same"]) == ["aim 1", "join 1"]
  expect transcript(catalog, draft, ["different"]) == ["aim 1", "submit"]
  expect transcript(catalog, draft, ["opposite"]) == ["aim 1", "submit"]
}

test "she is led past an opposing petition to one that agrees" {
  catalog = catalog_of([asking("Do not ban fireworks"), asking("End the sale of fireworks")])
  expect transcript(catalog, asking("Ban fireworks"), ["opposite", "same"])
    == ["aim 1", "aim 2", "join 2"]
}

test "another place or actor is asked about before the aim" {
  (catalog, draft) =
    (catalog_of([asking("Fix potholes", "York", "The mayor")]), asking("Fix potholes"))
  expect transcript(catalog, draft, ["no"]) == ["place York", "submit"]
  expect transcript(catalog, draft, ["yes", "no"]) == ["place York", "actor The mayor", "submit"]
  expect transcript(catalog, draft, ["unsure", "yes", "same"]).last_items(2) == ["aim 1", "join 1"]
}

test "the question that divides the matches most evenly comes first" {
  catalog = catalog_of([
    asking("Ban loud fireworks"),
    asking("Ban loud garden fireworks"),
    asking("Ban loud fireworks at night"),
    asking("Ban fireworks on weekday nights"),
  ])

  draft = asking("Ban fireworks")
  expect transcript(catalog, draft, ["no"]) == ["topic night", "aim 1"]
  expect transcript(catalog, draft, ["yes", "no"]) == ["topic night", "topic loud", "aim 4"]

  // Those with her topic are asked about first, and the others aren't lost.
  answers = ["yes", "unsure", "different", "different", "same"]
  expect transcript(catalog, draft, answers)[2..] == ["aim 3", "aim 4", "aim 1", "join 1"]
}

test "a no to another petition's word doesn't lose one that says what she does" {
  actions = ["family doctors", "family court judges", "nurses"]
  var catalog = catalog_of(actions.map(action => asking("Recruit more {action}")))
  catalog.thesaurus.lists.insert("gp", Synonyms(["GP", "family doctor"]))
  var interview = Interview(asking("Recruit more GPs"), Moment.epoch())
  interview.learn(Fact { about: :topic, subject: "family", answer: :no })
  expect describe(step_for(catalog, interview)) == "aim 1"
  expect transcript(catalog, interview.proposal, ["same"]) == ["aim 1", "join 1"]
}

test "nor does a no to another petition's actor" {
  var catalog = catalog_of(["Ministers", "Clergy"].map(actor => asking("Fix roofs", actor: actor)))
  catalog.thesaurus.lists.insert("state", Synonyms(["government", "ministers"]))
  catalog.thesaurus.lists.insert("church", Synonyms(["clergy", "ministers"]))
  var interview = Interview(asking("Fix roofs", actor: "Government"), Moment.epoch())
  interview.learn(Fact { about: :actor, subject: "Clergy", answer: :no })
  expect describe(step_for(catalog, interview)) == "aim 1"
}

test "a further match isn't asked about while one of the ten is left" {
  catalog = catalog_of(helpers.pothole_petitions())
  expect transcript(catalog, helpers.potholes_in("Leeds"), ["same"]) == ["aim 1", "join 1"]
}

test "she's only asked about a place that's narrower or unknown" {
  expect transcript(on_map(six_places), potholes_in("Leeds"), [
    "different", "different", "no", "no",
  ]) == ["aim 1", "aim 4", "place Headingley", "place Narnia", "submit"]
}

test "nor is she asked about another name for her own entry" {
  var catalog = on_map(["Albion"])
  for name in ["Albion", "Blighty"] {
    catalog.thesaurus.lists.insert(name, Synonyms(["England", name]))
  }

  expect transcript(catalog, potholes_in("Blighty"), []) == ["aim 1"]
}

test "a petition for a wider place is still asked about in every other way" {
  var catalog = on_map([])
  _ = catalog.publish(asking("Fix potholes", "UK", "Councils"), Moment.epoch())
  expect transcript(catalog, potholes_in("Leeds"), ["yes", "same"])
    == ["actor Councils", "aim 1", "join 1"]
}

test "only a yes to its place brings back a petition that's elsewhere, and then it comes last" {
  (about, subject, answer, expected) = each(
    (About.place, "York", Choice.yes, "aim 1"),
    (:place, "York", :unsure, "submit"),
    (:place, "England", :yes, "submit"),
    (:actor, "Government", :yes, "submit"),
  )

  catalog = on_map(["York", "England"])
  var interview = Interview(potholes_in("Leeds"), Moment.epoch())
  interview.learn(Fact { about, subject, answer })
  expect describe(step_for(catalog, interview)) == "aim 2"
  interview.judge(2, Verdict { aim: :different })
  expect describe(step_for(catalog, interview)) == expected
}

test "one question stands for the places within hers, and comes only once" {
  (catalog, draft) = (on_map(six_places), potholes_in("UK"))
  expect transcript(catalog, draft, ["no", "no"]) == ["part UK", "place Narnia", "submit"]
  expect transcript(catalog, draft, [each("yes", "unsure"), "no", "no", "no", "no", "no", "no"])
    == ["part UK"] + six_places.map(place => "place {place}") + ["submit"]
}

test "it's only asked in place of a narrower place, while two narrower entries are left" {
  var catalog = on_map(["Narnia", "Leeds", "Loiners"])
  catalog.thesaurus.lists.insert("leeds", Synonyms(["Leeds", "Loiners"]))
  draft = potholes_in("England")
  expect transcript(catalog, draft, ["no"]) == ["place Leeds", "place Narnia"]

  catalog = on_map(["Narnia", "Leeds", "Headingley"])
  expect transcript(catalog, draft, ["no"]) == ["place Narnia", "part England"]
  var interview = Interview(draft, Moment.epoch())
  for number in [1, 3] { interview.judge(number, Verdict { aim: :different }) }
  expect describe(step_for(catalog, interview)) == "place Leeds"
}

test "it bears on the further matches too" {
  catalog = on_map(["Leeds"] + List.filled_by(9, i => "Town{i}") + ["York"])
  step = step_for(catalog, Interview(potholes_in("England"), Moment.epoch()))
  expect step is :ask(:difference(asked)) and asked.about is :part and asked.petitions == [1, 11]
}

test "it's only asked if her answer has room" {
  (fact_count, expected) = each((99, "part UK"), (100, "aim 1"))
  var interview = Interview(potholes_in("UK"), Moment.epoch())
  for i in 0..fact_count {
    interview.learn(Fact { about: :actor, subject: "w{i}", answer: :no })
  }

  expect describe(step_for(on_map(six_places), interview)) == expected
}

test "she's asked about three topics at most" {
  actions =
    ["loud", "garden", "night", "weekday"].flat_map(word => List.filled(2, "Ban {word} fireworks"))
  catalog = catalog_of(actions.map(action => asking(action)))
  expect transcript(catalog, asking("Ban fireworks"), ["unsure", "unsure", "unsure"])
    == ["topic loud", "topic garden", "topic night", "aim 1"]
}

test "a petition that has closed since she agreed with it isn't recommended" {
  var catalog = catalog_of([asking("Ban fireworks")])
  var interview = Interview(asking("Ban fireworks"), Moment.epoch())
  interview.judge(1, Verdict { aim: :same })
  _ = catalog.petitions.update(1, petition => { petition.is_open = false })
  expect step_for(catalog, interview) is :submit
}

test "once no petition is left, other authorities are offered, and she may turn them down" {
  var catalog = catalog_of([asking("Fix potholes")])
  for id in ["council", "highways"] {
    catalog.directory.entries.insert(id, authority(id, ["potholes"]))
  }

  draft = asking("Fix potholes")
  expect transcript(catalog, draft, ["different", "no", "yes"])
    == ["aim 1", "offer council", "offer highways", "approach highways"]
  expect transcript(catalog, draft, ["different", "no", "unsure"]).last() == "submit"
}

test "she's offered the authorities for her place or a wider one, the nearest first" {
  var catalog = on_map([])
  rows: List<(Text, Text, Names)> = [
    ("a", "Roads Agency", []),
    ("b", "National Highways", ["England"]),
    ("c", "Leeds City Council", ["Leeds"]),
    ("d", "York Council", ["York"]),
  ]

  for (id, name, places) in rows {
    catalog.directory.entries.insert(id, authority(name, ["potholes"], places))
  }

  expect transcript(catalog, potholes_in("Headingley"), ["no", "no", "no"])
    == ["offer c", "offer b", "offer a", "submit"]
  expect transcript(catalog, potholes_in("England"), ["no", "no"])
    == ["offer b", "offer a", "submit"]
  expect transcript(catalog, potholes_in("North Leeds"), ["no", "no"])
    == ["offer c", "offer a", "submit"]
}

test "of two authorities that she has accepted, the later stands" {
  var catalog = Catalog {}, interview = Interview(asking("Fix potholes"), Moment.epoch())
  for id in ["council", "highways"] {
    catalog.directory.entries.insert(id, authority(id))

    interview.learn(Fact { about: :authority, subject: id, answer: :yes })
    expect describe(step_for(catalog, interview)) == "approach {id}"
  }
}

type Token = ban | outlaw | waste | water | sewage | night | the
data Sketch { action: (Token, Token, Token), place: (Token, Token), actor: Token }

fn Sketch.proposal(self) -> Proposal {
  action = "{@action.0.name} {@action.1.name} {@action.2.name}"
  asking(action, "{@place.0.name} {@place.1.name}", @actor.name)
}

// The most is three topics, a place, an actor and an aim for each of the fourteen petitions, and
// three authorities.
test "whatever she answers, no question comes twice and the interview ends" (
  published: List<Sketch>,
  draft: Sketch,
  replies: [(Aim, Choice); 49],
) {
  var catalog = catalog_of(published.first_items(14).map(sketch => sketch.proposal()))
  catalog.thesaurus.lists.insert("ban", Synonyms(["ban", "outlaw"]))
  catalog.thesaurus.lists.insert("sewage", Synonyms(["sewage", "waste water"]))
  for topic in Token.all {
    catalog.directory.entries.insert(topic.name, authority("Office", [topic.name]))
  }

  var interview = Interview(draft.proposal(), Moment.epoch()), asked = Set<Text>()
  for (aim, choice) in replies {
    step = step_for(catalog, interview)
    if step is :join(number) { expect interview.aim_of(number) == :same }
    if step is not :ask(_) | :offer(_) { return }
    expect asked.add(describe(step))
    reply(edit interview, step, aim, choice)
  }

  panic("the interview didn't end")
}

// Answers that she wasn't asked for count towards the limits too.
test "at a limit on her answers, she's asked only what she can still answer" {
  var catalog =
    catalog_of([asking("Fix potholes", "York")] + List.filled(100, asking("Plant trees")))
  catalog.directory.entries.insert("council", authority("Council", ["potholes"]))

  (aim_count, fact_count, expected) = each(
    (99, 98, "place York, aim 1, offer council, submit"),
    (99, 99, "place York, aim 1, submit"),
    (99, 100, "aim 1, submit"),
    (100, 99, "place York, full"),
    (100, 100, "full"),
  )

  var interview = Interview(asking("Fix potholes"), Moment.epoch()), lines = List<Text>()
  for i in 0..aim_count { interview.judge(i + 2, Verdict { aim: :different }) }
  for i in 0..fact_count {
    interview.learn(Fact { about: :actor, subject: "w{i}", answer: :no })
  }

  loop {
    step = step_for(catalog, interview)
    lines.push(describe(step))
    if step is not :ask(_) | :offer(_) { break }
    reply(edit interview, step, Aim.different, Choice.unsure)
  }

  expect lines.join(", ") == expected
}

// Few words, so that the drawn lists overlap each other and the petitions.
type Piece = bus | coach | trainer | school
data Phrase { first: Piece, second: Piece? }
data Outline { action: Phrase, place: Phrase, actor: Phrase }

fn Phrase.spelled(self) -> Text { "{@first.name} {@second?.name else ""}" }

fn Outline.proposal(self) -> Proposal {
  asking("Fund {@action.spelled()}", @place.spelled(), @actor.spelled())
}

fn differs_in(compared: Comparison, about: About) -> Bool {
  match about {
    :topic => not compared.contrast.only_in_petition.is_empty()
    :place => not compared.contrast.same_place
    :actor => not compared.contrast.same_actor
    :authority => false
    :part => compared.found.place_is is :narrower
  }
}

test "whatever the lists, an answer bears only on petitions that differ from hers in that way" (
  lists: [(Phrase, Phrase); 2],
  published: [Outline; 5],
  draft: Outline,
  choices: [Choice; 13],
) {
  var catalog = catalog_of(published.map(outline => outline.proposal()))
  for id, (one, other) in lists {
    catalog.thesaurus.lists.insert("{id}", Synonyms([one.spelled(), other.spelled()]))
  }

  var interview = Interview(draft.proposal(), Moment.epoch())
  for answer in choices {
    step = step_for(catalog, interview)
    if step is not :ask(_) { return }
    reply(edit interview, step, Aim.different, answer)
    :ask(:difference(asked)) = step else continue

    fact = Fact { about: asked.about, subject: asked.subject, answer }
    affected = comparison.compare(catalog, interview).filter(each => each.facts.has(fact))
    expect affected.all(each => differs_in(each, asked.about))
    expect not asked.petitions.is_empty()
    expect asked.petitions.all(number => affected.any(each => each.found.number == number))
  }
}
