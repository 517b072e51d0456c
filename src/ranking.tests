import ./helpers { asking, catalog_of }
import ./proposal { Proposal }
import ./query { query_for }
import ./scoring { rarity }
import ./thesaurus { Synonyms, Term }
import ./words

fn matches(catalog: Catalog, wanted: Proposal) -> List<Match> {
  rank(catalog, query_for(catalog, wanted.action, wanted.place, wanted.actor, wanted.details))
}

fn order(catalog: Catalog, wanted: Proposal) -> List<Int> {
  matches(catalog, wanted).map(found => found.number)
}

expect [rarity(5, 5), rarity(1, 10), rarity(1, 1_000)] == [7, 24, 69]

test "one uncommon word outranks one that many petitions have" {
  actions = ["Fund schools", "Fund roads", "Fund nurses", "Protect hedgehogs", "Ban fireworks"]
  catalog = catalog_of(actions.map(action => asking(action)))
  expect order(catalog, asking("Fund hedgehog hospitals")) == [4, 1, 2, 3]
}

test "a place and an actor order the matches, but don't make one" {
  catalog = catalog_of([
    asking("Fix potholes", "York", "Parliament"),
    asking("Fix potholes", "York", "The council"),
    asking("Fix potholes", "Leeds", "Parliament"),
    asking("Plant trees", "Leeds", "The council"),
  ])

  expect order(catalog, asking("Fix potholes", "Leeds", "Council")) == [3, 2, 1]
  expect order(catalog, asking("Do it for them", "Leeds", "Council")).is_empty()
  expect order(Catalog {}, asking("Fix potholes")).is_empty()
}

test "a word in a petition's action counts for more than one in its details" {
  catalog = catalog_of([asking("Protect pets", details: "From fireworks"), asking("Ban fireworks")])
  expect order(catalog, asking("Quieter fireworks")) == [2, 1]
}

test "synonyms and listed phrases match in both directions, as soon as they're listed" {
  var catalog =
    catalog_of([asking("Treat waste water"), asking("Clean up sewage"), asking("Cut waste")])
  expect order(catalog, asking("Sewage")) == [2]
  catalog.thesaurus.lists.insert("sewage", Synonyms(["sewage", "waste water"]))
  expect order(catalog, asking("Sewage")) == [1, 2]
  expect order(catalog, asking("Waste water")) == [1, 2, 3]
  expect matches(catalog, asking("Sewage", "england"))[0].shared
    == ["Sewage", "england", "Parliament"]
}

fn finds(search: Str, action: Str) -> Bool {
  order(catalog_of([asking(action)]), asking(search)) == [1]
}

test "a word and its regular form find each other" {
  (word, form) = each(
    ("EV", "EVs"),
    ("ad", "ads"),
    ("taxi", "taxis"),
    ("menu", "menus"),
    ("calorie", "calories"),
    ("movie", "movies"),
    ("use", "used"),
    ("use", "using"),
    ("age", "aged"),
    ("sue", "sued"),
    ("agree", "agreed"),
    ("guarantee", "guaranteed"),
    ("control", "controlled"),
    ("cancel", "cancelled"),
    ("travel", "travelling"),
    ("bus", "buses"),
    ("gas", "gases"),
    ("virus", "viruses"),
    ("fill", "filled"),
    ("speed", "speeding"),
  )

  expect finds(word, form) and finds(form, word)
}

test "a word doesn't find another that only looks like its form" {
  (word, other) = each(
    ("US", "use"),
    ("fee", "feed"),
    ("see", "seed"),
    ("tax", "taxis"),
    ("ad", "add"),
    ("fill", "file"),
    ("car", "care"),
    ("plan", "plane"),
    ("new", "news"),
  )

  expect not finds(word, other) and not finds(other, word)
}

test "a draft that says I'd doesn't find a petition about ID" {
  expect not finds("I'd like more trees", "Scrap voter ID")
  expect not finds("We’ll need more trees", "Cap old wells")
}

test "a name finds its own petition, and filler that's spelled like one finds none" {
  catalog = catalog_of(helpers.petitions_with_names())
  cases: List<(Text, List<Int>)> = [
    ("Withdraw from the WHO", [1]),
    ("Help people with ME", [2]),
    ("Free IT lessons", [3]),
    ("Tell me who owns it", []),
    ("Do NOT close libraries", []),
    ("Reopen our A&E", [4]),
    ("Reopen our a & e", [4]),
    ("Reopen rural A&Es", [4]),
    ("Ban e-bikes", [5, 6]),
  ]

  (action, expected) = cases[each(0..cases.size)]
  expect order(catalog, asking(action, "UK", "Government")) == expected
}

test "a speed, a sum or a possessive is found however it's written" {
  actions = [
    "Set 20 mph limits",
    "Enforce 30mph zones",
    "Raise the allowance to £20,000",
    "Cap fees at £9,000",
    "Protect women's rights",
    "Stop 5G masts",
    "Widen the M20",
  ]

  cases: List<(Text, List<Int>)> = [
    ("20mph", [1, 2]),
    ("20 MPH", [1, 2]),
    ("20", [1]),
    ("20000", [3]),
    ("£9,000", [4]),
    ("9000", [4]),
    ("womens", [5]),
    ("M20", [7]),
    ("4G", []),
  ]

  catalog = catalog_of(actions.map(action => asking(action, "UK", "Government")))
  (action, expected) = cases[each(0..cases.size)]
  expect order(catalog, asking(action, "UK", "Government")) == expected
}

test "a full stop or a hyphen parts words, until a list joins them" {
  (one, other) = each(("U.K.", "UK"), ("UK", "U.K."), ("escooters", "e-scooters"))
  var catalog = catalog_of([asking(other)])
  expect order(catalog, asking(one)) == []
  catalog.thesaurus.lists.insert("joined", Synonyms([one, other]))
  expect order(catalog, asking(one)) == [1]
}

test "a closed petition is neither matched nor counted" {
  var catalog = catalog_of([asking("Ban fireworks"), asking("Ban fireworks")])
  _ = catalog.petitions.update(2, petition => { petition.is_open = false })
  alone = catalog_of([asking("Ban fireworks")])
  expect matches(catalog, asking("Fireworks")) == matches(alone, asking("Fireworks"))
}

test "only the ten best are listed" {
  catalog = catalog_of(List.filled(11, asking("Ban cars")) + [asking("Ban fireworks")])
  expect order(catalog, asking("Ban fireworks")) == [12, 1, 2, 3, 4, 5, 6, 7, 8, 9]
}

test "a petition for elsewhere keeps its score, and ranks after one with a lower score" {
  var catalog = helpers.on_map(["York"])
  _ = catalog.publish(asking("Fix roofs", "Narnia"), Moment.epoch())
  unmapped = Catalog { petitions: copy catalog.petitions }
  draft = helpers.potholes_in("Leeds")
  expect order(unmapped, draft) == [1, 2] and order(catalog, draft) == [2, 1]
  expect matches(catalog, draft).map(found => found.score)
    == matches(unmapped, draft).map(found => found.score).reversed()
}

test "only the rarest words of long details count" {
  rare = List.filled_by(20, i => "w{i}").join(" ")
  catalog = catalog_of([asking("Roads", details: rare), asking("Roads"), asking("Trees")])
  expect order(catalog, asking("Trees", details: "roads")).has(2)
  expect not order(catalog, asking("Trees", details: "roads {rare}")).has(2)
}

// The rest compares `rank` with a plain version, which reads every petition and uses no index.

type Token = ban | outlaw | bus | coach | waste | water | sewage | leeds
data Sketch { action: List<Token>, details: List<Token>, place: Token, actor: Token, is_open: Bool }

fn Sketch.proposal(self) -> Proposal {
  action = @action.first_items(4).map(token => token.name).join(" ")
  details = @details.first_items(4).map(token => token.name).join(" ")
  asking("The {action}", @place.name, @actor.name, details)
}

fn plain_points(
  open: [Proposal],
  one: Proposal,
  terms: [Term],
  text_of: fn(Proposal) -> Text,
) -> Int {
  terms.sum(term => {
    using = open.filter(other => {
      term.wordings.any(wording => wording.all(stem => words.stems(text_of(other)).has(stem)))
    })

    if using.has(one) { rarity(using.size, open.size) } else { 0 }
  })
}

test "the ranking is that of the plain version" (sketches: List<Sketch>, wanted: Sketch) {
  published = sketches.first_items(14)
  var catalog = catalog_of(published.map(sketch => sketch.proposal()))
  catalog.thesaurus.lists.insert("ban", Synonyms(["ban", "outlaw"]))
  catalog.thesaurus.lists.insert("sewage", Synonyms(["sewage", "waste water"]))
  for i, sketch in published {
    _ = catalog.petitions.update(i + 1, petition => { petition.is_open = sketch.is_open })
  }

  open = published.filter(sketch => sketch.is_open).map(sketch => sketch.proposal())
  Proposal { action, place, actor, details } = wanted.proposal()
  query = query_for(catalog, action, place, actor, details)
  var expected = List<(Int, Int)>()
  for i, sketch in published {
    one = sketch.proposal()
    content = 3 * plain_points(open, one, query.action, it => "{it.action} {it.details}")
      + plain_points(open, one, query.details, it => "{it.action} {it.details}")
    rest = 3 * plain_points(open, one, query.action, it => it.action)
      + 2 * plain_points(open, one, query.place, it => it.place)
      + plain_points(open, one, query.actor, it => it.actor)
    if sketch.is_open and content > 0 { expected.push((-content - rest, i + 1)) }
  }

  expect rank(catalog, query).map(found => (-found.score, found.number))
    == expected.sorted().first_items(10)
}

table forms_of(token: Token) -> Str {
  :ban    => "bans banned banning"
  :outlaw => "outlaws outlawed outlawing"
  :bus    => "buses bussed busing"
  :coach  => "coaches coached coaching"
  :waste  => "wastes wasted wasting"
  :water  => "waters watered watering"
  :sewage => "sewages"
  :leeds  => "Leeds's"
}

// Puts each Token in `text` into one of its forms.
fn inflected(text: Str, form: u8) -> Text {
  text.words()
    .map(word => {
      forms = forms_of(Token.from_name(word) else return copy word).words().list()
      copy forms[form % forms.size]
    })
    .join(" ")
}

test "the forms of her words, or of a list's, change no match and no score" (
  sketches: List<Sketch>,
  wanted: Sketch,
  her_form: u8,
  listed_form: u8,
) {
  var plain = catalog_of(sketches.first_items(14).map(sketch => sketch.proposal()))
  var other = copy plain
  for id, phrases in [["ban", "outlaw"], ["sewage", "waste water"]] {
    plain.thesaurus.lists.insert("{id}", Synonyms(phrases.map(phrase => copy phrase)))
    other.thesaurus.lists.insert(
      "{id}",
      Synonyms(phrases.map(phrase => inflected(phrase, listed_form))),
    )
  }

  hers = wanted.proposal()
  [action, place, actor, details] = [hers.action, hers.place, hers.actor, hers.details].map(
    text => inflected(text, her_form)
  ) else panic("there are four")
  expect matches(other, asking(action, place, actor, details))
      .map(found => (found.number, found.score))
    == matches(plain, hers).map(found => (found.number, found.score))
}
