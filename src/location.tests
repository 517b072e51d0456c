import ./helpers { on_map }
import ./places { Place }
import ./thesaurus { Synonyms }

fn standing(catalog: Catalog, hers: Str, theirs: Str) -> PlaceIs {
  place_is(catalog, locate(catalog, hers), theirs)
}

test "a place is the same, wider, narrower or elsewhere, at any depth, unless it's off the map" {
  (hers, theirs, expected) = each(
    ("Leeds", "the LEEDS", PlaceIs.same),
    ("Narnia", "narnia", :same),
    ("Leeds", "Narnia", :unknown),
    ("North Leeds", "Leeds", :unknown),
    ("Leeds", "England", :wider),
    ("Headingley", "UK", :wider),
    ("Leeds", "Headingley", :narrower),
    ("UK", "Headingley", :narrower),
    ("Leeds", "York", :elsewhere),
    ("Headingley", "Wales", :elsewhere),
  )

  expect standing(on_map([]), hers, theirs) == expected
}

test "two names for one entry are the same, though no list has them both" {
  var catalog = on_map([])
  catalog.thesaurus.lists.insert("britain", Synonyms(["UK", "Britain"]))
  catalog.thesaurus.lists.insert("kingdom", Synonyms(["UK", "United Kingdom"]))
  expect standing(catalog, "Britain", "United Kingdom") == :same
  expect standing(catalog, "Britain", "England") == :narrower
  expect not locate(catalog, "Britain").shares_name_with(locate(catalog, "United Kingdom"))
}

test "a name that two entries have is off the map, and its places are still on it" {
  var catalog = on_map([])
  catalog.map.entries.insert("leeds-2", Place { name: "leeds", within: "wales" })
  expect standing(catalog, "York", "Leeds") == :unknown
  expect standing(catalog, "Leeds", "Leeds") == :same
  expect locate(catalog, "Headingley").chain == ["headingley", "leeds", "england", "uk"]
}

test "a name that's all filler is found by its spelling" {
  (name, written) = each(("Over", " over"), ("WHO", "who"), ("who", "WHO"), ("🇬🇧", "🇬🇧"))
  var catalog = Catalog {}
  catalog.map.entries.insert("odd", Place { name })
  catalog.map.entries.insert("other", Place { name: "Here" })
  expect locate(catalog, written).chain == ["odd"]

  catalog.map.entries.insert("hull", Place { name: "Hull", within: "odd" })
  expect locate(catalog, "Hull").surroundings(catalog).may_have(written)
}

// Stet stops a run after 30 s. That's ample if finding a town reads a few lists and entries, and
// far too little if it reads all those that share a word with it.
test "each of 10,000 towns is found quickly, whichever words their names share" {
  shape = each(
    "Parish of TOWN",
    "TOWN Parish",
    "Civil Parish Council of TOWN",
    "Old Parish of TOWN in Wessex",
    "Parish of ROW COLUMN",
  )

  is_mapped_by_shape = each(false, true)
  towns = List.filled_by(10_000, n => {
    shaped =
      shape.replace("TOWN", "Town{n}").replace("ROW", "R{n % 2}").replace("COLUMN", "C{n / 2}")
    if is_mapped_by_shape { (shaped, "Town{n}") } else { ("Town{n}", shaped) }
  })

  var catalog = Catalog {}
  for id, (name, synonym) in towns {
    catalog.map.entries.insert("{id}", Place { name })
    catalog.thesaurus.lists.insert("{id}", Synonyms([name, synonym]))
  }

  for id, (name, synonym) in towns {
    expect locate(catalog, name).chain == ["{id}"] and locate(catalog, synonym).chain == ["{id}"]
  }
}

// Few words, so that names repeat and the drawn lists overlap.
table Token | word: Str {
  north     | "North"
  ham       | "Ham"
  hams      | "hams"
  town      | "town"
  city      | "City"
  name      | "WHO"
  filler    | "who"
}

data Phrase { first: Token, more: [Token?; 2] }

fn Phrase.spelled(self) -> Text {
  "{@first.word} {@more[0]?.word else ""} {@more[1]?.word else ""}"
}

// Each entry lies within the one before it.
fn catalog_from(names: [Phrase], lists: [(Phrase, Phrase)]) -> Catalog {
  var catalog = Catalog {}
  for id, name in names {
    within = if id == 0 { none } else { some("{id - 1}") }
    catalog.map.entries.insert("{id}", Place { name: name.spelled(), within })
  }

  for id, (one, other) in lists.first_items(3) {
    catalog.thesaurus.lists.insert("{id}", Synonyms([one.spelled(), other.spelled()]))
  }

  catalog
}

fn all_spelled(phrases: [Phrase], lists: [(Phrase, Phrase)]) -> List<Text> {
  (phrases + lists.first_items(3).flat_map(((one, other)) => [one, other])).map(it => it.spelled())
}

test "the entry that's found is that of a plain version, which reads every name" (
  names: [Phrase; 8],
  lists: List<(Phrase, Phrase)>,
  others: [Phrase; 8],
) {
  catalog = catalog_from(names, lists)
  for written in all_spelled(names[..] + others, lists) {
    meaning = catalog.thesaurus.meaning(written)
    same = catalog.map.entries.all().keys().filter(id => {
      catalog.thesaurus.meaning(catalog.map.entry(id).name).has_same_words_as(meaning)
    })

    for id, name in names {
      expect meaning.has_same_words_as_text(name.spelled(), catalog.thesaurus) == same.has("{id}")
    }

    spelled = catalog.map.entries.all().keys().filter(id => {
      catalog.map.entry(id).name.trim().lower_ascii() == written.trim().lower_ascii()
    })

    fitting = if spelled.size == 1 { spelled } else { same }
    expect locate(catalog, written).chain.first()
      == if fitting.size == 1 { some(fitting[0]) } else { none }
  }
}

test "the quick test never rules out a place that's the same or wider" (
  names: [Phrase; 5],
  lists: List<(Phrase, Phrase)>,
  others: [Phrase; 4],
) {
  catalog = catalog_from(names, lists)
  places = all_spelled(names[..] + others, lists)
  for written in places {
    hers = locate(catalog, written)
    surroundings = hers.surroundings(catalog)
    for theirs in places {
      if standing(catalog, written, theirs) is :same | :wider {
        expect surroundings.may_have(theirs)
      }
    }
  }
}
