import ./helpers { on_map }
import ./places { Place }
import ./thesaurus { Synonyms }

fn standing(catalog: Catalog, hers: Str, theirs: Str) -> PlaceIs {
  locate(catalog, hers).place_is(locate(catalog, theirs))
}

test "a place is the same, wider, narrower or elsewhere, at any depth, unless it's off the map" {
  (hers, theirs, expected) = each(
    ("Leeds", "the LEEDS", PlaceIs.same),
    ("Narnia", "narnia", :same),
    ("Leeds", "Narnia", :unknown),
    ("North Leeds", "Leeds", :unknown),
    ("Leeds", "England", :wider),
    ("Headingley", "UK", :wider),
    ("Leeds", "Headingley", :narrower),
    ("UK", "Headingley", :narrower),
    ("Leeds", "York", :elsewhere),
    ("Headingley", "Wales", :elsewhere),
  )

  expect standing(on_map([]), hers, theirs) == expected
}

test "two names for one entry are the same, though no list has them both" {
  var catalog = on_map([])
  catalog.thesaurus.lists.insert("britain", Synonyms(["UK", "Britain"]))
  catalog.thesaurus.lists.insert("kingdom", Synonyms(["UK", "United Kingdom"]))
  expect standing(catalog, "Britain", "United Kingdom") == :same
  expect standing(catalog, "Britain", "England") == :narrower
}

test "a name that two entries have is off the map, and its places are still on it" {
  var catalog = on_map([])
  catalog.map.entries.insert("leeds-2", Place { name: "leeds", within: "wales" })
  expect standing(catalog, "York", "Leeds") == :unknown
  expect standing(catalog, "Leeds", "Leeds") == :same
  expect locate(catalog, "Headingley").chain == ["headingley", "leeds", "england", "uk"]
}

test "a name that's all filler is found by its spelling" {
  (name, written) = each(("Over", " over"), ("WHO", "who"), ("who", "WHO"), ("🇬🇧", "🇬🇧"))
  var catalog = Catalog {}
  catalog.map.entries.insert("odd", Place { name })
  catalog.map.entries.insert("other", Place { name: "Here" })
  expect locate(catalog, written).chain == ["odd"]
}

// Few words, so that names repeat and the drawn lists overlap.
table Token | word: Str {
  north     | "North"
  ham       | "Ham"
  hams      | "hams"
  town      | "town"
  city      | "City"
  name      | "WHO"
  filler    | "who"
}

data Phrase { first: Token, more: [Token?; 2] }

fn Phrase.spelled(self) -> Text {
  "{@first.word} {@more[0]?.word else ""} {@more[1]?.word else ""}"
}

test "the entry that's found is that of a plain version, which reads every name" (
  names: [Phrase; 8],
  lists: List<(Phrase, Phrase)>,
  others: [Phrase; 8],
) {
  var catalog = Catalog {}
  for id, name in names {
    catalog.map.entries.insert("{id}", Place { name: name.spelled() })
  }

  for id, (one, other) in lists.first_items(3) {
    catalog.thesaurus.lists.insert("{id}", Synonyms([one.spelled(), other.spelled()]))
  }

  listed = lists.first_items(3).flat_map(((one, other)) => [one, other].map(it => it.spelled()))
  for written in names.map(it => it.spelled()) + others.map(it => it.spelled()) + listed {
    meaning = catalog.thesaurus.meaning(written)
    same = catalog.map.entries.all().keys().filter(id => {
      catalog.thesaurus.meaning(catalog.map.entry(id).name).is_same_as(meaning)
    })

    expect locate(catalog, written).chain == if same.size == 1 { same } else { [] }
  }
}
