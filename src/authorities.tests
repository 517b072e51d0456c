import ./thesaurus { Synonyms, Thesaurus }

fn suggestions(action: Str, place: Str, actor: Str) -> List<Text> {
  var thesaurus = Thesaurus {}, directory = Directory {}
  thesaurus.lists.insert("bins", Synonyms(["bin collection", "rubbish"]))
  rows: List<(Text, Text, List<Name>, List<Name>)> = [
    ("highways", "National Highways", ["potholes"], []),
    ("leeds", "Leeds Council", ["potholes", "bin collections"], ["Leeds", "Otley"]),
    ("york", "York Council", ["potholes"], ["York"]),
    ("york-parish", "Acomb Parish", ["potholes"], ["York"]),
  ]

  for (id, name, topics, places) in rows {
    directory.entries.insert(id, Authority { name, contact: "By post", topics, places })
  }

  directory.suggest(thesaurus.meaning(action), thesaurus.meaning(place), thesaurus.meaning(actor))
}

test "an authority is suggested for its topics in its places, the local one first" {
  expect suggestions("Fill a pothole", "Otley, Yorkshire", "Parliament") == ["leeds", "highways"]
  expect suggestions("Fill a pothole", "Hull", "Parliament") == ["highways"]
  expect suggestions("Take rubbish weekly", "Leeds", "Parliament") == ["leeds"]
  expect suggestions("Add more bins", "Leeds", "The council").is_empty()
}

test "one that she names comes first, whatever the topic, and there are at most three" {
  expect suggestions("Plant trees", "Hull", "York City Council") == ["york"]
  expect suggestions("Fill potholes", "York or Leeds", "Acomb Parish")
    == ["york-parish", "leeds", "york"]
}

// The route refuses these, but a later release may count more words as filler.
test "a saved name, topic or place that has become filler matches nothing" {
  var directory = Directory {}
  entry = Authority { name: "The", contact: "By post", topics: ["it", "bin lorries"], places: [] }
  directory.entries.insert("anywhere", entry)
  directory.entries.insert("here", Authority { ..entry, name: "Council", places: ["here"] })
  (place, actor) = (Thesaurus {}.meaning("Leeds"), Thesaurus {}.meaning("Parliament"))
  expect directory.suggest(Thesaurus {}.meaning("More bins"), place, actor).is_empty()
  expect directory.suggest(Thesaurus {}.meaning("More bin lorries"), place, actor) == ["anywhere"]
}
