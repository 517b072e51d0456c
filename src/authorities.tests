import ./helpers { authority, on_map }
import ./places { Place }
import ./thesaurus { Synonyms }

fn suggested(catalog: Catalog, action: Str, place: Str, actor: Str = "Parliament") -> List<Text> {
  (wanted, named) = (catalog.thesaurus.meaning(action), catalog.thesaurus.meaning(actor))
  suggest(catalog, wanted, location.locate(catalog, place), named)
}

fn suggestions(action: Str, place: Str, actor: Str) -> List<Text> {
  var catalog = Catalog {}
  catalog.thesaurus.lists.insert("bins", Synonyms(["bin collection", "rubbish"]))
  rows: List<(Text, Text, List<Name>, List<Name>)> = [
    ("highways", "National Highways", ["potholes"], []),
    ("leeds", "Leeds Council", ["potholes", "bin collections"], ["Leeds", "Otley"]),
    ("york", "York Council", ["potholes"], ["York"]),
    ("york-parish", "Acomb Parish", ["potholes"], ["York"]),
  ]

  for (id, name, topics, places) in rows {
    catalog.directory.entries.insert(id, authority(name, topics, places))
  }

  suggested(catalog, action, place, actor)
}

test "an authority is suggested for its topics in its places, the local one first" {
  expect suggestions("Fill a pothole", "Otley, Yorkshire", "Parliament") == ["leeds", "highways"]
  expect suggestions("Fill a pothole", "Hull", "Parliament") == ["highways"]
  expect suggestions("Take rubbish weekly", "Leeds", "Parliament") == ["leeds"]
  expect suggestions("Add more bins", "Leeds", "The council").is_empty()
}

test "one that she names comes first, whatever the topic, and there are at most three" {
  expect suggestions("Plant trees", "Hull", "York City Council") == ["york"]
  expect suggestions("Fill potholes", "York or Leeds", "Acomb Parish")
    == ["york-parish", "leeds", "york"]
}

// The route refuses these, but a later release may count more words as filler.
test "a saved name, topic or place that has become filler matches nothing" {
  var catalog = Catalog {}
  topics: Names = ["it", "bin lorries"]
  catalog.directory.entries.insert("anywhere", authority("The", topics))
  catalog.directory.entries.insert("here", authority("Council", topics, ["here"]))
  expect suggested(catalog, "More bins", "Leeds").is_empty()
  expect suggested(catalog, "More bin lorries", "Leeds") == ["anywhere"]
}

// The map, and an authority for potholes in each list of places. Their ids are "0", "1" and so on.
fn with_authorities(areas: [List<Name>]) -> Catalog {
  var catalog = on_map([])
  for id, places in areas {
    catalog.directory.entries.insert("{id}", authority("Office {id}", ["potholes"], places))
  }

  catalog
}

test "an authority is as near as the nearest of its places, and a match by words is no steps" {
  var catalog = with_authorities([["UK"], ["Wales", "UK", "England"], ["Leeds"], ["North"]])
  catalog.map.entries.insert("north", Place { name: "North Leeds", within: "leeds" })
  expect suggested(catalog, "Fix potholes", "North Leeds") == ["3", "2", "1"]
  expect suggested(catalog, "Fix potholes", "Cardiff") == ["1", "0"]
}

test "those that she named come first, by id, and the equally near go by id too" {
  catalog = with_authorities([["York"], ["England"], ["Leeds"], ["Leeds"]])
  expect suggested(catalog, "Fix potholes", "Leeds") == ["2", "3", "1"]
  expect suggested(catalog, "Fix potholes", "Leeds", "Office 0 or 3") == ["0", "3", "2"]
}

test "the words don't make a place hers once the map has them both" {
  var catalog = with_authorities([["York"]])
  expect suggested(catalog, "Fix potholes", "New York") == ["0"]
  catalog.map.entries.insert("new-york", Place { name: "New York" })
  expect suggested(catalog, "Fix potholes", "New York").is_empty()
}
