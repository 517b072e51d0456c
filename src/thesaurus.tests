fn thesaurus_of(lists: [Str]) -> Thesaurus {
  var thesaurus = Thesaurus {}
  for i, list in lists {
    thesaurus.lists.insert("{i}", Synonyms(list.split(',').map(phrase => copy phrase)))
  }

  thesaurus
}

fn wordings_in(thesaurus: Thesaurus, text: Str) -> List<Text> {
  thesaurus.terms(text).map(term => term.wordings.map(wording => wording.join(" ")).join("/"))
}

test "a word brings its synonyms, and two of them count once" {
  thesaurus = thesaurus_of(["ban,prohibit,outlaw"])
  expect wordings_in(thesaurus, "Banning or outlawing dogs") == ["ban/outlaw/prohibit", "dog"]
}

test "lists that share a word aren't merged" {
  thesaurus = thesaurus_of(["bus,coach", "coach,trainer"])
  expect wordings_in(thesaurus, "buses") == ["bus/coach"]
  expect wordings_in(thesaurus, "coaches") == ["bus/coach/trainer"]
}

test "a phrase needs all of its words, which also count by themselves" {
  thesaurus = thesaurus_of(["sewage,waste water"])
  expect wordings_in(thesaurus, "waste") == ["wast"]
  expect wordings_in(thesaurus, "Waste water") == ["sewag/wast water", "wast", "water"]
  expect thesaurus.terms("Waste water")[0].written == "Waste water"
}

test "a list is saved without its stems, and gets today's as it's loaded" {
  saved = Synonyms(["GPs", "family doctors"]).stand_in()
  expect saved == SavedSynonyms { phrases: ["GPs", "family doctors"] }
  expect Synonyms.from_stand_in(saved)?.wordings == [["family", "doctor"], ["gp"]]
}

test "a saved phrase that has become filler says nothing, and the rest of its list still works" {
  ban = thesaurus_of(["ban,outlaw,do not"]).meaning("ban")
  expect ban.is_in(Set.of(words.stems("Outlaw dogs")))
  expect not ban.is_in(Set.of(words.stems("Plant trees")))
}
