fn thesaurus_of(lists: [Str]) -> Thesaurus {
  var thesaurus = Thesaurus {}
  for i, list in lists {
    thesaurus.lists.insert("{i}", Synonyms(list.split(',').map(phrase => copy phrase)))
  }

  thesaurus
}

fn wordings_in(thesaurus: Thesaurus, text: Str) -> List<Text> {
  thesaurus.terms(text).map(term => term.wordings.map(wording => wording.join(" ")).join("/"))
}

test "a word brings its synonyms, and two of them count once" {
  thesaurus = thesaurus_of(["ban,prohibit,outlaw"])
  expect wordings_in(thesaurus, "Banning or outlawing dogs") == ["ban/outlaw/prohibit", "dog"]
}

test "lists that share a word aren't merged" {
  thesaurus = thesaurus_of(["bus,coach", "coach,trainer"])
  expect wordings_in(thesaurus, "buses") == ["bus/coach"]
  expect wordings_in(thesaurus, "coaches") == ["bus/coach/trainer"]
}

test "a phrase needs all of its words, which also count by themselves" {
  thesaurus = thesaurus_of(["sewage,waste water"])
  expect wordings_in(thesaurus, "waste") == ["wast"]
  expect wordings_in(thesaurus, "Waste water") == ["sewag/wast water", "wast", "water"]
  expect thesaurus.terms("Waste water")[0].written == "Waste water"
}
