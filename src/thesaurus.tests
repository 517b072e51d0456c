fn thesaurus_of(lists: [Str]) -> Thesaurus {
  var thesaurus = Thesaurus {}
  for i, list in lists {
    thesaurus.lists.insert("{i}", Synonyms(list.split(',').map(phrase => copy phrase)))
  }

  thesaurus
}

fn wordings_in(thesaurus: Thesaurus, text: Str) -> List<Text> {
  thesaurus.terms(text).map(term => term.wordings.map(wording => wording.join(" ")).join("/"))
}

test "a word brings its synonyms, and two of them count once" {
  thesaurus = thesaurus_of(["ban,prohibit,outlaw"])
  expect wordings_in(thesaurus, "Banning or outlawing dogs") == ["ban/outlaw/prohibit", "dog"]
}

test "lists that share a word aren't merged" {
  thesaurus = thesaurus_of(["bus,coach", "coach,trainer"])
  expect wordings_in(thesaurus, "buses") == ["bus/coach"]
  expect wordings_in(thesaurus, "coaches") == ["bus/coach/trainer"]
}

test "a phrase needs all of its words, which also count by themselves" {
  thesaurus = thesaurus_of(["sewage,waste water"])
  expect wordings_in(thesaurus, "waste") == ["wast"]
  expect wordings_in(thesaurus, "Waste water") == ["sewag/wast water", "wast", "water"]
  expect thesaurus.terms("Waste water")[0].written == "Waste water"
}

test "a list is saved without its stems, and gets today's as it's loaded" {
  saved = Synonyms(["GPs", "family doctors"]).stand_in()
  expect saved == SavedSynonyms { phrases: ["GPs", "family doctors"] }
  expect Synonyms.from_stand_in(saved)?.wordings == [["family", "doctor"], ["gp"]]
}

test "a saved phrase that has become filler says nothing, and the rest of its list still works" {
  ban = thesaurus_of(["ban,outlaw,do not"]).meaning("ban")
  expect ban.is_in(Set.of(words.stems("Outlaw dogs")))
  expect not ban.is_in(Set.of(words.stems("Plant trees")))
}

fn are_same(thesaurus: Thesaurus, one: Str, other: Str) -> Bool {
  thesaurus.meaning(one).has_same_words_as(thesaurus.meaning(other))
}

// Every name that can be made of these words.
fn names_from(parts: [Str]) -> List<Text> {
  var names = List<Text>()
  for part in parts {
    names = names + [copy part] + names.map(name => "{name} {part}")
  }

  names
}

fn has_all_words(name: Str, other: Str) -> Bool {
  other.words().all(word => name.words().has(word))
}

test "with no list, a name is the same as itself and no other" {
  names = names_from(["north", "east", "ham"]) + ["WHO", "you", "Over", "here", "🇬🇧", "🇫🇷"]
  for one in names {
    for other in names {
      expect are_same(Thesaurus {}, one, " {other.upper_ascii()}") == (one == other)
    }
  }
}

test "a name that's all filler is the same as its spelling in any case, either way round" {
  names = ["WHO", "Who", "who", "IT", "it", "ME", "You"]
  for one in names {
    for other in names {
      expect are_same(Thesaurus {}, one, other) == (one.lower_ascii() == other.lower_ascii())
    }
  }
}

// Where one name has all of the other's words, the rest could be a synonym said again.
test "two lists that share a name, of any shape, don't join their other names" {
  names = names_from(["north", "east", "ham", "town"])
  beside = each("", "council")
  for shared in names {
    for one in names {
      for other in names {
        if shared == one or shared == other { continue }
        if has_all_words(one, other) or has_all_words(other, one) { continue }
        thesaurus = thesaurus_of(["{shared},{one}", "{shared},{other}"])
        expect are_same(thesaurus, "{one} {beside}", "{shared} {beside}")
        expect not are_same(thesaurus, "{one} {beside}", "{other} {beside}")
      }
    }
  }
}

test "a synonym counts inside a longer listed name, if she has that name's other words" {
  thesaurus = thesaurus_of(["council,local authority", "Leeds Council,LCC"])
  expect are_same(thesaurus, "Leeds local authority", "Leeds Council")
}

// Few words, so that many of the drawn phrases begin alike.
type Token = parish | council | north | ham | town
data Phrase { first: Token, more: [Token?; 3] }

fn Phrase.spelled(self) -> Text {
  ([@first] + @more.filter_map(it => it)).map(token => token.name).join(" ")
}

test "a text's terms are those of a plain version, which reads every list" (
  lists: [(Phrase, Phrase); 40],
  texts: [Phrase; 8],
) {
  var thesaurus = Thesaurus {}
  saved = lists.map(((one, other)) => Synonyms([one.spelled(), other.spelled()]))
  for id, list in saved { thesaurus.lists.insert(id.zero_pad(2), list) }

  for text in texts.map(phrase => phrase.spelled()) {
    stems = words.stems(text)
    var expected = List<(Wording, List<Wording>)>()
    for stem in stems {
      for list in saved {
        for own in list.wordings {
          if own.size > 1 and own[0] == stem and own.all(it => stems.has(it)) {
            expected.push((own, list.wordings))
          }
        }
      }

      synonyms = saved.filter(list => list.wordings.has([stem])).flat_map(list => list.wordings)
      expected.push(([stem], Set.of(synonyms + [[stem]]).keys().sorted()))
    }

    expect thesaurus.meaning(text).terms.map(term => (term.own, term.wordings)) == expected
  }
}
