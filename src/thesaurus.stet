// The clerks' synonym lists, and what a text means in their light. They're applied when a question
// is asked, so a new list takes effect at once for every petition.
import text_search
import unicode
import server/store
import ./proposal { Name }
import ./words { Word }

pub type Phrases = List<Name> where 2 <= it.size <= 50, "must have 2 to 50 phrases"

// The stems of one phrase. A text uses the phrase if it has them all, in any order.
pub type Wording = List<Text>

// `wordings` is kept because every request reads many lists.
pub type Synonyms { pub readonly phrases: Phrases, wordings: List<Wording> }
  // Its stems are always this release's, whichever release saved the list.
  claim @wordings == wordings_of(@phrases)

pub Synonyms is Equal
pub Synonyms is store.Row

// Only the phrases are saved, and the stems are worked out as a list is loaded. So a change to
// words.stet or its parts needs no new version, and if `stet check` stops at one, `:same` is the
// right answer.
pub Synonyms is StandIn {
  fn stand_in(self) -> SavedSynonyms { SavedSynonyms { phrases: @phrases } }
  fn from_stand_in(take saved: SavedSynonyms) -> Synonyms? { Synonyms(saved.phrases) }
}

type SavedSynonyms { phrases: Phrases }

pub SavedSynonyms is store.Row {
  version = 2
  removed = ["wordings"]
  fn upgrade(take old: SynonymsV1) -> SavedSynonyms {
    _ = old.wordings  // These have an earlier release's stems.
    SavedSynonyms { phrases: old.phrases }
  }
}

type SynonymsV1 { phrases: Phrases, wordings: List<Wording> }
pub SynonymsV1 is store.Row

pub fn Synonyms.new(take phrases: Phrases) -> Synonyms {
  Synonyms { wordings: wordings_of(phrases), phrases }
}

// A saved phrase may have become all filler. It's left out, since every text would seem to use it.
fn wordings_of(phrases: Phrases) -> List<Wording> {
  distinct(phrases.map(phrase => words.stems(phrase)).filter(wording => not wording.is_empty()))
}

fn distinct(take wordings: List<Wording>) -> List<Wording> {
  claim every wording in old wordings { result.has(wording) }

  var ordered = wordings
  ordered.sort()
  ordered.dedup()
  ordered
}

// Each key is a wording's stems, joined by spaces. `start` has its first, its first two, and so on.
pub data SynonymIndexes { start: store.Index<Text>, whole: store.Index<Text> }

pub SynonymIndexes is store.Indexes<Text, Synonyms> {
  fn add_keys(edit self, _id: Text, list: Synonyms) {
    for wording in list.wordings {
      for size in 1..=wording.size { @start.add(wording[..size].join(" ")) }
      @whole.add(wording.join(" "))
    }
  }
}

pub data Thesaurus {
  lists: store.Table<Text, Synonyms, store.InMemory, SynonymIndexes> = store.Table(),
}

pub Thesaurus is store.Tables

// Returns, in order, the id of every list with a wording that starts with `first` and has only
// these words, and of few others. Thousands may start alike, as with "Parish of", so where it's
// quicker to try each of these words next than to read those lists, it does that.
fn Thesaurus.candidates_for(self, first: Str, used: [Word]) -> List<Text> {
  var ids = List<Text>(), starts: List<Text> = [first]
  while starts.pop() is some(start) {
    count = @lists.count_by(it => it.start, start)
    if count > used.size {
      ids.extend(@lists.all_with_key(it => it.whole, start).keys())
      starts.extend(used.map(word => "{start} {word.stem}"))
    } else if count > 0 {
      ids.extend(@lists.all_with_key(it => it.start, start).keys())
    }
  }

  ids.sort()
  ids.dedup()
  ids
}

// Returns a term for each of its wordings that starts with `first` and has only the stems in
// `spelled`, which says how each was written.
fn Synonyms.terms_from(self, first: Str, spelled: Map<Text, Text>) -> List<Term> {
  @wordings.filter_map(own => {
    if own.first() != first or not own.all(stem => spelled.has(stem)) { return none }
    Term { written: own.filter_map(stem => spelled.get(stem)).join(" "), own, wordings: @wordings }
  })
}

// A word or a listed phrase as someone wrote it, with every way of saying it, including their
// `own`.
pub data Term { written: Text, own: Wording, wordings: List<Wording> }

spec fn Term.is_for(self, stem: Text) -> Bool {
  @own.has(stem) and any wording in @wordings { wording.size == 1 and wording[0] == stem }
}

// `folded` is the whole text, without case or accents.
pub data Meaning { folded: Text, words: List<Word>, stems: Set<Text>, terms: List<Term> }

// A listed phrase is a term as well as its separate words, so adding a list never unmatches a word.
pub fn Thesaurus.meaning(self, text: Str) -> Meaning {
  // A text says its own words, so an answer about it is recognized when it comes up again.
  claim result.is_in(result.stems)
  claim result.has_same_words_as(result)
  claim result.folded == folded(text)

  used = words.of(text)
  spelled = Map.of(used, word => (word.stem, word.written))
  var terms = List<Term>()
  for at, word in used {
    var synonyms: List<Wording> = [[word.stem]]
    for id in @candidates_for(word.stem, used) {
      invariant synonyms.size > 0 and synonyms[0] == [word.stem]
      invariant every i in 0..at {
        any term in terms { term.is_for(used[i].stem) }
      }

      listed = @lists.read(id, list => list.terms_from(word.stem, spelled))
        else panic("the id is from its index")
      for term in take listed {
        if term.own.size == 1 { synonyms.append(term.wordings) } else { terms.push(term) }
      }
    }

    terms.push(Term { written: word.written, own: [word.stem], wordings: distinct(synonyms) })
    prove terms[terms.size - 1].is_for(word.stem)
  }

  meaning = Meaning { folded: folded(text), stems: Set.of(spelled.keys()), words: used, terms }
  prove every word in meaning.words { meaning.stems.has(word.stem) }
  meaning
}

pub fn folded(text: Str) -> Text { text_search.fold(unicode.trim(text)) }

// Returns the terms that `text` uses, counting synonyms within it once.
pub fn Thesaurus.terms(self, text: Str) -> List<Term> {
  var terms = @meaning(text).terms, seen = Set<List<Wording>>()
  terms.retain(term => seen.add(term.wordings))
  terms
}

// Returns its words that a text with these stems doesn't say in any way.
pub fn Meaning.missing_from(self, stems: Set<Text>) -> List<Text> {
  @words.filter(word => not @is_said(word, stems)).map(word => word.written)
}

fn Meaning.is_said(self, word: Word, stems: Set<Text>) -> Bool {
  claim if stems.has(word.stem) and any term in @terms { term.is_for(word.stem) } { result }

  @terms.any(term => {
    term.own.has(word.stem) and term.wordings.any(wording => wording.all(stem => stems.has(stem)))
  })
}

// Whether a text with these stems says all of its words, in some way.
pub fn Meaning.is_in(self, stems: Set<Text>) -> Bool { @words.all(word => @is_said(word, stems)) }

// Whether each says all of the other's words, or their synonyms. Names that are all filler, such as
// "You", go by their spelling. It knows nothing of the map, so location.stet compares places.
pub fn Meaning.has_same_words_as(self, other: Meaning) -> Bool {
  if @words.is_empty() or other.words.is_empty() { return @folded == other.folded }
  @is_named_in(other) and other.is_named_in(self)
}

// The same test, for a text whose meaning isn't known yet. It seldom has to work that out.
pub fn Meaning.has_same_words_as_text(self, text: Str, thesaurus: Thesaurus) -> Bool {
  may_have = @is_in(Set.of(words.stems(text))) or @folded == folded(text)
  may_have and @has_same_words_as(thesaurus.meaning(text))
}

// Like `is_in`, but a synonym doesn't count where it's just part of a longer listed name. So the
// "Newcastle" in "Newcastle-under-Lyme" isn't short for "Newcastle upon Tyne".
fn Meaning.is_named_in(self, other: Meaning) -> Bool {
  @words.all(word => {
    other.stems.has(word.stem)
      or @terms.any(term => term.own.has(word.stem) and @has_synonym_in(other, term))
  })
}

fn Meaning.has_synonym_in(self, other: Meaning, term: Term) -> Bool {
  term.wordings.any(synonym => {
    synonym.all(stem => other.stems.has(stem))
      and not other.terms.any(longer => @is_narrowed_by(longer.own, term.own, synonym))
  })
}

// Whether `phrase` is this `synonym` of `own`, along with a word that the rest of the text lacks.
fn Meaning.is_narrowed_by(self, phrase: Wording, own: Wording, synonym: Wording) -> Bool {
  synonym.all(stem => phrase.has(stem))
    and phrase.any(stem => not synonym.has(stem) and (own.has(stem) or not @stems.has(stem)))
}

// The stems of every way of saying its words.
pub fn Meaning.implied_stems(self) -> Set<Text> {
  var implied = Set<Text>()
  for term in @terms {
    for wording in term.wordings { implied.extend(wording) }
  }

  implied
}
