// The clerks' synonym lists, and what a text means in their light. They're applied when a question
// is asked, so a new list takes effect at once for every petition.
import server/store
import ./proposal { Name }
import ./words { Word }

pub type Phrases = List<Name> where 2 <= it.size <= 50, "must have 2 to 50 phrases"
pub data Synonyms { phrases: Phrases }

pub data SynonymIndexes { first_stem: store.Index<Text> }

pub SynonymIndexes is store.Indexes<Text, Synonyms> {
  fn add_keys(edit self, _id: Text, list: Synonyms) {
    for phrase in list.phrases {
      if words.stems(phrase).first() is some(stem) { @first_stem.add(stem) }
    }
  }
}

pub data Thesaurus {
  lists: store.Table<Text, Synonyms, store.InMemory, SynonymIndexes> = store.Table(),
}

pub Thesaurus is store.Tables

// The stems of one phrase. A text uses the phrase if it has them all, in any order.
pub type Wording = List<Text>

// A word or a listed phrase as someone wrote it, with every way of saying it, including theirs.
pub data Term { written: Text, wordings: List<Wording> }

// Returns the terms that `text` uses. Synonyms within the text count once. A listed phrase is a
// term as well as its separate words, so adding a list never loses a match.
pub fn Thesaurus.terms(self, text: Str) -> List<Term> {
  used = words.of(text)
  spelled = Map.of(used, word => (word.stem, word.written))
  var terms = List<Term>()
  for word in used {
    var own: List<Wording> = [[word.stem]]
    for row in @lists.all_with_key(it => it.first_stem, word.stem) {
      wordings = row.value().phrases.map(phrase => words.stems(phrase))
      for wording in wordings {
        if wording.first() != word.stem or not wording.all(stem => spelled.has(stem)) { continue }
        if wording.size == 1 {
          own.extend(wordings)
        } else {
          terms.push(new_term(wording.filter_map(stem => spelled.get(stem)).join(" "), wordings))
        }
      }
    }

    terms.push(new_term(word.written, own))
  }

  var seen = Set<List<Wording>>()
  terms.retain(term => seen.add(term.wordings))
  terms
}

fn new_term(written: Str, wordings: [Wording]) -> Term {
  var distinct = wordings.sorted()
  distinct.dedup()
  Term { written, wordings: distinct }
}

// A text's words, and the stems of every way of saying them.
pub data Meaning { words: List<Word>, implied: Set<Text> }

pub fn Thesaurus.meaning(self, text: Str) -> Meaning {
  var implied = Set<Text>()
  for term in @terms(text) {
    for wording in term.wordings { implied.extend(wording) }
  }

  Meaning { words: words.of(text), implied }
}

// Returns the words of `other` that this text doesn't say in any way.
pub fn Meaning.lacks(self, other: Meaning) -> List<Text> {
  other.words.filter(word => not @implied.has(word.stem)).map(word => word.written)
}

pub fn Meaning.covers(self, other: Meaning) -> Bool {
  other.words.all(word => @implied.has(word.stem))
}

pub fn Meaning.mentions(self, phrase: Str) -> Bool {
  words.stems(phrase).all(stem => @implied.has(stem))
}

pub fn Meaning.is_same_as(self, other: Meaning) -> Bool { @covers(other) and other.covers(self) }
