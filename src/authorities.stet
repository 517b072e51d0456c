// The clerks' directory of other bodies that a citizen could approach.
import server/store
import ./proposal { Action, Name }
import ./thesaurus { Meaning }
import ./words

const max_suggestions = 3

pub type Names = List<Name> where it.size <= 100, "must have at most 100 entries"

pub data Authority {
  name: Name,
  contact: Action,
  topics: Names,
  places: Names,  // If there are none, it acts everywhere.
}

pub data AuthorityIndexes { first_stem: store.Index<Text> }

pub AuthorityIndexes is store.Indexes<Text, Authority> {
  fn add_keys(edit self, _id: Text, authority: Authority) {
    for phrase in authority.topics + [authority.name] {
      if words.stems(phrase).first() is some(stem) { @first_stem.add(stem) }
    }
  }
}

pub data Directory {
  entries: store.Table<Text, Authority, store.InMemory, AuthorityIndexes> = store.Table(),
}

pub Directory is store.Tables

// In the order that they're suggested.
type Fit = named | local | general

data Said { action: Set<Text>, place: Set<Text>, actor: Set<Text> }

// Returns the ids of the authorities that she has named, or that deal with her action in her place.
pub fn Directory.suggest(self, action: Meaning, place: Meaning, actor: Meaning) -> List<Text> {
  said = Said {
    action: action.implied_stems(),
    place: place.implied_stems(),
    actor: actor.implied_stems(),
  }

  var ids = Set<Text>()
  for stem in said.action.union(said.actor) {
    ids.extend(@entries.all_with_key(it => it.first_stem, stem).keys())
  }

  var fitting = List<(Int, Text)>()
  for (id, authority) in @entries.get_all(ids.keys()) {
    if authority.fit(said) is some(fit) { fitting.push((Int(fit), id)) }
  }

  fitting.sort()
  fitting.first_items(max_suggestions).map(((_, id)) => id)
}

fn Authority.fit(self, said: Said) -> Fit? {
  if mentions(said.actor, @name) { return :named }
  if not @topics.any(topic => mentions(said.action, topic)) { return none }
  if @places.is_empty() { return :general }
  if @places.any(area => mentions(said.place, area)) { :local } else { none }
}

// A phrase has no stems if its words have become filler since it was saved.
fn mentions(said: Set<Text>, phrase: Str) -> Bool {
  stems = words.stems(phrase)
  not stems.is_empty() and stems.all(stem => said.has(stem))
}
