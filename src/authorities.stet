// The clerks' directory of other bodies that a citizen could approach.
import server/store
import ./catalog { Catalog }
import ./location { Location, Surroundings }
import ./proposal { Name, ShortText }
import ./thesaurus { Meaning }
import ./words

const max_suggestions = 3

pub type Names = List<Name> where it.size <= 100, "must have at most 100 entries"

pub data Authority {
  name: Name,
  contact: ShortText,
  topics: Names,
  places: Names,  // If there are none, it acts everywhere.
}

pub data AuthorityIndexes { first_stem: store.Index<Text> }

pub AuthorityIndexes is store.Indexes<Text, Authority> {
  fn add_keys(edit self, _id: Text, authority: Authority) {
    for phrase in authority.topics + [authority.name] {
      if words.stems(phrase).first() is some(stem) { @first_stem.add(stem) }
    }
  }
}

pub data Directory {
  entries: store.Table<Text, Authority, store.InMemory, AuthorityIndexes> = store.Table(),
}

pub Directory is store.Tables

// In the order that they're suggested.
type Fit = named | local | general

data Said {
  action: Set<Text>,
  place: Set<Text>,
  actor: Set<Text>,
  location: Location,
  surroundings: Surroundings,
}

// Returns the ids of the authorities that she has named, or that deal with her action in her place.
pub fn suggest(catalog: Catalog, action: Meaning, place: Location, actor: Meaning) -> List<Text> {
  said = Said {
    action: action.implied_stems(),
    place: place.meaning.implied_stems(),
    actor: actor.implied_stems(),
    location: place,
    surroundings: place.surroundings(catalog),
  }

  var ids = Set<Text>()
  for stem in said.action.union(said.actor) {
    ids.extend(catalog.directory.entries.all_with_key(it => it.first_stem, stem).keys())
  }

  var fitting = List<(Int, Int, Text)>()
  for (id, authority) in catalog.directory.entries.get_all(ids.keys()) {
    if authority.fit(catalog, said) is some((fit, steps)) { fitting.push((Int(fit), steps, id)) }
  }

  fitting.sort()
  fitting.first_items(max_suggestions).map(((_, _, id)) => id)
}

// Also returns the steps up the map from her place to the nearest of a local one's.
fn Authority.fit(self, catalog: Catalog, said: Said) -> (Fit, Int)? {
  if mentions(said.actor, @name) { return (:named, 0) }
  if not @topics.any(topic => mentions(said.action, topic)) { return none }
  if @places.is_empty() { return (:general, 0) }
  (:local, try @places.filter_map(area => steps_to(area, catalog, said)).min())
}

// Returns none unless `area` counts as her place. The map decides if both are on it.
fn steps_to(area: Str, catalog: Catalog, said: Said) -> Int? {
  if said.location.is_on_map() {
    // This spares most of a large directory. The stems of her own words are among those it tests.
    if not said.surroundings.may_have(area) { return none }
    theirs = location.locate(catalog, area)
    if theirs.is_on_map() { return said.location.steps_up_to(theirs) }
  }

  if mentions(said.place, area) { 0 } else { none }
}

// A phrase has no stems if its words have become filler since it was saved.
fn mentions(said: Set<Text>, phrase: Str) -> Bool {
  stems = words.stems(phrase)
  not stems.is_empty() and stems.all(stem => said.has(stem))
}
