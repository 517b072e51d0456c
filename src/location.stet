// Finds a written place on the clerks' map, and says how another place stands to it. It's worked
// out at each request, so a change to the map or the synonyms applies at once.
import ./catalog { Catalog }
import ./thesaurus { Meaning }
import ./words

// How a petition's or an authority's place stands to hers.
pub type PlaceIs = same | unknown | wider | narrower | elsewhere

// `chain` has the id of its entry, and then of each that it lies within, the nearest first. It's
// empty if the place isn't on the map.
pub data Location { meaning: Meaning, chain: List<Text> }

pub fn locate(catalog: Catalog, written: Str) -> Location {
  // If just one entry is spelled that way, it's that one.
  claim every id: Text {
    if every other: Text {
      catalog.map.is_spelled(other, thesaurus.folded(written)) == (other == id)
    } {
      result.chain.first() == id
    }
  }

  meaning = catalog.thesaurus.meaning(written)
  spec spelled = catalog.map.spelled(meaning.folded)
  prove if spelled.size > 0 { catalog.map.is_spelled(spelled[0], meaning.folded) }
  prove if spelled.size > 1 { catalog.map.is_spelled(spelled[1], meaning.folded) }
  chain = if only_entry(catalog, written, meaning) is some(id) {
    catalog.map.chain_from(id)
  } else {
    []
  }

  Location { meaning, chain }
}

// The spelling decides if just one entry has it, and otherwise the words do. Returns none if no
// entry has those, or if several do.
fn only_entry(catalog: Catalog, written: Str, meaning: Meaning) -> Text? {
  claim if catalog.map.spelled(meaning.folded) is [id] { result == id }

  spelled = catalog.map.spelled(meaning.folded)
  if spelled is [id] { return id }

  // The spelled ones are tried too, since a name that's all filler can't be found by its words.
  var found: Text? = none
  for id in Set.of(spelled).union(catalog.map.candidates_by_words(meaning)) {
    name = catalog.map.entry(id).name

    // A name has the same words as itself, so the first test only saves working them out.
    if name == written or meaning.has_same_words_as_text(name, catalog.thesaurus) {
      if found is not none { return none }
      found = id
    }
  }

  found
}

// For claims: whether they're two different entries on the map.
pub spec fn Location.is_apart_from(self, other: Location) -> Bool {
  @chain.size > 0 and other.chain.size > 0 and @chain[0] != other.chain[0]
}

pub fn Location.is_on_map(self) -> Bool { not @chain.is_empty() }

// If both places are on the map, their entries decide, and otherwise their words do. `hers` is none
// for a search that has no place.
pub fn place_is(catalog: Catalog, hers: Location?, written: Str) -> PlaceIs {
  claim if result is :elsewhere { hers?.is_on_map() == true }
  claim if result is :same and hers is some(her_place) and her_place.is_on_map() {
    not her_place.is_apart_from(locate(catalog, written))
  }

  location = hers else return :unknown
  if location.is_on_map() {
    theirs = locate(catalog, written)
    if theirs.is_on_map() { return place_is_on_map(location, theirs) }
  }

  if location.meaning.has_same_words_as_text(written, catalog.thesaurus) { :same } else { :unknown }
}

fn place_is_on_map(hers: Location, theirs: Location) -> PlaceIs {
  require hers.is_on_map() and theirs.is_on_map()

  match hers.steps_up_to(theirs) {
    some(0) => :same
    some(_) => :wider
    none => if theirs.steps_up_to(hers) is none { :elsewhere } else { :narrower }
  }
}

// Returns none unless both are on the map, and `other` is this entry or one that it lies within.
pub fn Location.steps_up_to(self, other: Location) -> Int? { @chain.find(try other.chain.first()) }

// Whether their names have the same words, and the map doesn't tell them apart. This gives a
// match's `same_place`, and decides which petitions an answer about a place bears on.
//
// It's narrower than a `place_is` of `same`. "Britain" and "United Kingdom" may each be listed as a
// synonym of the entry "UK", but they don't share a name unless one list has them both.
pub fn Location.shares_name_with(self, other: Location) -> Bool {
  if @is_on_map() and other.is_on_map() and @chain[0] != other.chain[0] { return false }
  @meaning.has_same_words_as(other.meaning)
}

// Every way of writing her place, or one that it lies within, has only these stems or else one of
// these spellings. Testing that is much quicker than finding a place on the map.
pub type Surroundings { stems: Set<Text>, spellings: Set<Text> }

pub fn Location.surroundings(self, catalog: Catalog) -> Surroundings {
  names = [@meaning] + @chain.map(id => catalog.thesaurus.meaning(catalog.map.entry(id).name))
  Surroundings {
    stems: Set.of(names.flat_map(name => name.implied_stems().keys())),
    spellings: Set.of(names.map(name => name.folded)),
  }
}

// If this is false, the place is neither the same as hers nor wider.
pub fn Surroundings.may_have(self, written: Str) -> Bool {
  words.stems(written).all(stem => @stems.has(stem)) or @spellings.has(thesaurus.folded(written))
}
