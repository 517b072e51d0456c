// Finds a written place on the clerks' map, and says how another place stands to it. It's worked
// out at each request, so a change to the map or the synonyms applies at once.
import ./catalog { Catalog }
import ./thesaurus { Meaning }
import ./words

// How a petition's or an authority's place stands to hers.
pub type PlaceIs = same | unknown | wider | narrower | elsewhere

// `chain` has the id of its entry, and then of each that it lies within, the nearest first. It's
// empty if the place isn't on the map.
pub data Location { meaning: Meaning, chain: List<Text> }

pub fn locate(catalog: Catalog, written: Str) -> Location {
  // If just one entry is spelled that way, it's that one.
  claim every id: Text {
    if every other: Text {
      catalog.map.is_spelled(other, thesaurus.folded(written)) == (other == id)
    } {
      result.chain.first() == id
    }
  }

  meaning = catalog.thesaurus.meaning(written)
  spec spelled = catalog.map.spelled(meaning.folded)
  prove if spelled.size > 0 { catalog.map.is_spelled(spelled[0], meaning.folded) }
  prove if spelled.size > 1 { catalog.map.is_spelled(spelled[1], meaning.folded) }
  chain = if only_entry(catalog, written, meaning) is some(id) {
    catalog.map.chain_from(id)
  } else {
    []
  }

  Location { meaning, chain }
}

// The spelling decides if just one entry has it, and otherwise the words do. Returns none if no
// entry has those, or if several do.
fn only_entry(catalog: Catalog, written: Str, meaning: Meaning) -> Text? {
  claim if catalog.map.spelled(meaning.folded) is [id] { result == id }

  if catalog.map.spelled(meaning.folded) is [id] { return id }

  var found: Text? = none
  for id in catalog.map.candidates_for(meaning) {
    name = catalog.map.entry(id).name
    if name != written and not catalog.thesaurus.is_same(meaning, name) { continue }
    if found is not none { return none }
    found = id
  }

  found
}

// For claims: whether they're two different entries on the map.
pub spec fn Location.is_apart_from(self, other: Location) -> Bool {
  @chain.size > 0 and other.chain.size > 0 and @chain[0] != other.chain[0]
}

pub fn Location.is_on_map(self) -> Bool { not @chain.is_empty() }

// Whether their words are the same, and the map doesn't tell them apart.
pub fn Location.is_same_as(self, other: Location) -> Bool {
  if @is_on_map() and other.is_on_map() and @chain[0] != other.chain[0] { return false }
  @meaning.is_same_as(other.meaning)
}

// `hers` is none for a search that has no place.
pub fn place_is(catalog: Catalog, hers: Location?, written: Str) -> PlaceIs {
  claim if result is :elsewhere { hers?.is_on_map() == true }
  claim if result is :same and hers is some(her_place) and her_place.is_on_map() {
    not her_place.is_apart_from(locate(catalog, written))
  }

  location = hers else return :unknown
  if location.is_on_map() { return location.place_is(locate(catalog, written)) }
  if catalog.thesaurus.is_same(location.meaning, written) { :same } else { :unknown }
}

// `self` is her place.
pub fn Location.place_is(self, theirs: Location) -> PlaceIs {
  if @is_same_as(theirs) { return :same }
  (some(her_id), some(their_id)) = (@chain.first(), theirs.chain.first()) else return :unknown
  if her_id == their_id { return :same }
  if @chain.has(their_id) { return :wider }
  if theirs.chain.has(her_id) { :narrower } else { :elsewhere }
}

// Returns none unless their place is the same as hers, or wider.
pub fn Location.steps_up_to(self, theirs: Location) -> Int? {
  if @place_is(theirs) is :same { 0 } else { @chain.find(try theirs.chain.first()) }
}

// Every way of writing her place, or one that it lies within, has only these stems or else one of
// these spellings. Testing that is much quicker than finding a place on the map.
pub type Surroundings { stems: Set<Text>, spellings: Set<Text> }

pub fn Location.surroundings(self, catalog: Catalog) -> Surroundings {
  names = [@meaning] + @chain.map(id => catalog.thesaurus.meaning(catalog.map.entry(id).name))
  Surroundings {
    stems: Set.of(names.flat_map(name => name.implied_stems().keys())),
    spellings: Set.of(names.map(name => name.folded)),
  }
}

// If this is false, the place is neither the same as hers nor wider.
pub fn Surroundings.may_have(self, written: Str) -> Bool {
  words.stems(written).all(stem => @stems.has(stem)) or @spellings.has(thesaurus.folded(written))
}
