// The clerks' map of places within places.
import server/store
import ./catalog { Label }
import ./map_proofs { is_sound_at, lies_directly_within, reaches_foot, reaches_top }
import ./proposal { Name }
import ./thesaurus { Meaning }
import ./words

// The most places in a chain, from one up to the widest that it lies within.
const max_chain = 10

// About this many ids can be read from an index in the time that it takes to compare one name.
const ids_per_name = 30

pub data Place { name: Name, within: Label? = none }

// All but `within` are from its name.
pub data PlaceIndexes {
  within: store.Index<Text>,
  spelling: store.Index<Text>,
  stem: store.Index<Text>,
  all_stems: store.Index<Text>,
}

pub PlaceIndexes is store.Indexes<Text, Place> {
  fn add_keys(edit self, _id: Text, place: Place) {
    claim every id: Text {
      @within.has(id) == ((old self).within.has(id) or place.within == id)
    }

    claim every spelling: Text {
      @spelling.has(spelling)
        == ((old self).spelling.has(spelling) or thesaurus.folded(place.name) == spelling)
    }

    if place.within is some(wider) { @within.add(wider) }
    @spelling.add(thesaurus.folded(place.name))
    stems = words.stems(place.name)
    for stem in stems { @stem.add(stem) }
    if not stems.is_empty() { @all_stems.add(key_of(stems)) }
  }
}

fn key_of(stems: [Text]) -> Text { stems.sorted().join(" ") }

pub data PlaceMap {
  entries: store.Table<Text, Place, store.InMemory, PlaceIndexes> = store.Table(),
}

pub PlaceMap is store.Tables

// For an id that came from the map.
pub fn PlaceMap.entry(self, id: Str) -> Place {
  @entries.get(id) else panic("no place lies within one that's gone")
}

// Returns `id`, and then each entry that it lies within, the nearest first.
pub fn PlaceMap.chain_from(self, id: Str) -> List<Text> {
  claim result.size > 0 and result[0] == id

  var chain: List<Text> = [id]
  while @entry(chain[chain.size - 1]).within is some(wider) { chain.push(wider) }
  chain
}

// For claims: whether this entry's name is `spelling`, once it's folded.
pub spec fn PlaceMap.is_spelled(self, id: Str, spelling: Str) -> Bool {
  @entries.row(id) is some(place) and thesaurus.folded(place.name) == spelling
}

pub fn PlaceMap.spelled(self, spelling: Str) -> List<Text> {
  claim every id: Text { result.has(id) == @is_spelled(id, spelling) }
  claim result.size < 2 or result[0] != result[1]

  @entries.all_with_key(it => it.spelling, spelling).keys()
}

// Returns the id of every entry whose name has the same words as `name`, and of few others. It
// can't find a name that's all filler, which has no words.
pub fn PlaceMap.candidates_by_words(self, name: Meaning) -> Set<Text> {
  if name.terms.all(term => term.wordings.size == 1) {
    // It has no synonyms, so the entry has just its words.
    return Set.of(@entries.all_with_key(it => it.all_stems, key_of(name.stems.keys())).keys())
  }

  // The entry says each of its words in some way, so it has one of these stems for each.
  var ways = name.words.map(word => {
    terms = name.terms.filter(term => term.own.has(word.stem))
    terms.flat_map(term => term.wordings.filter_map(it => it.min_by(stem => @count_with([stem]))))
  })

  ways.sort_by_int(stems => @count_with(stems))
  var sharing = @ids_with(ways[0])
  for stems in ways[1..] {
    if @count_with(stems) > ids_per_name * sharing.size { break }
    sharing = sharing.intersection(@ids_with(stems))
  }

  sharing
}

fn PlaceMap.count_with(self, stems: [Text]) -> Int {
  stems.sum(stem => @entries.count_by(it => it.stem, stem))
}

fn PlaceMap.ids_with(self, stems: [Text]) -> Set<Text> {
  Set.of(stems.flat_map(stem => @entries.all_with_key(it => it.stem, stem).keys()))
}

pub type Flaw = within_unknown | within_itself | too_deep | still_has_places

// Returns what's wrong with a map that was sound, now that this entry has been saved or removed.
pub fn PlaceMap.flaw_at(self, id: Str) -> Flaw? {
  claim if result is none { is_sound_at(self, id) }

  if not @entries.has(id) {
    return if @directly_within(id).is_empty() { none } else { :still_has_places }
  }

  var at: Text = id
  for steps in 0..max_chain {
    invariant every size: Int {
      if reaches_top(self, at, size) { reaches_top(self, id, size + steps) }
    }

    prove if @entries.row(at) is some(top) and top.within is none { reaches_top(self, at, 1) }
    place = @entries.get(at) else return :within_unknown
    at = place.within else return if @fits_in(id, max_chain - steps) { none } else { :too_deep }
    if at == id { return :within_itself }
  }

  :too_deep
}

// Whether no chain from this entry downwards has more than `room` places.
fn PlaceMap.fits_in(self, id: Str, room: Int) -> Bool {
  claim if result { reaches_foot(self, id, room) }

  // allow(may-not-terminate): `room` starts at ten or less, and each level has one less.
  room >= 1 and @directly_within(id).all(inner => @fits_in(inner, room - 1))
}

fn PlaceMap.directly_within(self, id: Str) -> List<Text> {
  claim every inner: Text { result.has(inner) == lies_directly_within(self, inner, id) }

  @entries.all_with_key(it => it.within, id).keys()
}
