// The clerks' map of places within places.
import server/store
import ./catalog { Label }
import ./proposal { Name }

// The most places in a chain, from one up to the widest that it lies within.
const max_chain = 10

pub data Place { name: Name, within: Label? = none }

pub data PlaceIndexes { within: store.Index<Text> }

pub PlaceIndexes is store.Indexes<Text, Place> {
  fn add_keys(edit self, _id: Text, place: Place) {
    if place.within is some(wider) { @within.add(wider) }
  }
}

pub data PlaceMap {
  entries: store.Table<Text, Place, store.InMemory, PlaceIndexes> = store.Table(),
}

pub PlaceMap is store.Tables

pub type Flaw = within_unknown | within_itself | too_deep | still_has_places

// Returns what's wrong with a map that was sound, now that this entry has been saved or removed.
pub fn PlaceMap.flaw_at(self, id: Str) -> Flaw? {
  if not @entries.has(id) {
    return if @directly_within(id).is_empty() { none } else { :still_has_places }
  }

  var at: Text = id
  for steps in 0..max_chain {
    place = @entries.get(at) else return :within_unknown
    at = place.within else return if @fits_in(id, max_chain - steps) { none } else { :too_deep }
    if at == id { return :within_itself }
  }

  :too_deep
}

// Whether no chain from this entry downwards has more than `room` places.
fn PlaceMap.fits_in(self, id: Str, room: Int) -> Bool {
  room >= 1 and @directly_within(id).all(inner => @fits_in(inner, room - 1))
}

fn PlaceMap.directly_within(self, id: Str) -> List<Text> {
  @entries.all_with_key(it => it.within, id).keys()
}
