// Proves that checking just the entries that a change touched keeps the whole map sound.
import ./places { Place, PlaceMap }

spec fn entry(map: PlaceMap, id: Text) -> Place? { map.entries.contents().get(id) }

// Whether going up from this entry reaches one that lies within nothing, in a chain of at most
// `size` places that all exist.
pub spec fn reaches_top(map: PlaceMap, id: Text, size: Int) -> Bool {
  size >= 1
    and entry(map, id) is some(place)
    and if place.within is some(wider) { reaches_top(map, wider, size - 1) } else { true }
}

pub spec fn is_sound(map: PlaceMap) -> Bool {
  every id: Text {
    if entry(map, id) is not none { reaches_top(map, id, 10) }
  }
}

pub spec fn lies_directly_within(map: PlaceMap, inner: Text, id: Text) -> Bool {
  entry(map, inner) is some(place) and place.within is some(wider) and wider == id
}

// Whether no chain from this entry downwards has more than `size` places.
pub spec fn reaches_foot(map: PlaceMap, id: Text, size: Int) -> Bool {
  size >= 1 and every inner: Text {
    if lies_directly_within(map, inner, id) { reaches_foot(map, inner, size - 1) }
  }
}

// Whether every chain through this entry has at most ten places, or it's gone and none is left
// within it.
pub spec fn is_sound_at(map: PlaceMap, id: Text) -> Bool {
  if entry(map, id) is none {
    every inner: Text { not lies_directly_within(map, inner, id) }
  } else {
    any size: Int {
      reaches_top(map, id, size) and reaches_foot(map, id, 11 - size)
    }
  }
}

pub spec fn is_sound_where_changed(before: PlaceMap, after: PlaceMap) -> Bool {
  every id: Text {
    entry(after, id) == entry(before, id) or is_sound_at(after, id)
  }
}

pub proof fn empty_map_is_sound() { claim is_sound(PlaceMap {}) }

pub proof fn stays_sound(before: PlaceMap, after: PlaceMap) {
  claim if is_sound(before) and is_sound_where_changed(before, after) { is_sound(after) }

  if not (is_sound(before) and is_sound_where_changed(before, after)) { return }
  prove every id: Text {
    if entry(after, id) is not none { reaches_top(after, id, 10) }
  } by {
    if entry(after, id) is not none {
      if not is_sound_at(after, id) { keeps_its_way_up(before, after, id, 10) }
      prove every size: Int {
        if size <= 10 and reaches_top(after, id, size) { reaches_top(after, id, 10) }
      } by {
        if size <= 10 and reaches_top(after, id, size) { has_room(after, id, size, 10) }
      }
    }
  }
}

// A place's way up is as it was, or else passes through a changed entry, whose check covered it.
proof fn keeps_its_way_up(before: PlaceMap, after: PlaceMap, id: Text, size: Int) {
  require is_sound_where_changed(before, after)
  require reaches_top(before, id, size), entry(after, id) is not none
  claim reaches_top(after, id, size) or is_sound_at(after, id)
  decreases size

  if entry(after, id) == entry(before, id)
      and entry(after, id) is some(place)
      and place.within is some(wider) {
    keeps_its_way_up(before, after, wider, size - 1)
  }
}

proof fn has_room(map: PlaceMap, id: Text, size: Int, larger: Int) {
  require reaches_top(map, id, size), size <= larger
  claim reaches_top(map, id, larger)
  decreases size

  if entry(map, id) is some(place) and place.within is some(wider) {
    has_room(map, wider, size - 1, larger - 1)
  }
}

// Whether going up from `inner` comes to `outer` after this many steps.
spec fn lies_within(map: PlaceMap, inner: Text, outer: Text, steps: Int) -> Bool {
  steps >= 1
    and entry(map, inner) is some(place)
    and place.within is some(wider)
    and if steps == 1 { wider == outer } else { lies_within(map, wider, outer, steps - 1) }
}

// The harm that a sound map rules out, at any depth.
pub proof fn none_is_within_itself_or_one_gone(
  map: PlaceMap,
  inner: Text,
  outer: Text,
  steps: Int,
) {
  require is_sound(map), lies_within(map, inner, outer, steps)
  claim outer != inner and entry(map, outer) is not none

  is_nearer_top(map, inner, outer, steps, 10)
  if outer == inner { never_reaches_top(map, inner, steps, 10) }
}

proof fn is_nearer_top(map: PlaceMap, inner: Text, outer: Text, steps: Int, size: Int) {
  require lies_within(map, inner, outer, steps), reaches_top(map, inner, size)
  claim reaches_top(map, outer, size - steps)
  decreases steps

  if steps > 1 and entry(map, inner) is some(place) and place.within is some(wider) {
    is_nearer_top(map, wider, outer, steps - 1, size - 1)
  }
}

proof fn never_reaches_top(map: PlaceMap, id: Text, steps: Int, size: Int) {
  require lies_within(map, id, id, steps)
  claim not reaches_top(map, id, size)
  decreases max(size, 0)

  if reaches_top(map, id, size) {
    is_nearer_top(map, id, id, steps, size)
    never_reaches_top(map, id, steps, size - steps)
  }
}
