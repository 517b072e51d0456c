// Puts petition numbers in the ranking's order: by score and then by age, with those that are
// elsewhere last.
import ./catalog { Catalog }
import ./location { Location, PlaceIs }
import ./scoring { Tally }

// The sort is stable, so the older of two with one score comes first.
pub fn related_by_score(tallies: Tally) -> List<Int> {
  claim every number in result {
    1 <= number < tallies.scores.size and tallies.is_related.get(number) == true
  }

  claim every j in 0..result.size {
    every i in 0..j { tallies.puts_above(result[i], result[j]) }
  }

  claim every other in 1..tallies.scores.size {
    if tallies.is_related.get(other) == true { result.has(other) }
  }

  var numbers = List<Int>()
  for number in 1..tallies.scores.size {
    invariant every j in 0..numbers.size {
      every i in 0..j { numbers[i] < numbers[j] }
    }

    if tallies.is_related[number] { numbers.push(number) }
  }

  numbers.sort_by_int(number => -tallies.scores[number])
  numbers
}

// Moves the petitions that are elsewhere to the end, and returns the first `count`. Finding a place
// on the map is slow, so it finds each one once, and no more of them than it has to.
pub fn elsewhere_last(catalog: Catalog, hers: Location?, numbers: [Int], count: Size) -> List<Int> {
  claim result.size <= count and every number in result { numbers.has(number) }
  claim every j in 0..result.size {
    every i in 0..j { goes_before(catalog, hers, numbers, result[i], result[j]) }
  }

  claim every other in numbers {
    if not result.has(other) {
      count < numbers.size
        and result.size == count
        and every number in result { goes_before(catalog, hers, numbers, number, other) }
    }
  }

  if hers?.is_on_map() != true { return numbers.first_items(count) }

  var near = List<Int>(), far = List<Int>(), known = Map<Text, PlaceIs>()
  for at, number in numbers {
    invariant near.size <= count and near.size + far.size == at
    invariant every place, found in known { found == location.place_is(catalog, hers, place) }
    invariant every n: Int {
      near.has(n) == (numbers[..at].has(n) and not is_elsewhere(catalog, hers, n))
        and far.has(n) == (numbers[..at].has(n) and is_elsewhere(catalog, hers, n))
    }

    invariant keeps_order(near, numbers) and keeps_order(far, numbers)

    if near.size == count { break }
    place = catalog.petition(number).proposal.place
    if not known.has(place) { known[place] = location.place_is(catalog, hers, place) }
    if known.get(place) == :elsewhere { far.push(number) } else { near.push(number) }
  }

  near + far.first_items(count - near.size)
}

// Adds those that it doesn't have yet.
pub fn add_others(edit numbers: List<Int>, others: [Int]) {
  claim numbers.size >= old numbers.size
    and every i in 0..old numbers.size { numbers[i] == (old numbers)[i] }
  claim every j in old numbers.size..numbers.size {
    others.has(numbers[j]) and not (old numbers).has(numbers[j])
  }

  claim every number in others { numbers.has(number) }
  claim if has_no_repeats(old numbers) { has_no_repeats(numbers) }

  for number in others { numbers.push_unique(number) }
}

// The rest is for claims.

pub spec fn is_elsewhere(catalog: Catalog, hers: Location?, number: Int) -> Bool {
  catalog.petitions.row(number) is some(petition)
    and location.place_is(catalog, hers, petition.proposal.place) == :elsewhere
}

spec fn goes_before(
  catalog: Catalog,
  hers: Location?,
  numbers: [Int],
  one: Int,
  other: Int,
) -> Bool {
  if is_elsewhere(catalog, hers, one) != is_elsewhere(catalog, hers, other) {
    is_elsewhere(catalog, hers, other)
  } else {
    is_earlier_in(numbers, one, other)
  }
}

spec fn is_earlier_in(numbers: [Int], one: Int, other: Int) -> Bool {
  any j in 0..numbers.size { numbers[j] == other and numbers[..j].has(one) }
}

spec fn keeps_order(some_of: [Int], numbers: [Int]) -> Bool {
  every j in 0..some_of.size {
    every i in 0..j { is_earlier_in(numbers, some_of[i], some_of[j]) }
  }
}

spec fn has_no_repeats(numbers: [Int]) -> Bool {
  every j in 0..numbers.size {
    every i in 0..j { numbers[i] != numbers[j] }
  }
}
