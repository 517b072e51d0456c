// Finds the open petitions that use a term, which are called its holders, in the catalog's index.
import ./catalog { Catalog, Part }
import ./thesaurus { Term, Wording }

// Returns the holders of each stem in these terms. Many phrases share a common word, so each stem
// is looked up only once.
pub fn look_up(catalog: Catalog, terms: [Term], part: Part) -> Map<Text, List<Int>> {
  claim is_from_index(result, catalog, part)

  var holders_of = Map<Text, List<Int>>()
  for term in terms {
    for wording in term.wordings {
      for stem in wording {
        if not holders_of.has(stem) { holders_of[stem] = catalog.petitions_with(stem, part) }
      }
    }
  }

  holders_of
}

// Returns, in ascending order, the petitions that hold every stem of any one wording.
pub fn holders_of_any(holders_of: Map<Text, List<Int>>, wordings: [Wording]) -> List<Int> {
  proved require every _, holders in holders_of { is_ascending(holders) }
  claim is_ascending(result)
  claim every wording in wordings {
    every stem in wording { holders_of.has(stem) }
  }

  claim every number: Int {
    result.has(number) == any wording in wordings { holds_all(holders_of, wording, number) }
  }

  var holders = wordings.flat_map(wording => holders_of_all(holders_of, wording))
  holders.sort()
  holders.dedup()
  holders
}

fn holders_of_all(holders_of: Map<Text, List<Int>>, wording: [Text]) -> List<Int> {
  proved require every _, holders in holders_of { is_ascending(holders) }
  claim every stem in wording { holders_of.has(stem) }
  claim every number: Int { result.has(number) == holds_all(holders_of, wording, number) }

  var lists = List<[Int]>()
  for stem in wording {
    lists.push(holders_of.get(stem) else panic("every stem was looked up"))
  }

  lists.sort_by_int(list => list.size)
  prove every list in lists { is_ascending(list) }
  prove every number: Int {
    holds_all(holders_of, wording, number)
      == (lists.size > 0 and every list in lists { list.has(number) })
  }

  shortest = lists.first() else return []
  shortest.filter(number => lists[1..].all(list => sorted_has(list, number)))
}

pub fn sorted_has(numbers: [Int], number: Int) -> Bool {
  claim if is_ascending(numbers) { result == numbers.has(number) }

  numbers.get(numbers.partition_point(each => each < number)) == number
}

// The rest is for claims.

// Whether an open petition says a term, in any of its wordings.
pub spec fn uses_term(catalog: Catalog, number: Int, part: Part, term: Term) -> Bool {
  opaque

  any wording in term.wordings {
    wording.size > 0 and every stem in wording { catalog.uses(number, part, stem) }
  }
}

pub spec fn uses_any(catalog: Catalog, number: Int, part: Part, terms: [Term]) -> Bool {
  any term in terms { uses_term(catalog, number, part, term) }
}

spec fn is_from_index(holders_of: Map<Text, List<Int>>, catalog: Catalog, part: Part) -> Bool {
  every stem, holders in holders_of {
    is_ascending(holders)
      and every number: Int { holders.has(number) == catalog.uses(number, part, stem) }
  }
}

spec fn is_ascending(numbers: [Int]) -> Bool {
  every j in 0..numbers.size {
    every i in 0..j { numbers[i] < numbers[j] }
  }
}

spec fn holds_all(holders_of: Map<Text, List<Int>>, wording: [Text], number: Int) -> Bool {
  wording.size > 0 and every stem in wording {
    holders_of.get(stem) is some(holders) and holders.has(number)
  }
}
