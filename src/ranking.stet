// Ranks the open petitions by the uncommon words that they share with a description. It's given
// only the catalog, so drafts can't appear in a ranking or affect how rare a word seems.
import ./catalog { Catalog, Part, Petition }
import ./location { Location, PlaceIs }
import ./proposal { Proposal }
import ./thesaurus { Term, Wording }

pub const max_matches = 10

// A long background shares many words with any other by chance, so only its rarest count.
const max_detail_terms = 20

// The terms of each part of a description, any of which may still be empty. `location` is none if
// it has no place yet.
pub data Query {
  action: List<Term>,
  details: List<Term>,
  place: List<Term>,
  actor: List<Term>,
  location: Location?,
}

pub fn query_for(catalog: Catalog, action: Str, place: Str, actor: Str, details: Str) -> Query {
  action_terms = catalog.thesaurus.terms(action)
  Query {
    action: action_terms,
    details: catalog.thesaurus.terms(details).filter(term => {
      not action_terms.any(other => other.wordings == term.wordings)
    }),
    place: catalog.thesaurus.terms(place),
    actor: catalog.thesaurus.terms(actor),
    location: if place.is_empty() { none } else { location.locate(catalog, place) },
  }
}

// `shared` has the description's words that counted, as they were written there.
pub data Match {
  number: Int,
  petition: Petition,
  score: Int,
  shared: List<Text>,
  place_is: PlaceIs,
}

// The better of two matches has the lower key.
pub fn Match.rank_key(self) -> (Bool, Int, Int) { (@place_is is :elsewhere, -@score, @number) }

// A term of the description, and the petitions that use it in one part. Each of them gets `points`.
data Clue { written: Text, part: Part, holders: List<Int>, points: Int }

// For claims: whether an open petition says a term, in any of its wordings.
spec fn uses_term(catalog: Catalog, number: Int, part: Part, term: Term) -> Bool {
  opaque

  any wording in term.wordings {
    wording.size > 0 and every stem in wording { catalog.uses(number, part, stem) }
  }
}

spec fn uses_any(catalog: Catalog, number: Int, part: Part, terms: [Term]) -> Bool {
  any term in terms { uses_term(catalog, number, part, term) }
}

// What the clues say about a petition.
spec fn score_of(clues: [Clue], number: Int) -> Int {
  clues.sum(clue => clue.holders.count_of(number) * clue.points)
}

spec fn is_related_by(clues: [Clue], number: Int) -> Bool {
  any clue in clues { clue.part is :content and clue.holders.has(number) }
}

spec fn is_elsewhere(catalog: Catalog, hers: Location?, number: Int) -> Bool {
  catalog.petitions.row(number) is some(petition)
    and location.place_is(catalog, hers, petition.proposal.place) == :elsewhere
}

spec fn ranks_above(
  catalog: Catalog,
  hers: Location?,
  clues: [Clue],
  one: Int,
  other: Int,
) -> Bool {
  if is_elsewhere(catalog, hers, one) != is_elsewhere(catalog, hers, other) {
    is_elsewhere(catalog, hers, other)
  } else {
    score_of(clues, one) > score_of(clues, other)
      or (score_of(clues, one) == score_of(clues, other) and one < other)
  }
}

// Returns the best `count` matches, best first, and the older first in a tie. Those that are
// elsewhere rank after all the others. Sharing only a place or an actor doesn't make a match. The
// petitions in `also` follow, if they aren't among the best.
pub fn rank(
  catalog: Catalog,
  query: Query,
  count: Size = max_matches,
  also: [Int] = [],
) -> List<Match> {
  // A match is an open petition that uses a term of her action or her details, or else is in
  // `also`.
  claim every found in result {
    also.has(found.number)
      or uses_any(catalog, found.number, :content, query.action)
      or uses_any(catalog, found.number, :content, query.details)
  }

  claim every found in result {
    found.place_is == location.place_is(catalog, query.location, found.petition.proposal.place)
  }

  // Apart from those in `also`, there are at most `count`. Those that are elsewhere come last, and
  // each group goes by score and then by age.
  claim every j, found in result {
    if not also.has(found.number) {
      j < count and every i in 0..j {
        if (result[i].place_is == :elsewhere) != (found.place_is == :elsewhere) {
          found.place_is == :elsewhere
        } else {
          result[i].score > found.score
            or (result[i].score == found.score and result[i].number < found.number)
        }
      }
    }
  }

  // A petition for elsewhere never takes the place of one that isn't, and that uses a term of her
  // action.
  claim every found in result {
    if found.place_is == :elsewhere and not also.has(found.number) {
      every number: Int {
        if number >= 1 and uses_any(catalog, number, :content, query.action) {
          is_listed(result, number) or is_elsewhere(catalog, query.location, number)
        }
      }
    }
  }

  // One that uses a term of her action isn't missed while there's room for it.
  claim every number: Int {
    if number >= 1 and uses_any(catalog, number, :content, query.action) {
      is_listed(result, number) or result.size >= count
    }
  }

  rank_by(catalog, find_clues(catalog, query), query.location, count, also)
}

spec fn is_listed(matches: [Match], number: Int) -> Bool {
  any found in matches { found.number == number }
}

fn rank_by(
  catalog: Catalog,
  clues: [Clue],
  hers: Location?,
  count: Size,
  also: [Int],
) -> List<Match> {
  // Each is a published petition, with its own score.
  claim every found in result {
    catalog.petitions.row(found.number) == found.petition
      and found.score == score_of(clues, found.number)
      and found.place_is == location.place_is(catalog, hers, found.petition.proposal.place)
  }

  // None comes twice. Up to `count` related ones come first, in order, and the rest are from
  // `also`.
  claim every j in 0..result.size {
    every i in 0..j { result[i].number != result[j].number }
  }

  claim every j, found in result {
    if j < count and found.number >= 1 and is_related_by(clues, found.number) {
      every i in 0..j {
        ranks_above(catalog, hers, clues, result[i].number, found.number)
      }
    } else {
      also.has(found.number)
    }
  }

  // A related petition is only left out for `count` that rank above it, and none of `also` is.
  claim every number: Int {
    if number >= 1 and is_related_by(clues, number) and not is_listed(result, number) {
      result.size >= count
        and every i in 0..count { ranks_above(catalog, hers, clues, result[i].number, number) }
    }
  }

  claim every number in also { is_listed(result, number) }

  tallies = tally(clues, catalog.petitions.size())
  var numbers = elsewhere_last(catalog, hers, related_by_score(tallies), count)
  others = also.sorted_by(number => (-tallies.scores[number], number))
  add_others(edit numbers, elsewhere_last(catalog, hers, others, others.size))
  describe(catalog, clues, hers, tallies, numbers)
}

fn describe(
  catalog: Catalog,
  clues: [Clue],
  hers: Location?,
  tallies: Tally,
  numbers: [Int],
) -> List<Match> {
  claim result.size == numbers.size
  claim every i, found in result {
    found.number == numbers[i]
      and tallies.scores.get(found.number) == found.score
      and catalog.petitions.row(found.number) == found.petition
      and found.place_is == location.place_is(catalog, hers, found.petition.proposal.place)
  }

  var matches = List<Match>()
  for number in numbers {
    petition = catalog.petition(number)
    matches.push(Match {
      number,
      petition,
      score: tallies.scores[number],
      shared: shared_words(clues, number),
      place_is: location.place_is(catalog, hers, petition.proposal.place),
    })
  }

  matches
}

spec fn has_no_repeats(numbers: [Int]) -> Bool {
  every j in 0..numbers.size {
    every i in 0..j { numbers[i] != numbers[j] }
  }
}

fn add_others(edit numbers: List<Int>, others: [Int]) {
  claim numbers.size >= old numbers.size
    and every i in 0..old numbers.size { numbers[i] == (old numbers)[i] }
  claim every j in old numbers.size..numbers.size {
    others.has(numbers[j]) and not (old numbers).has(numbers[j])
  }

  claim every number in others { numbers.has(number) }
  claim if has_no_repeats(old numbers) { has_no_repeats(numbers) }

  for number in others { numbers.push_unique(number) }
}

// Both lists are by petition number.
data Tally { scores: List<Size>, is_related: List<Bool> }

fn tally(clues: [Clue], petition_count: Size) -> Tally {
  claim every number: Int {
    if is_related_by(clues, number) { 0 <= number <= petition_count }
  }

  claim result.scores.size == petition_count + 1 and result.is_related.size == petition_count + 1
  claim every number in 0..=petition_count {
    result.scores[number] == score_of(clues, number)
      and result.is_related[number] == is_related_by(clues, number)
  }

  var scores = List.filled(petition_count + 1, Size(0))
  var is_related = List.filled(scores.size, false)
  for at, clue in clues {
    for done, number in clue.holders {
      invariant every i in 0..done { 0 <= clue.holders[i] <= petition_count }
      invariant every n in 0..=petition_count {
        scores[n] == score_of(clues[..at], n) + clue.holders[..done].count_of(n) * clue.points
      }

      invariant every n in 0..=petition_count {
        is_related[n]
          == (is_related_by(clues[..at], n)
            or (clue.part is :content and clue.holders[..done].has(n)))
      }

      scores[number] += clue.points
      if clue.part is :content { is_related[number] = true }
    }
  }

  Tally { scores, is_related }
}

spec fn Tally.puts_above(self, one: Int, other: Int) -> Bool {
  @scores.get(one) is some(a)
    and @scores.get(other) is some(b)
    and (a > b or (a == b and one < other))
}

fn related_by_score(tallies: Tally) -> List<Int> {
  claim every number in result {
    1 <= number < tallies.scores.size and tallies.is_related.get(number) == true
  }

  claim every j in 0..result.size {
    every i in 0..j { tallies.puts_above(result[i], result[j]) }
  }

  claim every other in 1..tallies.scores.size {
    if tallies.is_related.get(other) == true { result.has(other) }
  }

  var numbers = List<Int>()
  for number in 1..tallies.scores.size {
    invariant every j in 0..numbers.size {
      every i in 0..j { numbers[i] < numbers[j] }
    }

    if tallies.is_related[number] { numbers.push(number) }
  }

  numbers.sort_by_int(number => -tallies.scores[number])
  numbers
}

spec fn is_earlier_in(numbers: [Int], one: Int, other: Int) -> Bool {
  any j in 0..numbers.size { numbers[j] == other and numbers[..j].has(one) }
}

spec fn keeps_order(some_of: [Int], numbers: [Int]) -> Bool {
  every j in 0..some_of.size {
    every i in 0..j { is_earlier_in(numbers, some_of[i], some_of[j]) }
  }
}

spec fn goes_before(
  catalog: Catalog,
  hers: Location?,
  numbers: [Int],
  one: Int,
  other: Int,
) -> Bool {
  if is_elsewhere(catalog, hers, one) != is_elsewhere(catalog, hers, other) {
    is_elsewhere(catalog, hers, other)
  } else {
    is_earlier_in(numbers, one, other)
  }
}

// Moves the petitions that are elsewhere to the end, and returns the first `count`. Finding a place
// on the map is slow, so it finds each one once, and no more of them than it has to.
fn elsewhere_last(catalog: Catalog, hers: Location?, numbers: [Int], count: Size) -> List<Int> {
  claim result.size <= count and every number in result { numbers.has(number) }
  claim every j in 0..result.size {
    every i in 0..j { goes_before(catalog, hers, numbers, result[i], result[j]) }
  }

  claim every other in numbers {
    if not result.has(other) {
      count < numbers.size
        and result.size == count
        and every number in result { goes_before(catalog, hers, numbers, number, other) }
    }
  }

  if hers?.is_on_map() != true { return numbers.first_items(count) }

  var near = List<Int>(), far = List<Int>(), known = Map<Text, PlaceIs>()
  for at, number in numbers {
    invariant near.size <= count and near.size + far.size == at
    invariant every place, found in known { found == location.place_is(catalog, hers, place) }
    invariant every n: Int {
      near.has(n) == (numbers[..at].has(n) and not is_elsewhere(catalog, hers, n))
        and far.has(n) == (numbers[..at].has(n) and is_elsewhere(catalog, hers, n))
    }

    invariant keeps_order(near, numbers) and keeps_order(far, numbers)

    if near.size == count { break }
    place = catalog.petition(number).proposal.place
    if not known.has(place) { known[place] = location.place_is(catalog, hers, place) }
    if known.get(place) == :elsewhere { far.push(number) } else { near.push(number) }
  }

  near + far.first_items(count - near.size)
}

// A word of her action is worth the most, and more again if it's in the petition's action too.
fn find_clues(catalog: Catalog, query: Query) -> List<Clue> {
  claim every number: Int {
    if uses_any(catalog, number, :content, query.action) { is_related_by(result, number) }
  }

  claim every number: Int {
    if is_related_by(result, number) {
      uses_any(catalog, number, :content, query.action)
        or uses_any(catalog, number, :content, query.details)
    }
  }

  var details = clues_for(catalog, query.details, :content, emphasis: 1)
  details.sort_by_int(clue => clue.holders.size)
  details.truncate(max_detail_terms)

  clues_for(catalog, query.action, :content, emphasis: 3)
    + clues_for(catalog, query.action, :action, emphasis: 3)
    + details
    + clues_for(catalog, query.place, :place, emphasis: 2)
    + clues_for(catalog, query.actor, :actor, emphasis: 1)
}

fn clues_for(catalog: Catalog, terms: [Term], part: Part, emphasis: Int) -> List<Clue> {
  claim every clue in result {
    clue.part == part and every number in clue.holders { uses_any(catalog, number, part, terms) }
  }

  claim every number: Int {
    if uses_any(catalog, number, part, terms) {
      any clue in result { clue.holders.has(number) }
    }
  }

  open_count = catalog.open_count()
  holders_of = look_up(catalog, terms, part)
  var clues = List<Clue>()
  for at, term in terms {
    invariant every i in 0..at {
      every number: Int {
        if uses_term(catalog, number, part, terms[i]) {
          any clue in clues { clue.holders.has(number) }
        }
      }
    }

    holders = holders_of_any(holders_of, term.wordings)
    prove every number: Int {
      holders.has(number) == uses_term(catalog, number, part, term)
    }

    if holders.is_empty() { continue }
    points = emphasis * rarity(holders.size, open_count)
    clues.push(Clue { written: term.written, part, holders, points })
  }

  clues
}

// Many phrases share a common word, so each stem is looked up only once.
fn look_up(catalog: Catalog, terms: [Term], part: Part) -> Map<Text, List<Int>> {
  claim is_from_index(result, catalog, part)

  var holders_of = Map<Text, List<Int>>()
  for term in terms {
    for wording in term.wordings {
      for stem in wording {
        if not holders_of.has(stem) { holders_of[stem] = catalog.petitions_with(stem, part) }
      }
    }
  }

  holders_of
}

spec fn is_from_index(holders_of: Map<Text, List<Int>>, catalog: Catalog, part: Part) -> Bool {
  every stem, holders in holders_of {
    is_ascending(holders)
      and every number: Int { holders.has(number) == catalog.uses(number, part, stem) }
  }
}

spec fn is_ascending(numbers: [Int]) -> Bool {
  every j in 0..numbers.size {
    every i in 0..j { numbers[i] < numbers[j] }
  }
}

spec fn holds_all(holders_of: Map<Text, List<Int>>, wording: [Text], number: Int) -> Bool {
  wording.size > 0 and every stem in wording {
    holders_of.get(stem) is some(holders) and holders.has(number)
  }
}

fn holders_of_any(holders_of: Map<Text, List<Int>>, wordings: [Wording]) -> List<Int> {
  proved require every _, holders in holders_of { is_ascending(holders) }
  claim is_ascending(result)
  claim every wording in wordings {
    every stem in wording { holders_of.has(stem) }
  }

  claim every number: Int {
    result.has(number) == any wording in wordings { holds_all(holders_of, wording, number) }
  }

  var holders = wordings.flat_map(wording => holders_of_all(holders_of, wording))
  holders.sort()
  holders.dedup()
  holders
}

fn holders_of_all(holders_of: Map<Text, List<Int>>, wording: [Text]) -> List<Int> {
  proved require every _, holders in holders_of { is_ascending(holders) }
  claim every stem in wording { holders_of.has(stem) }
  claim every number: Int { result.has(number) == holds_all(holders_of, wording, number) }

  var lists = List<[Int]>()
  for stem in wording {
    lists.push(holders_of.get(stem) else panic("every stem was looked up"))
  }

  lists.sort_by_int(list => list.size)
  prove every list in lists { is_ascending(list) }
  prove every number: Int {
    holds_all(holders_of, wording, number)
      == (lists.size > 0 and every list in lists { list.has(number) })
  }

  shortest = lists.first() else return []
  shortest.filter(number => lists[1..].all(list => sorted_has(list, number)))
}

fn sorted_has(numbers: [Int], number: Int) -> Bool {
  claim if is_ascending(numbers) { result == numbers.has(number) }

  numbers.get(numbers.partition_point(each => each < number)) == number
}

// This is 7 for a word that every petition has, 24 for one in ten and 69 for one in a thousand.
fn rarity(holder_count: Int, open_count: Int) -> Int {
  (10.0 * (1.0 + F64(open_count) / F64(holder_count)).ln()).round().to_int()
    else panic("a clue has a holder")
}

fn shared_words(clues: [Clue], number: Int) -> List<Text> {
  var shared = List<Text>()
  for clue in clues {
    if sorted_has(clue.holders, number) { shared.push_unique(clue.written) }
  }

  shared
}
