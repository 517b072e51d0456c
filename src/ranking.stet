// Ranks the open petitions by the uncommon words that they share with a description. It's given
// only the catalog, so drafts can't appear in a ranking or affect how rare a word seems.
import ./catalog { Catalog, Petition }
import ./location { Location, PlaceIs }
import ./ordering { add_others, elsewhere_last, is_elsewhere, related_by_score }
import ./query { Query }
import ./scoring { Clue, Tally, find_clues, is_related_by, score_of, shared_words, tally }
import ./word_lookup { uses_any }

pub const max_matches = 10

// `shared` has the description's words that counted, as they were written there.
pub data Match {
  number: Int,
  petition: Petition,
  score: Int,
  shared: List<Text>,
  place_is: PlaceIs,
}

// The better of two matches has the lower key.
pub fn Match.rank_key(self) -> (Bool, Int, Int) { (@place_is is :elsewhere, -@score, @number) }

// Returns the best `count` matches, best first, and the older first in a tie. Those that are
// elsewhere rank after all the others. Sharing only a place or an actor doesn't make a match. The
// petitions in `also` follow, if they aren't among the best.
pub fn rank(
  catalog: Catalog,
  query: Query,
  count: Size = max_matches,
  also: [Int] = [],
) -> List<Match> {
  // A match is an open petition that uses a term of her action or her details, or else is in
  // `also`.
  claim every found in result {
    also.has(found.number)
      or uses_any(catalog, found.number, :content, query.action)
      or uses_any(catalog, found.number, :content, query.details)
  }

  claim every found in result {
    found.place_is == location.place_is(catalog, query.location, found.petition.proposal.place)
  }

  // Apart from those in `also`, there are at most `count`. Those that are elsewhere come last, and
  // each group goes by score and then by age.
  claim every j, found in result {
    if not also.has(found.number) {
      j < count and every i in 0..j {
        if (result[i].place_is == :elsewhere) != (found.place_is == :elsewhere) {
          found.place_is == :elsewhere
        } else {
          result[i].score > found.score
            or (result[i].score == found.score and result[i].number < found.number)
        }
      }
    }
  }

  // A petition for elsewhere never takes the place of one that isn't, and that uses a term of her
  // action.
  claim every found in result {
    if found.place_is == :elsewhere and not also.has(found.number) {
      every number: Int {
        if number >= 1 and uses_any(catalog, number, :content, query.action) {
          is_listed(result, number) or is_elsewhere(catalog, query.location, number)
        }
      }
    }
  }

  // One that uses a term of her action isn't missed while there's room for it.
  claim every number: Int {
    if number >= 1 and uses_any(catalog, number, :content, query.action) {
      is_listed(result, number) or result.size >= count
    }
  }

  rank_by(catalog, find_clues(catalog, query), query.location, count, also)
}

fn rank_by(
  catalog: Catalog,
  clues: [Clue],
  hers: Location?,
  count: Size,
  also: [Int],
) -> List<Match> {
  // Each is a published petition, with its own score.
  claim every found in result {
    catalog.petitions.row(found.number) == found.petition
      and found.score == score_of(clues, found.number)
      and found.place_is == location.place_is(catalog, hers, found.petition.proposal.place)
  }

  // None comes twice. Up to `count` related ones come first, in order, and the rest are from
  // `also`.
  claim every j in 0..result.size {
    every i in 0..j { result[i].number != result[j].number }
  }

  claim every j, found in result {
    if j < count and found.number >= 1 and is_related_by(clues, found.number) {
      every i in 0..j {
        ranks_above(catalog, hers, clues, result[i].number, found.number)
      }
    } else {
      also.has(found.number)
    }
  }

  // A related petition is only left out for `count` that rank above it, and none of `also` is.
  claim every number: Int {
    if number >= 1 and is_related_by(clues, number) and not is_listed(result, number) {
      result.size >= count
        and every i in 0..count { ranks_above(catalog, hers, clues, result[i].number, number) }
    }
  }

  claim every number in also { is_listed(result, number) }

  tallies = tally(clues, catalog.petitions.size())
  var numbers = elsewhere_last(catalog, hers, related_by_score(tallies), count)
  others = also.sorted_by(number => (-tallies.scores[number], number))
  add_others(edit numbers, elsewhere_last(catalog, hers, others, others.size))
  describe(catalog, clues, hers, tallies, numbers)
}

fn describe(
  catalog: Catalog,
  clues: [Clue],
  hers: Location?,
  tallies: Tally,
  numbers: [Int],
) -> List<Match> {
  claim result.size == numbers.size
  claim every i, found in result {
    found.number == numbers[i]
      and tallies.scores.get(found.number) == found.score
      and catalog.petitions.row(found.number) == found.petition
      and found.place_is == location.place_is(catalog, hers, found.petition.proposal.place)
  }

  var matches = List<Match>()
  for number in numbers {
    petition = catalog.petition(number)
    matches.push(Match {
      number,
      petition,
      score: tallies.scores[number],
      shared: shared_words(clues, number),
      place_is: location.place_is(catalog, hers, petition.proposal.place),
    })
  }

  matches
}

// The rest is for claims.

spec fn is_listed(matches: [Match], number: Int) -> Bool {
  any found in matches { found.number == number }
}

spec fn ranks_above(
  catalog: Catalog,
  hers: Location?,
  clues: [Clue],
  one: Int,
  other: Int,
) -> Bool {
  if is_elsewhere(catalog, hers, one) != is_elsewhere(catalog, hers, other) {
    is_elsewhere(catalog, hers, other)
  } else {
    score_of(clues, one) > score_of(clues, other)
      or (score_of(clues, one) == score_of(clues, other) and one < other)
  }
}
