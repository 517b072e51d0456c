// Ranks the open petitions by the uncommon words that they share with a description. It's given
// only the catalog, so drafts can't appear in a ranking or affect how rare a word seems.
import ./catalog { Catalog, Part, Petition }
import ./proposal { Proposal }
import ./thesaurus { Term }

pub const max_matches = 10

// A long background shares many words with any other by chance, so only its rarest count.
const max_detail_terms = 20

// The terms of each part of a description, any of which may still be empty.
pub data Query { action: List<Term>, details: List<Term>, place: List<Term>, actor: List<Term> }

pub fn query_for(catalog: Catalog, action: Str, place: Str, actor: Str, details: Str) -> Query {
  action_terms = catalog.thesaurus.terms(action)
  Query {
    action: action_terms,
    details: catalog.thesaurus.terms(details).filter(term => {
      not action_terms.any(other => other.wordings == term.wordings)
    }),
    place: catalog.thesaurus.terms(place),
    actor: catalog.thesaurus.terms(actor),
  }
}

// `shared` has the description's words that counted, as they were written there.
pub data Match { number: Int, petition: Petition, score: Int, shared: List<Text> }

// A term of the description, and the petitions that use it in one part. Each of them gets `points`.
data Clue { written: Text, part: Part, holders: List<Int>, points: Int }

// Returns the best matches, best first, and the older first in a tie. Sharing only a place or an
// actor doesn't make a match. The petitions in `also` follow, if they aren't among the best.
pub fn rank(catalog: Catalog, query: Query, also: [Int] = []) -> List<Match> {
  clues = find_clues(catalog, query)
  var scores = List.filled(catalog.petitions.size() + 1, 0)
  var is_related = List.filled(scores.size, false)
  for clue in clues {
    for number in clue.holders {
      scores[number] += clue.points
      if clue.part is :subject { is_related[number] = true }
    }
  }

  var numbers = List<Int>()
  for number in 1..scores.size {
    if is_related[number] { numbers.push(number) }
  }

  numbers.sort_by_int(number => -scores[number])
  numbers.truncate(max_matches)
  for number in also.sorted_by(number => (-scores[number], number)) { numbers.push_unique(number) }

  numbers.map(number => Match {
    number,
    petition: catalog.petition(number),
    score: scores[number],
    shared: shared_words(clues, number),
  })
}

// A word of her action is worth the most, and more again if it's in the petition's action too.
fn find_clues(catalog: Catalog, query: Query) -> List<Clue> {
  var details = clues_for(catalog, query.details, :subject, emphasis: 1)
  details.sort_by_int(clue => clue.holders.size)
  details.truncate(max_detail_terms)

  clues_for(catalog, query.action, :subject, emphasis: 3)
    + clues_for(catalog, query.action, :action, emphasis: 3)
    + details
    + clues_for(catalog, query.place, :place, emphasis: 2)
    + clues_for(catalog, query.actor, :actor, emphasis: 1)
}

fn clues_for(catalog: Catalog, terms: [Term], part: Part, emphasis: Int) -> List<Clue> {
  open_count = catalog.open_count()

  // Many phrases share a common word, so each stem is looked up only once.
  var holders_of = Map<Text, List<Int>>()
  for term in terms {
    for wording in term.wordings {
      for stem in wording {
        if not holders_of.has(stem) { holders_of[stem] = catalog.petitions_with(stem, part) }
      }
    }
  }

  terms.filter_map(term => {
    var holders = term.wordings.flat_map(wording => holders_of_all(holders_of, wording))
    holders.sort()
    holders.dedup()
    if holders.is_empty() { return none }
    points = emphasis * rarity(holders.size, open_count)
    Clue { written: term.written, part, holders, points }
  })
}

fn holders_of_all(holders_of: Map<Text, List<Int>>, wording: [Text]) -> List<Int> {
  var lists = List<[Int]>()
  for stem in wording {
    lists.push(holders_of.get(stem) else panic("every stem was looked up"))
  }

  lists.sort_by_int(list => list.size)
  shortest = lists.first() else return []
  shortest.filter(number => lists[1..].all(list => sorted_has(list, number)))
}

fn sorted_has(numbers: [Int], number: Int) -> Bool {
  numbers.get(numbers.partition_point(each => each < number)) == number
}

// This is 7 for a word that every petition has, 24 for one in ten and 69 for one in a thousand.
fn rarity(holder_count: Int, open_count: Int) -> Int {
  (10.0 * (1.0 + F64(open_count) / F64(holder_count)).ln()).round().to_int()
    else panic("a clue has a holder")
}

fn shared_words(clues: [Clue], number: Int) -> List<Text> {
  var shared = List<Text>()
  for clue in clues {
    if sorted_has(clue.holders, number) { shared.push_unique(clue.written) }
  }

  shared
}
