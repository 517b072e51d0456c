// Gives each petition points for the terms that it shares with a query, and more for rarer ones.
import ./catalog { Catalog, Part }
import ./query { Query }
import ./thesaurus { Term }
import ./word_lookup { holders_of_any, look_up, sorted_has, uses_any, uses_term }

// A long background shares many words with any other by chance, so only its rarest count.
const max_detail_terms = 20

// A term of the query, and the petitions that use it in one part. Each of them gets `points`.
pub data Clue { written: Text, part: Part, holders: List<Int>, points: Int }

// A word of her action is worth the most, and more again if it's in the petition's action too.
pub fn find_clues(catalog: Catalog, query: Query) -> List<Clue> {
  claim every number: Int {
    if uses_any(catalog, number, :content, query.action) { is_related_by(result, number) }
  }

  claim every number: Int {
    if is_related_by(result, number) {
      uses_any(catalog, number, :content, query.action)
        or uses_any(catalog, number, :content, query.details)
    }
  }

  var details = clues_for(catalog, query.details, :content, emphasis: 1)
  details.sort_by_int(clue => clue.holders.size)
  details.truncate(max_detail_terms)

  clues_for(catalog, query.action, :content, emphasis: 3)
    + clues_for(catalog, query.action, :action, emphasis: 3)
    + details
    + clues_for(catalog, query.place, :place, emphasis: 2)
    + clues_for(catalog, query.actor, :actor, emphasis: 1)
}

fn clues_for(catalog: Catalog, terms: [Term], part: Part, emphasis: Int) -> List<Clue> {
  claim every clue in result {
    clue.part == part and every number in clue.holders { uses_any(catalog, number, part, terms) }
  }

  claim every number: Int {
    if uses_any(catalog, number, part, terms) {
      any clue in result { clue.holders.has(number) }
    }
  }

  open_count = catalog.open_count()
  holders_of = look_up(catalog, terms, part)
  var clues = List<Clue>()
  for at, term in terms {
    invariant every i in 0..at {
      every number: Int {
        if uses_term(catalog, number, part, terms[i]) {
          any clue in clues { clue.holders.has(number) }
        }
      }
    }

    holders = holders_of_any(holders_of, term.wordings)
    prove every number: Int {
      holders.has(number) == uses_term(catalog, number, part, term)
    }

    if holders.is_empty() { continue }
    points = emphasis * rarity(holders.size, open_count)
    clues.push(Clue { written: term.written, part, holders, points })
  }

  clues
}

// This is 7 for a word that every petition has, 24 for one in ten and 69 for one in a thousand.
pub fn rarity(holder_count: Int, open_count: Int) -> Int {
  (10.0 * (1.0 + F64(open_count) / F64(holder_count)).ln()).round().to_int()
    else panic("a clue has a holder")
}

// Both lists are by petition number. A petition is related if its content has a term of the query.
pub data Tally { scores: List<Size>, is_related: List<Bool> }

pub fn tally(clues: [Clue], petition_count: Size) -> Tally {
  claim every number: Int {
    if is_related_by(clues, number) { 0 <= number <= petition_count }
  }

  claim result.scores.size == petition_count + 1 and result.is_related.size == petition_count + 1
  claim every number in 0..=petition_count {
    result.scores[number] == score_of(clues, number)
      and result.is_related[number] == is_related_by(clues, number)
  }

  var scores = List.filled(petition_count + 1, Size(0))
  var is_related = List.filled(scores.size, false)
  for at, clue in clues {
    for done, number in clue.holders {
      invariant every i in 0..done { 0 <= clue.holders[i] <= petition_count }
      invariant every n in 0..=petition_count {
        scores[n] == score_of(clues[..at], n) + clue.holders[..done].count_of(n) * clue.points
      }

      invariant every n in 0..=petition_count {
        is_related[n]
          == (is_related_by(clues[..at], n)
            or (clue.part is :content and clue.holders[..done].has(n)))
      }

      scores[number] += clue.points
      if clue.part is :content { is_related[number] = true }
    }
  }

  Tally { scores, is_related }
}

pub fn shared_words(clues: [Clue], number: Int) -> List<Text> {
  var shared = List<Text>()
  for clue in clues {
    if sorted_has(clue.holders, number) { shared.push_unique(clue.written) }
  }

  shared
}

// The rest is for claims.

pub spec fn score_of(clues: [Clue], number: Int) -> Int {
  clues.sum(clue => clue.holders.count_of(number) * clue.points)
}

pub spec fn is_related_by(clues: [Clue], number: Int) -> Bool {
  any clue in clues { clue.part is :content and clue.holders.has(number) }
}

pub spec fn Tally.puts_above(self, one: Int, other: Int) -> Bool {
  @scores.get(one) is some(a)
    and @scores.get(other) is some(b)
    and (a > b or (a == b and one < other))
}
