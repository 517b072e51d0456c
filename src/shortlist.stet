// Chooses the petitions that a citizen and a clerk are shown beside her draft.
import ./catalog { Catalog }
import ./closeness { is_very_close }
import ./interview { Interview }
import ./location
import ./profile { Profile }
import ./proposal { Proposal }
import ./query { query_for }
import ./ranking { Match }

// Nothing below this place in the ranking is brought in.
const max_considered = 50

// A further match is one that's below the best ten.
pub data Listed { found: Match, is_further: Bool }

// Returns the best ten matches, best first. They're followed by any of the next forty that is very
// close, and by every petition whose aim she has judged, in the ranking's order. Her own is left
// out once it's published. `draft` is the profile of her proposal.
pub fn choose(catalog: Catalog, interview: Interview, draft: Profile) -> List<Listed> {
  claim every at, found in ranking_for(catalog, interview, max_considered) {
    if found.number != interview.published_as()
        and (at < 10 or is_very_close(catalog, draft, found.petition.proposal)) {
      any kept in result { identical(kept.found, found) }
    }
  }

  claim every kept in result {
    any found in ranking_for(catalog, interview, max_considered) { identical(kept.found, found) }
  }

  ranked = ranking_for(catalog, interview, max_considered)
  best = ranked.first_items(ranking.max_matches)
  further = ranked[best.size..].filter(found => {
    interview.verdicts.has(found.number) or is_very_close(catalog, draft, found.petition.proposal)
  })

  var matches = best + further.sorted_by(found => found.rank_key())
  matches.retain(found => found.number != interview.published_as())

  prove every at, found in ranked {
    if found.number != interview.published_as()
        and (at < 10 or is_very_close(catalog, draft, found.petition.proposal)) {
      any kept in matches { identical(kept, found) }
    }
  }

  prove every kept in matches {
    any found in ranked { identical(kept, found) }
  }

  matches.map(found => {
    Listed { found, is_further: not best.any(other => other.number == found.number) }
  })
}

pub fn ranking_for(catalog: Catalog, interview: Interview, count: Size) -> List<Match> {
  claim every found in result {
    if location.locate(catalog, interview.proposal.place) returns hers {
      if location.locate(catalog, found.petition.proposal.place) returns theirs {
        found.place_is != :same or not hers.is_apart_from(theirs)
      }
    }
  }

  Proposal { action, place, actor, details } = interview.proposal
  query = query_for(catalog, action, place, actor, details)
  ranking.rank(catalog, query, count, also: interview.verdicts.keys())
}
