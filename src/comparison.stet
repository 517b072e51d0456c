// Sets a draft beside the petitions that match it: how their words differ, and what the citizen has
// said about each. Her questions are chosen from this, and the clerk reads it.
import ./catalog { Catalog }
import ./closeness
import ./contrast { Contrast, contrast_of }
import ./interview { Fact, Interview, Verdict }
import ./location
import ./profile { profile_of }
import ./ranking { Match }
import ./shortlist
import ./subjects

pub data Comparison {
  found: Match,
  contrast: Contrast,
  is_close: Bool,    // worth asking her about
  is_further: Bool,  // below the best ten, so it's asked about after them
  verdict: Verdict?,
  facts: List<Fact>,  // her other answers that bear on it
}

// For claims: whether neither her answers nor the map have ruled it out.
pub spec fn Comparison.is_left(self) -> Bool {
  @is_close
    and @verdict is none
    and every fact in @facts { fact.answer != :no }
    and (@found.place_is != :elsewhere
      or any fact in @facts { fact.about == :place and fact.answer == :yes })
}

// Returns a comparison for each petition on her shortlist, in that order.
pub fn compare(catalog: Catalog, interview: Interview) -> List<Comparison> {
  claim every each in result { each.verdict == interview.verdicts.get(each.found.number) }

  // The best ten are listed, and so is each very close one of the best fifty, as a close match.
  claim {
    hers = profile_of(catalog, interview.proposal)
    every at, found in shortlist.ranking_for(catalog, interview, 50) {
      if found.number == interview.published_as() {
        true
      } else if closeness.is_very_close(catalog, hers, found.petition.proposal) {
        any each in result { each.found.number == found.number and each.is_close }
      } else {
        at >= 10 or any each in result { each.found.number == found.number }
      }
    }
  }

  // A petition for another entry on the map hasn't her place.
  claim every each in result {
    theirs = location.locate(catalog, each.found.petition.proposal.place)
    if location.locate(catalog, interview.proposal.place).is_apart_from(theirs) {
      not each.contrast.same_place and each.found.place_is != :same
    }
  }

  // Her answer about one entry says nothing of a petition for another.
  claim every each in result {
    theirs = location.locate(catalog, each.found.petition.proposal.place)
    every fact in each.facts {
      if location.locate(catalog, fact.subject) returns named {
        fact.about != :place or not theirs.is_apart_from(named)
      }
    }
  }

  draft = profile_of(catalog, interview.proposal)
  known = subjects.current_facts(catalog, interview)
  shortlist.choose(catalog, interview, draft).map(listed => {
    contrast = contrast_of(catalog, draft, listed.found)
    Comparison {
      found: listed.found,
      is_close: closeness.is_close(draft, contrast.theirs),
      is_further: listed.is_further,
      verdict: interview.verdicts.get(listed.found.number),
      facts: subjects.facts_bearing_on(known, draft, contrast),
      contrast,
    }
  })
}
