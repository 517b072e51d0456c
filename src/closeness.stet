// How near a petition's words are to a draft's. She's asked about a close match, and a very close
// one is listed even if it's below the best ten.
import ./catalog { Catalog }
import ./profile { Profile, content_of, profile_of }
import ./proposal { Proposal }
import ./thesaurus { Meaning }

// Whether at least a quarter of either action is in the other's content.
pub fn is_close(draft: Profile, theirs: Profile) -> Bool {
  overlaps(draft.action, theirs.content) or overlaps(theirs.action, draft.content)
}

// Whether more than half of either action is in the other's content. It's tried on up to forty
// petitions, so it doesn't work out their places and actors.
pub fn is_very_close(catalog: Catalog, draft: Profile, theirs: Proposal) -> Bool {
  claim if profile_of(catalog, theirs) returns their_profile {
    if result { is_close(draft, their_profile) }
  }

  is_mostly_in(draft.action, content_of(theirs))
    or is_mostly_in(catalog.thesaurus.meaning(theirs.action), draft.content)
}

fn overlaps(action: Meaning, content: Set<Text>) -> Bool {
  shared = count_shared(action, content)
  shared > 0 and 4 * shared >= action.words.size
}

fn is_mostly_in(action: Meaning, content: Set<Text>) -> Bool {
  2 * count_shared(action, content) > action.words.size
}

fn count_shared(action: Meaning, content: Set<Text>) -> Int {
  action.words.size - action.missing_from(content).size
}
