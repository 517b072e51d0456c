// How a petition differs from a draft, before any of her answers are counted.
import ./catalog { Catalog }
import ./profile { Profile, profile_of }
import ./ranking { Match }
import ./words

pub data Contrast {
  theirs: Profile,               // the petition's
  only_in_draft: List<Text>,     // words of her action that the petition doesn't use
  only_in_petition: List<Text>,  // words of its action that she doesn't use
  topics: Set<Text>,             // the stems of those, and of her own words
  same_place: Bool,
  is_narrower: Bool,  // Its place lies within hers.
  same_actor: Bool,
}

pub fn contrast_of(catalog: Catalog, draft: Profile, found: Match) -> Contrast {
  theirs = profile_of(catalog, found.petition.proposal)
  only_in_petition = theirs.action.missing_from(draft.content)
  Contrast {
    only_in_draft: draft.action.missing_from(theirs.content),
    topics: draft.content.union(Set.of(only_in_petition.flat_map(word => words.stems(word)))),
    same_place: draft.place.shares_name_with(theirs.place),
    is_narrower: found.place_is is :narrower,
    same_actor: draft.actor.has_same_words_as(theirs.actor),
    only_in_petition,
    theirs,
  }
}
