// What the ranking looks for: a draft, or a description that's still being typed.
import ./catalog { Catalog }
import ./location { Location }
import ./thesaurus { Term }

// The terms of each part of a description, any of which may still be empty. `location` is none if
// it has no place yet.
pub data Query {
  action: List<Term>,
  details: List<Term>,
  place: List<Term>,
  actor: List<Term>,
  location: Location?,
}

pub fn query_for(catalog: Catalog, action: Str, place: Str, actor: Str, details: Str) -> Query {
  action_terms = catalog.thesaurus.terms(action)
  Query {
    action: action_terms,
    details: catalog.thesaurus.terms(details).filter(term => {
      not action_terms.any(other => other.wordings == term.wordings)
    }),
    place: catalog.thesaurus.terms(place),
    actor: catalog.thesaurus.terms(actor),
    location: if place.is_empty() { none } else { location.locate(catalog, place) },
  }
}
