// Sets a draft beside the petitions that match it: how their words differ, and what the citizen has
// said about each. Her questions are chosen from this, and the clerk reads it.
import ./catalog { Catalog }
import ./closeness
import ./interview { About, Fact, Interview, Verdict }
import ./location { Location }
import ./profile { Profile, profile_of }
import ./ranking { Match }
import ./shortlist
import ./thesaurus { Meaning }
import ./words

// What a question or an answer is about. No petition has an authority, and a `part` is always of
// her own place.
pub type Subject = topic(Meaning) | place(Location) | actor(Meaning) | authority | part

pub fn subject_of(catalog: Catalog, about: About, written: Str) -> Subject {
  // So an answer is recognized when its subject comes up again.
  claim about is :authority | :part or result.is_same_as(result)

  match about {
    :topic => :topic(catalog.thesaurus.meaning(written))
    :place => :place(location.locate(catalog, written))
    :actor => :actor(catalog.thesaurus.meaning(written))
    :authority => :authority
    :part => :part
  }
}

// Whether they're one topic, place or actor, perhaps under two names.
pub fn Subject.is_same_as(self, other: Subject) -> Bool {
  match (self, other) {
    (:topic(one), :topic(two)) | (:actor(one), :actor(two)) => one.has_same_words_as(two)
    (:place(one), :place(two)) => one.shares_name_with(two)
    else => false
  }
}

// Whether the proposal has this topic, place or actor.
fn Subject.is_in(self, profile: Profile) -> Bool {
  match self {
    // A topic has no words if they have become filler since she answered.
    :topic(topic) => not topic.words.is_empty() and topic.is_in(profile.action.stems)
    :place(place) => profile.place.shares_name_with(place)
    :actor(actor) => profile.actor.has_same_words_as(actor)
    :authority | :part => false
  }
}

pub data Comparison {
  found: Match,
  profile: Profile,              // the petition's
  only_in_draft: List<Text>,     // words of her action that the petition doesn't use
  only_in_petition: List<Text>,  // words of its action that she doesn't use
  topics: Set<Text>,             // the stems of those, and of her own words
  is_close: Bool,                // worth asking her about
  is_further: Bool,              // below the best ten, so it's asked about after them
  same_place: Bool,
  same_actor: Bool,
  verdict: Verdict?,
  facts: List<Fact>,  // her other answers that bear on it
}

// For claims: whether neither her answers nor the map have ruled it out.
pub spec fn Comparison.is_left(self) -> Bool {
  @is_close
    and @verdict is none
    and every fact in @facts { fact.answer != :no }
    and (@found.place_is != :elsewhere
      or any fact in @facts { fact.about == :place and fact.answer == :yes })
}

// Whether an answer about this topic, place or actor is an answer about the petition. Where that
// has a synonym of what she wrote, it means what she does. So if she wrote "GPs", a "no" to
// "family" says nothing about a petition for family doctors.
pub fn Comparison.is_about(self, draft: Profile, subject: Subject) -> Bool {
  if subject is :part { return @found.place_is is :narrower }
  subject.is_in(@profile) and match subject {
    :topic(topic) => topic.is_in(@topics)
    :place(_) => not @same_place or subject.is_in(draft)
    :actor(_) => not @same_actor or subject.is_in(draft)
    :authority | :part => false
  }
}

fn Comparison.facts_among(self, known: [(Fact, Subject)], draft: Profile) -> List<Fact> {
  claim every fact in result {
    any each in known {
      identical(each.0, fact)
        and if each.1 is :place(place) { not @profile.place.is_apart_from(place) }
    }
  }

  known.filter_map(((fact, subject)) => if @is_about(draft, subject) { some(fact) } else { none })
}

// Returns a comparison for each petition on her shortlist, in that order.
pub fn compare(catalog: Catalog, interview: Interview) -> List<Comparison> {
  claim every each in result { each.verdict == interview.verdicts.get(each.found.number) }

  // The best ten are listed, and so is each very close one of the best fifty, as a close match.
  claim {
    hers = profile_of(catalog, interview.proposal)
    every at, found in shortlist.ranking_for(catalog, interview, 50) {
      if found.number == interview.published_as() {
        true
      } else if closeness.is_very_close(catalog, hers, found.petition.proposal) {
        any each in result { each.found.number == found.number and each.is_close }
      } else {
        at >= 10 or any each in result { each.found.number == found.number }
      }
    }
  }

  // A petition for another entry on the map hasn't her place.
  claim every each in result {
    theirs = location.locate(catalog, each.found.petition.proposal.place)
    if location.locate(catalog, interview.proposal.place).is_apart_from(theirs) {
      not each.same_place and each.found.place_is != :same
    }
  }

  // Her answer about one entry says nothing of a petition for another.
  claim every each in result {
    theirs = location.locate(catalog, each.found.petition.proposal.place)
    every fact in each.facts {
      if location.locate(catalog, fact.subject) returns named {
        fact.about != :place or not theirs.is_apart_from(named)
      }
    }
  }

  draft = profile_of(catalog, interview.proposal)
  known = current_facts(catalog, interview)

  shortlist.choose(catalog, interview, draft).map(listed => {
    found = listed.found
    theirs = profile_of(catalog, found.petition.proposal)
    only_in_petition = theirs.action.missing_from(draft.content)
    var compared = Comparison {
      found,
      profile: theirs,
      only_in_draft: draft.action.missing_from(theirs.content),
      only_in_petition,
      topics: draft.content.union(Set.of(only_in_petition.flat_map(word => words.stems(word)))),
      is_close: closeness.is_close(draft, theirs),
      is_further: listed.is_further,
      same_place: draft.place.shares_name_with(theirs.place),
      same_actor: draft.actor.has_same_words_as(theirs.actor),
      verdict: interview.verdicts.get(found.number),
      facts: [],
    }

    compared.facts = compared.facts_among(known, draft)
    compared
  })
}

// If she has answered about one thing under two names, the later answer stands.
fn current_facts(catalog: Catalog, interview: Interview) -> List<(Fact, Subject)> {
  claim every each in result {
    if location.locate(catalog, each.0.subject) returns named {
      each.0.about != :place or (each.1 is :place(place) and identical(place, named))
    }
  }

  var known = List<(Fact, Subject)>()
  for fact in interview.facts {
    subject = subject_of(catalog, fact.about, fact.subject)
    known.retain(((_, earlier)) => not earlier.is_same_as(subject))
    known.push((fact, subject))
  }

  known
}
