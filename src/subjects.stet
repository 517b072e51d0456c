// What a question or an answer is about, and which petitions an answer bears on.
import ./catalog { Catalog }
import ./contrast { Contrast }
import ./interview { About, Fact, Interview }
import ./location { Location }
import ./profile { Profile }
import ./thesaurus { Meaning }

// No petition has an authority, and a `part` is always of her own place.
pub type Subject = topic(Meaning) | place(Location) | actor(Meaning) | authority | part

pub fn subject_of(catalog: Catalog, about: About, written: Str) -> Subject {
  // So an answer is recognized when its subject comes up again.
  claim about is :authority | :part or result.is_same_as(result)

  match about {
    :topic => :topic(catalog.thesaurus.meaning(written))
    :place => :place(location.locate(catalog, written))
    :actor => :actor(catalog.thesaurus.meaning(written))
    :authority => :authority
    :part => :part
  }
}

// Whether they're one topic, place or actor, perhaps under two names.
pub fn Subject.is_same_as(self, other: Subject) -> Bool {
  match (self, other) {
    (:topic(one), :topic(two)) | (:actor(one), :actor(two)) => one.has_same_words_as(two)
    (:place(one), :place(two)) => one.shares_name_with(two)
    else => false
  }
}

// Whether an answer about this topic, place or actor is an answer about the petition. Where that
// has a synonym of what she wrote, it means what she does. So if she wrote "GPs", a "no" to
// "family" says nothing about a petition for family doctors.
pub fn Subject.bears_on(self, draft: Profile, contrast: Contrast) -> Bool {
  if self is :part { return contrast.is_narrower }
  @is_in(contrast.theirs) and match self {
    :topic(topic) => topic.is_in(contrast.topics)
    :place(_) => not contrast.same_place or @is_in(draft)
    :actor(_) => not contrast.same_actor or @is_in(draft)
    :authority | :part => false
  }
}

// Whether the proposal has this topic, place or actor.
fn Subject.is_in(self, profile: Profile) -> Bool {
  match self {
    // A topic has no words if they have become filler since she answered.
    :topic(topic) => not topic.words.is_empty() and topic.is_in(profile.action.stems)
    :place(place) => profile.place.shares_name_with(place)
    :actor(actor) => profile.actor.has_same_words_as(actor)
    :authority | :part => false
  }
}

// If she has answered about one thing under two names, the later answer stands.
pub fn current_facts(catalog: Catalog, interview: Interview) -> List<(Fact, Subject)> {
  claim every each in result {
    if location.locate(catalog, each.0.subject) returns named {
      each.0.about != :place or (each.1 is :place(place) and identical(place, named))
    }
  }

  var known = List<(Fact, Subject)>()
  for fact in interview.facts {
    subject = subject_of(catalog, fact.about, fact.subject)
    known.retain(((_, earlier)) => not earlier.is_same_as(subject))
    known.push((fact, subject))
  }

  known
}

pub fn facts_bearing_on(
  known: [(Fact, Subject)],
  draft: Profile,
  contrast: Contrast,
) -> List<Fact> {
  claim every fact in result {
    any each in known {
      identical(each.0, fact)
        and if each.1 is :place(place) { not contrast.theirs.place.is_apart_from(place) }
    }
  }

  known.filter_map(((fact, subject)) => if subject.bears_on(draft, contrast) {
    some(fact)
  } else {
    none
  })
}
