// Chooses the question that best separates the closest matches.
import ./catalog { Catalog }
import ./comparison { Comparison }
import ./interview { About, Choice, Interview }
import ./profile
import ./subjects

// Topics are picked by counting words, so they're the likeliest questions to be beside the point.
const max_topic_questions = 3

// `petitions` are the remaining matches that have this topic, place or actor, or are for a part of
// this place.
pub data Difference { about: About, subject: Text, petitions: List<Int> }
pub type Question = aim(Int) | difference(Difference)

// Returns none once she has accounted for every close match. While one of the best ten is left,
// the further ones only count towards the question about a part of her place.
pub fn next(catalog: Catalog, interview: Interview, matches: [Comparison]) -> Question? {
  claim (result is none) == every each in matches { not each.is_left() }

  claim if result is some(:aim(number)) {
    any each in matches { each.found.number == number and each.verdict is none }
  }

  claim if result is some(:difference(asked)) {
    interview.takes_new_fact(asked.about, asked.subject)
      and (asked.about != :part or asked.subject == interview.proposal.place)
  }

  is_past_ten = not matches.any(each => is_undecided(each) and not each.is_further)
  remaining = matches.filter(each => is_undecided(each) and each.is_further == is_past_ten)
  leader = try remaining.min_by(each => (-topics_confirmed(each), each.found.rank_key()))
  differences = open_differences(catalog, interview, remaining)

  // A question that bears on only one petition is no quicker than asking about that petition.
  wide = differences.filter(each => each.petitions.size >= 2)
  widest = wide.min_by(each => (-evenness(each, remaining.size), -each.petitions.size))
  own = differences.first_where(each => {
    each.about is not :topic and each.petitions.has(leader.found.number)
  })

  chosen = widest else own else return :aim(leader.found.number)
  :difference(part_instead_of(chosen, interview, matches) else chosen)
}

// One question can stand for those about several places within hers.
fn part_instead_of(chosen: Difference, interview: Interview, matches: [Comparison]) -> Difference? {
  if chosen.about is not :place or interview.facts.any(fact => fact.about is :part) { return none }

  narrower = matches.filter(each => is_undecided(each) and each.found.place_is is :narrower)
  if not narrower.any(each => each.found.petition.proposal.place[..] == chosen.subject) {
    return none
  }

  // Two places have the same chain only if they're the same entry.
  if Set.of(narrower.map(each => each.contrast.theirs.place.chain)).size < 2 { return none }
  Difference {
    about: :part,
    subject: interview.proposal.place,
    petitions: narrower.map(each => each.found.number),
  }
}

// A "no" sets a petition aside. A "yes" to a topic doesn't set the others aside, since they may
// say it in other words. One that's elsewhere is set aside until she says "yes" to its place.
fn is_undecided(compared: Comparison) -> Bool {
  compared.is_close
    and compared.verdict is none
    and not compared.facts.any(fact => fact.answer is :no)
    and (compared.found.place_is is not :elsewhere
      or compared.facts.any(fact => fact.about is :place and fact.answer is :yes))
}

fn topics_confirmed(compared: Comparison) -> Int {
  compared.facts.count(fact => fact.about is :topic and fact.answer is :yes)
}

// The size of the smaller side, which is largest for a question that halves the matches.
fn evenness(difference: Difference, total: Int) -> Int {
  min(difference.petitions.size, total - difference.petitions.size)
}

// Returns how the remaining matches differ from her draft, apart from what she has answered. Places
// come first, then actors and then topics, which is also how ties are broken.
fn open_differences(
  catalog: Catalog,
  interview: Interview,
  remaining: [Comparison],
) -> List<Difference> {
  claim every each in result {
    each.about != :part and interview.takes_new_fact(each.about, each.subject)
  }

  if not interview.has_room_for_fact() { return [] }

  draft = profile.profile_of(catalog, interview.proposal)
  var found = List<Difference>()
  for about in [About.place, :actor, :topic] {
    answered = interview.facts
      .filter(fact => fact.about == about)
      .map(fact => subjects.subject_of(catalog, about, fact.subject))
    if about is :topic and answered.size >= max_topic_questions { continue }

    for subject in Set.of(remaining.flat_map(each => unshared(each, about))) {
      meant = subjects.subject_of(catalog, about, subject)
      if answered.any(earlier => earlier.is_same_as(meant)) { continue }
      petitions = remaining.filter_map(each => {
        if meant.bears_on(draft, each.contrast) { some(each.found.number) } else { none }
      })

      // A word that they all have separates none of them.
      if about is :topic and petitions.size == remaining.size { continue }
      found.push(Difference { about, subject, petitions })
    }
  }

  found
}

fn unshared(compared: Comparison, about: About) -> List<Text> {
  theirs = compared.found.petition.proposal
  match about {
    :place => if compared.found.place_is is :narrower | :unknown { [theirs.place] } else { [] }
    :actor => if compared.contrast.same_actor { [] } else { [theirs.actor] }
    :topic => compared.contrast.only_in_petition
    :authority | :part => []
  }
}
