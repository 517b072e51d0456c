// Decides what comes next in an interview: a question, or one of its endings.
import ./authorities
import ./catalog { Catalog }
import ./comparison { Comparison }
import ./interview { Interview }
import ./profile
import ./questions { Question }

// `offer` asks whether she would approach the authority with this id. `full` is like `submit`, when
// a close match is left but the interview can't hold her answer about it.
pub type Step = ask(Question) | offer(Text) | join(Int) | approach(Text) | submit | full | finished

// `matches` is what `comparison.compare` gave for this interview.
pub fn next_step(catalog: Catalog, interview: Interview, matches: [Comparison]) -> Step {
  // She's advised to join only an open petition that she has said seeks the same result.
  claim if result is :join(number) {
    interview.verdicts.get(number)?.aim == :same and catalog.petitions.row(number)?.is_open == true
  }

  // And she is advised to, as soon as a match is one.
  claim if interview.outcome is none {
    every each in matches {
      if can_join(catalog, interview, each.found.number) { result is :join(_) }
    }
  }

  // She isn't offered an authority, or told that none is left, while a close match is.
  claim if result is :offer(_) | :submit {
    every each in matches { not each.is_left() }
  }

  // A question is about something new, and her answer has room.
  claim if result is :ask(_) | :offer(_) { interview.outcome is none }
  claim if result is :ask(:aim(number)) {
    interview.verdicts.size < 100
      and any each in matches { each.found.number == number and each.verdict is none }
  }

  claim if result is :ask(:difference(asked)) {
    interview.takes_new_fact(asked.about, asked.subject)
      and (asked.about != :part or asked.subject == interview.proposal.place)
  }

  claim if result is :offer(id) { interview.takes_new_fact(:authority, id) }

  if interview.outcome is not none { return :finished }
  for each in matches {
    if can_join(catalog, interview, each.found.number) { return :join(each.found.number) }
  }

  if chosen_authority(catalog, interview) is some(id) { return :approach(id) }
  if questions.next(catalog, interview, matches) is some(question) {
    return if question is :aim(_) and not interview.has_room_for_aim() {
      :full
    } else {
      :ask(question)
    }
  }

  if interview.has_room_for_fact() and authority_to_offer(catalog, interview) is some(id) {
    return :offer(id)
  }

  :submit
}

// Only her own word makes a petition one to join. No score is high enough to.
fn can_join(catalog: Catalog, interview: Interview, number: Int) -> Bool {
  claim result
    == (interview.verdicts.get(number)?.aim == :same
      and catalog.petitions.row(number)?.is_open == true)

  interview.aim_of(number) == :same and catalog.is_open(number)
}

fn chosen_authority(catalog: Catalog, interview: Interview) -> Text? {
  chosen = try interview.facts.last_where(fact => {
    fact.about is :authority and fact.answer is :yes and catalog.directory.entries.has(fact.subject)
  })

  chosen.subject
}

fn authority_to_offer(catalog: Catalog, interview: Interview) -> Text? {
  draft = profile.profile_of(catalog, interview.proposal)
  suggested = authorities.suggest(catalog, draft.action, draft.place, draft.actor)
  suggested.first_where(id => {
    not interview.facts.any(fact => fact.about is :authority and fact.subject == id)
  })
}
