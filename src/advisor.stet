// Decides what comes next in an interview: a question, or one of its endings.
import ./catalog { Catalog }
import ./comparison { Comparison }
import ./interview { Interview }
import ./questions { Question }

// `offer` asks whether she would approach the authority with this id.
pub type Step = ask(Question) | offer(Text) | join(Int) | approach(Text) | submit | finished

// `matches` is what `comparison.compare` gave for this interview.
pub fn next_step(catalog: Catalog, interview: Interview, matches: [Comparison]) -> Step {
  if interview.outcome is not none { return :finished }
  numbers = matches.map(each => each.found.number)
  if petition_to_join(catalog, interview, numbers) is some(number) { return :join(number) }
  if chosen_authority(catalog, interview) is some(id) { return :approach(id) }
  if questions.next(catalog, interview, matches) is some(question) { return :ask(question) }
  if authority_to_offer(catalog, interview) is some(id) { return :offer(id) }
  :submit
}

// Only her own word makes a petition one to join. No score is high enough to.
fn petition_to_join(catalog: Catalog, interview: Interview, best_first: [Int]) -> Int? {
  for number in best_first {
    if interview.aim_of(number) == :same and catalog.is_open(number) { return number }
  }

  none
}

fn chosen_authority(catalog: Catalog, interview: Interview) -> Text? {
  chosen = try interview.facts.last_where(fact => {
    fact.about is :authority and fact.answer is :yes and catalog.directory.entries.has(fact.subject)
  })

  chosen.subject
}

fn authority_to_offer(catalog: Catalog, interview: Interview) -> Text? {
  draft = comparison.meanings_of(catalog, interview.proposal)
  suggested = catalog.directory.suggest(draft.action, draft.place, draft.actor)
  suggested.first_where(id => {
    not interview.facts.any(fact => fact.about is :authority and fact.subject == id)
  })
}
