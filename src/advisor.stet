// Decides what comes next in an interview: a question, or one of its endings.
import ./catalog { Catalog }
import ./comparison { Comparison }
import ./interview { About, Choice, Interview }
import ./questions { Question }

pub type Step = ask(Question) | join(Int) | submit

// `matches` is what `comparison.compare` gave for this interview.
pub fn next_step(catalog: Catalog, interview: Interview, matches: [Comparison]) -> Step {
  numbers = matches.map(each => each.found.number)
  if petition_to_join(catalog, interview, numbers) is some(number) { return :join(number) }
  if questions.next(catalog, interview, matches) is some(question) { return :ask(question) }
  :submit
}

// Only her own word makes a petition one to join. No score is high enough to.
fn petition_to_join(catalog: Catalog, interview: Interview, best_first: [Int]) -> Int? {
  for number in best_first {
    if interview.aim_of(number) == :same and catalog.is_open(number) { return number }
  }

  none
}
