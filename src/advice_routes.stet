// Where an interview stands. It's worked out at each request and never saved, so it can't repeat
// advice that a later answer has ruled out.
import json { Json }
import uuid { Uuid }
import server/http { Request, SignedIn }
import server/verbs { Verbs }
import ./access
import ./advisor
import ./catalog { Catalog }
import ./comparison
import ./interview { About, Interview }
import ./prompts { Prompt }
import ./views { ComparisonView, comparison_view }

pub fn add_routes(edit router: http.Router<Text>) {
  router.read("GET /interviews/:id/advice", show)
}

pub data Advice is Json { next: Prompt, matches: List<ComparisonView> }

fn advise(catalog: Catalog, interview: Interview) -> Advice {
  // What is sent never recommends a petition that she has said opposes her aim.
  claim if result.next is :join(joining) { not interview.has_called_opposite(joining.petition) }
  claim if result.next is :join(joining) {
    interview.aim_of(joining.petition) == :same and catalog.is_open(joining.petition)
  }

  // Never recommending anything wouldn't do.
  claim every each in result.matches {
    number = each.petition.number
    if interview.outcome is none and interview.aim_of(number) == :same and catalog.is_open(number) {
      result.next is :join(_)
    }
  }

  // Unless her interview is full, she's only advised to submit once her answers or the map have
  // ruled out every close match that she's shown. Her "yes" to a place beats the map.
  claim if result.next is :submit(_) and interview.verdicts.size < 100 {
    every each in result.matches {
      not each.is_close
        or each.aim is not none
        or any fact in each.facts { fact.answer is :no }
        or (each.place_is == :elsewhere
          and every fact in each.facts { fact.about != :place or fact.answer != :yes })
    }
  }

  // She's only asked about something that she hasn't answered, and only if her answer has room.
  claim if result.next is :question(asked) {
    interview.outcome is none and match (asked.petition, asked.subject) {
      (some(number), none) => asked.about == "aim"
        and interview.takes_new_aim(number)
        and catalog.petitions.row(number) is not none
      (none, some(subject)) => any about: About {
        asked.about == about.name
          and interview.takes_new_fact(about, subject)
          and (about is not :authority or catalog.directory.entries.row(subject) is not none)
          and (about is not :part or subject == interview.proposal.place)
      }
      else => false
    }
  }

  matches = comparison.compare(catalog, interview)
  step = advisor.next_step(catalog, interview, matches)
  Advice {
    next: prompts.prompt_for(catalog, interview.proposal, step),
    matches: matches.map(comparison_view),
  }
}

fn show(caller: SignedIn<Text>, request: Request, id: Uuid) -> Advice {
  access.with_interview(caller, request, id, advise)
}
