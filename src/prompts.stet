// Puts a step of the interview into words, with what a client needs to answer it.
import json { Json }
import ./advisor { Step }
import ./catalog { Catalog }
import ./interview { Aim, Choice }
import ./proposal { Proposal }
import ./questions { Difference }

pub type Prompt = question(Asked) | join(Joining) | submit(Submitting)
pub Prompt is Json { tag = :member("type") }

// An answer repeats `about`, and `petition` or `subject`.
pub data Asked {
  about: Text,
  petition: Int? = none,
  subject: Text? = none,
  text: Text,
  choices: List<Text>,
  bears_on: List<Int>,
}

pub data Joining { petition: Int, text: Text }
pub data Submitting { text: Text }

pub fn prompt_for(catalog: Catalog, draft: Proposal, step: Step) -> Prompt {
  match step {
    :ask(:aim(number)) => :question(Asked {
      about: "aim",
      petition: number,
      text: "{quote(catalog, number)} Does it seek the same result as yours, the opposite, or a different one?",
      choices: Aim.all.map(aim => copy aim.name),
      bears_on: [number],
    })
    :ask(:difference(difference)) => :question(Asked {
      about: difference.about.name,
      subject: difference.subject,
      text: word_difference(draft, difference),
      choices: Choice.all.map(choice => copy choice.name),
      bears_on: difference.petitions,
    })
    :join(petition) => :join(Joining {
      petition,
      text: "{quote(catalog, petition)} It seeks the same result as yours, so you could join it.",
    })
    :submit => :submit(Submitting {
      text: "No close match is left. You can submit your draft, and a clerk will see how it compares.",
    })
  }
}

fn quote(catalog: Catalog, number: Int) -> Text {
  "Petition {number} says “{catalog.petition(number).proposal.action}”."
}

fn word_difference(draft: Proposal, difference: Difference) -> Text {
  subject = difference.subject
  match difference.about {
    :place =>
      "You named “{draft.place}”. Would a petition about “{subject}” cover the place you mean?"
    :actor => "You want “{draft.actor}” to act. Would action by “{subject}” do as well?"
    :topic => "Some similar petitions mention “{subject}”. Is that part of what you want?"
  }
}
