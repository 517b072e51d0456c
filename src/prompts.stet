// Puts a step of the interview into words, with what a client needs to answer it.
import json { Json }
import ./advisor { Step }
import ./authorities { Authority }
import ./catalog { Catalog }
import ./interview { About, Aim, Choice }
import ./proposal { Proposal }
import ./questions { Difference }

pub type Prompt =
  | question(Asked)
  | join(Joining)
  | approach(Approaching)
  | submit(Submitting)
  | finished

pub Prompt is Json { tag = :member("type") }

// An answer repeats `about`, and `petition` or `subject`.
pub data Asked {
  about: Text,
  petition: Int? = none,
  subject: Text? = none,
  text: Text,
  choices: List<Text>,
  bears_on: List<Int>,
}

pub data Joining { petition: Int, text: Text }
pub data Approaching { authority: Text, name: Text, contact: Text, text: Text }
pub data Submitting { text: Text }

pub fn prompt_for(catalog: Catalog, draft: Proposal, step: Step) -> Prompt {
  match step {
    :ask(:aim(number)) => :question(Asked {
      about: "aim",
      petition: number,
      text: "{quote(catalog, number)} Does it seek the same result as yours, the opposite, or a different one?",
      choices: Aim.all.map(aim => copy aim.name),
      bears_on: [number],
    })
    :ask(:difference(Difference { about, subject, petitions })) => {
      :question(yes_or_no(catalog, draft, about, subject, petitions))
    }
    :offer(id) => :question(yes_or_no(catalog, draft, :authority, id, []))
    :join(petition) => :join(Joining {
      petition,
      text: "{quote(catalog, petition)} It seeks the same result as yours, so you could join it.",
    })
    :approach(id) => {
      Authority { name, contact, .. } = authority(catalog, id)
      :approach(Approaching {
        authority: id,
        name,
        contact,
        text: "You could take this to {name}.",
      })
    }
    :submit => :submit(Submitting {
      text: "None of the best matches is left. You can submit your draft, and a clerk will see how it compares.",
    })
    :full => :submit(Submitting {
      text: "This interview can't hold more answers. You can submit your draft, and a clerk will see how it compares.",
    })
    :finished => :finished
  }
}

fn quote(catalog: Catalog, number: Int) -> Text {
  "Petition {number} says “{catalog.petition(number).proposal.action}”."
}

fn authority(catalog: Catalog, id: Str) -> Authority {
  catalog.directory.entries.get(id) else panic("the advisor found it in this catalog")
}

fn yes_or_no(
  catalog: Catalog,
  draft: Proposal,
  about: About,
  subject: Str,
  bears_on: [Int],
) -> Asked {
  text = match about {
    :place =>
      "You named “{draft.place}”. Would a petition about “{subject}” cover the place you mean?"
    :part => "Some similar petitions cover only part of “{subject}”. Would one of those do?"
    :actor => "You want “{draft.actor}” to act. Would action by “{subject}” do as well?"
    // This mustn't ask what she wants. If she's against a ban, "no" would lose "Do not ban it".
    :topic =>
      "Some similar petitions mention “{subject}”. Is yours about that too, either for or against?"
    :authority =>
      "{authority(catalog, subject).name} may deal with this. Would you rather approach them?"
  }

  Asked {
    about: about.name,
    subject,
    text,
    choices: Choice.all.map(choice => copy choice.name),
    bears_on,
  }
}
