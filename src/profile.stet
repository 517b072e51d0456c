// A draft or a petition, read in the light of the clerks' synonym lists and their map.
import ./catalog { Catalog, Part }
import ./location { Location }
import ./proposal { Proposal }
import ./thesaurus { Meaning }

pub data Profile { action: Meaning, content: Set<Text>, place: Location, actor: Meaning }

pub fn profile_of(catalog: Catalog, proposal: Proposal) -> Profile {
  Profile {
    action: catalog.thesaurus.meaning(proposal.action),
    content: content_of(proposal),
    place: location.locate(catalog, proposal.place),
    actor: catalog.thesaurus.meaning(proposal.actor),
  }
}

// Returns the stems of its action and its details.
pub fn content_of(proposal: Proposal) -> Set<Text> { Set.of(Part.content.stems(proposal)) }
