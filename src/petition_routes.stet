// The routes for published petitions.
import error
import json { Json }
import server/http { Created, Reply, Request, Response, Staff }
import server/verbs { Verbs }
import ./catalog { Petition }
import ./proposal { Proposal }
import ./state { database }

pub fn add_routes(edit router: http.Router<Text>) { router.write("POST /petitions", publish) }

pub data PetitionView is Json {
  number: Int,
  proposal: Proposal,
  published_at: Moment,
  is_open: Bool,
}

pub fn view(number: Int, petition: Petition) -> PetitionView {
  Petition { proposal, published_at, is_open } = petition
  PetitionView { number, proposal, published_at, is_open }
}

// This is how clerks enter the petitions that the office already has.
fn publish(clerk: Staff<Text>, request: Request, proposal: Proposal) -> Response {
  database.write(request, clerk, (state, tx) => {
    number = state.catalog.publish(proposal, tx.now)
    Created(view(number, error.found(state.catalog.petitions.get(number)))).respond()
  })
}
