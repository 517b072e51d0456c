// The routes for published petitions.
import error
import json { Json }
import server/http { Anyone, Created, Reply, Request, Response, Staff }
import server/verbs { Verbs }
import ./access
import ./catalog { Catalog }
import ./location { PlaceIs }
import ./paging { Page }
import ./proposal { Name, Proposal, ShortText }
import ./query { query_for }
import ./ranking { Match }
import ./refusals { check_open }
import ./state { database }
import ./views { PetitionView, petition_view }

pub fn add_routes(edit router: http.Router<Text>) {
  router.read("GET /petitions", list)
  router.read("GET /petitions/:number", show)
  router.read("GET /matches", search)
  router.write("POST /petitions", publish)
  router.write("PATCH /petitions/:number", set_status)
}

fn find(catalog: Catalog, number: Int) -> PetitionView {
  petition_view(number, error.found(catalog.petitions.get(number)))
}

fn list(_: Anyone, request: Request, wanted: paging.Wanted) -> Page<PetitionView> {
  access.with_catalog(request, catalog => {
    newest_first = catalog.petitions.all().reversed()
    paging.reply(
      newest_first.page(wanted.from, wanted.limit, (number, row) => petition_view(number, row))
    )
  })
}

fn show(_: Anyone, request: Request, number: Int) -> PetitionView {
  access.with_catalog(request, catalog => find(catalog, number))
}

data Search is http.Query { action: ShortText, place: Name?, actor: Name? }
data MatchView is Json { petition: PetitionView, score: Int, shared: List<Text>, place_is: PlaceIs }
data Matches is Json { matches: List<MatchView> }

fn matches_for(catalog: Catalog, wanted: Search) -> Matches {
  claim result.matches.size <= 10

  (place, actor) = (wanted.place else "", wanted.actor else "")
  query = query_for(catalog, wanted.action, place, actor, details: "")
  Matches { matches: ranking.rank(catalog, query).map(match_view) }
}

fn match_view(found: Match) -> MatchView {
  Match { number, petition, score, shared, place_is } = found
  MatchView { petition: petition_view(number, petition), score, shared, place_is }
}

// For a description that's still being typed, so it saves nothing and needs only an action.
fn search(_: Anyone, request: Request, wanted: Search) -> Matches {
  access.with_catalog(request, catalog => matches_for(catalog, wanted))
}

// This is how clerks enter the petitions that the office already has.
fn publish(clerk: Staff<Text>, request: Request, proposal: Proposal) -> Response {
  database.write(request, clerk, (state, tx) => {
    number = state.catalog.publish(proposal, tx.now)
    Created(find(state.catalog, number)).respond()
  })
}

// Whether a petition is open, and if it isn't, which other one it's a duplicate of.
data Status is Json { is_open: Bool, duplicate_of: Int? }

fn set_status(clerk: Staff<Text>, request: Request, number: Int, status: Status) -> Response {
  database.write(request, clerk, (state, _) => {
    // Nobody's answers or ending change, and nor does any other petition.
    claim identical(state.interviews, (old state).interviews)
    claim if succeeds {
      state.catalog.petitions.differs_only_at((old state).catalog.petitions, number)
        and state.catalog.petitions.row(number) is some(petition)
        and petition.is_open == status.is_open
        and petition.duplicate_of == status.duplicate_of
    }

    // A mark is accepted just when it closes the petition and names another that's open.
    claim succeeds
      == ((old state).catalog.petitions.row(number) is not none
        and if status.duplicate_of is some(other) {
          not status.is_open
            and other != number
            and (old state).catalog.petitions.row(other)?.is_open == true
        })

    if not state.catalog.petitions.has(number) { fail error.not_found() }
    if status.duplicate_of is some(other) {
      error.check(not status.is_open, "a duplicate has to be closed")
      error.check(other != number, "a petition can't be a duplicate of itself")
      check_open(state.catalog, other)
    }

    _ = state.catalog.petitions.update(number, petition => {
      petition.is_open = status.is_open
      petition.duplicate_of = status.duplicate_of
    })

    http.json_of(200, find(state.catalog, number))
  })
}
