// The routes by which clerks keep the map of places.
import error
import json { Json }
import server/http { Anyone, Request, Response, Staff }
import server/verbs { Verbs }
import ./access
import ./catalog { Label }
import ./paging { Page }
import ./places { Flaw, Place }
import ./proposal { Name }
import ./state { database }

pub fn add_routes(edit router: http.Router<Text>) {
  router.read("GET /places", list)
  router.write("PUT /places/:id", save)
  router.write("DELETE /places/:id", delete)
}

data PlaceView { id: Text, name: Text, within: Label? }
PlaceView is Json { writes_null = true }

fn view(id: Str, place: Place) -> PlaceView {
  PlaceView { id, name: place.name, within: place.within }
}

fn list(_: Anyone, request: Request, wanted: paging.Wanted) -> Page<PlaceView> {
  access.with_catalog(request, catalog => {
    rows = catalog.map.entries.all()
    paging.reply(rows.page(wanted.from, wanted.limit, (id, row) => view(id, row)))
  })
}

fn flaw_error(flaw: Flaw) -> error.Error {
  match flaw {
    :within_unknown => error.bad_request("there is no such place", code: "no_such_place")
    :within_itself => error.conflict("a place can't lie within itself", code: "within_itself")
    :too_deep => error.conflict("a chain can have at most ten places", code: "too_deep")
    :still_has_places => error.conflict("other places lie within this one", code: "has_places")
  }
}

data SentPlace is Json { name: Name, within: Label? }

// A refusal undoes the edit, here and in `delete`, since they're one change.
fn save(clerk: Staff<Text>, request: Request, id: Label, sent: SentPlace) -> Response {
  place = Place { name: sent.name, within: sent.within }
  database.write(request, clerk, (state, _) => {
    state.catalog.map.entries.put(id, place)
    if state.catalog.map.flaw_at(id) is some(flaw) { fail flaw_error(flaw) }
    http.json_of(200, view(id, place))
  })
}

fn delete(clerk: Staff<Text>, request: Request, id: Label) -> Response {
  database.write(request, clerk, (state, _) => {
    if not state.catalog.map.entries.has(id) { fail error.not_found() }
    state.catalog.map.entries.remove(id)
    if state.catalog.map.flaw_at(id) is some(flaw) { fail flaw_error(flaw) }
    http.empty(204)
  })
}
