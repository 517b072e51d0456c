// The routes by which clerks keep the directory of other authorities.
import error
import json { Json }
import server/http { Anyone, Request, Response, Staff }
import server/verbs { Verbs }
import ./access
import ./authorities { Authority, Names }
import ./catalog { Label }
import ./paging { Page }
import ./proposal { Name, ShortText }
import ./state { database }
import ./words

pub fn add_routes(edit router: http.Router<Text>) {
  router.read("GET /authorities", list)
  router.write("PUT /authorities/:id", save)
  router.write("DELETE /authorities/:id", delete)
}

data AuthorityView is Json { id: Text, name: Text, contact: Text, topics: Names, places: Names }

fn view(id: Str, authority: Authority) -> AuthorityView {
  Authority { name, contact, topics, places } = authority
  AuthorityView { id, name, contact, topics, places }
}

fn list(_: Anyone, request: Request, wanted: paging.Wanted) -> Page<AuthorityView> {
  access.with_catalog(request, catalog => {
    rows = catalog.directory.entries.all()
    paging.reply(rows.page(wanted.from, wanted.limit, (id, row) => view(id, row)))
  })
}

data SentAuthority is Json {
  name: Name,
  contact: ShortText,
  topics: Names = [],
  places: Names = [],
}

fn save(clerk: Staff<Text>, request: Request, id: Label, sent: SentAuthority) -> Response {
  SentAuthority { name, contact, topics, places } = sent
  error.check(
    (topics + places + [name]).all(phrase => words.is_meaningful(phrase)),
    "the name, each topic and each place need a word that isn't filler",
  )

  authority = Authority { name, contact, topics, places }
  database.write(request, clerk, (state, _) => {
    state.catalog.directory.entries.put(id, authority)
    http.json_of(200, view(id, authority))
  })
}

fn delete(clerk: Staff<Text>, request: Request, id: Label) -> Response {
  database.write(request, clerk, (state, _) => {
    if not state.catalog.directory.entries.has(id) { fail error.not_found() }
    state.catalog.directory.entries.remove(id)
    http.empty(204)
  })
}
