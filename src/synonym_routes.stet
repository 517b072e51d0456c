// The routes by which clerks keep their synonym lists. Each list is under a name that they choose.
import error
import json { Json }
import server/http { Anyone, Request, Response, Staff }
import server/verbs { Verbs }
import ./access
import ./catalog { Label }
import ./paging { Page }
import ./state { database }
import ./thesaurus { Phrases, Synonyms }
import ./words

pub fn add_routes(edit router: http.Router<Text>) {
  router.read("GET /synonyms", list)
  router.write("PUT /synonyms/:id", save)
  router.write("DELETE /synonyms/:id", delete)
}

data SynonymsView is Json { id: Text, phrases: Phrases }

fn list(_: Anyone, request: Request, wanted: paging.Wanted) -> Page<SynonymsView> {
  access.with_catalog(request, catalog => {
    rows = catalog.thesaurus.lists.all()
    paging.reply(rows.page(wanted.from, wanted.limit, (id, row) => {
      SynonymsView { id, phrases: row.phrases }
    }))
  })
}

data SentSynonyms is Json { phrases: Phrases }

fn save(clerk: Staff<Text>, request: Request, id: Label, sent: SentSynonyms) -> Response {
  error.check(
    sent.phrases.all(phrase => words.is_meaningful(phrase)),
    "each phrase needs a word that isn't filler",
  )

  database.write(request, clerk, (state, _) => {
    state.catalog.thesaurus.lists.put(id, Synonyms(sent.phrases))
    http.json_of(200, SynonymsView { id, phrases: sent.phrases })
  })
}

fn delete(clerk: Staff<Text>, request: Request, id: Label) -> Response {
  database.write(request, clerk, (state, _) => {
    if not state.catalog.thesaurus.lists.has(id) { fail error.not_found() }
    state.catalog.thesaurus.lists.remove(id)
    http.empty(204)
  })
}
