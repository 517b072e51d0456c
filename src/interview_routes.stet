// The routes for a citizen's own interviews.
import json { Json }
import uuid { Uuid }
import server/http { Created, Reply, Request, Response, SignedIn }
import server/private_rows { Private }
import server/verbs { Verbs }
import ./access
import ./interview { Interview }
import ./paging { Page }
import ./proposal { Proposal }
import ./state { database }

pub fn add_routes(edit router: http.Router<Text>) {
  router.read("GET /interviews", list)
  router.read("GET /interviews/:id", show)
  router.write("POST /interviews", start)
  router.write("PUT /interviews/:id/proposal", reword)
  router.write("DELETE /interviews/:id", delete)
}

data InterviewView { id: Uuid, proposal: Proposal, started_at: Moment }
InterviewView is Json { writes_null = true }

fn view(id: Uuid, interview: Interview) -> InterviewView {
  InterviewView { id, proposal: interview.proposal, started_at: interview.started_at }
}

fn list(caller: SignedIn<Text>, request: Request, wanted: paging.Wanted) -> Page<InterviewView> {
  database.read(request, state => {
    viewer = access.viewer_for(caller)
    newest_first = state.interviews.all_with_key(it => it.owner, caller.id).reversed()
    paging.reply(newest_first.page(wanted.from, wanted.limit, (id, stored) => {
      view(id, try access.read_interview(viewer, stored))
    }))
  })
}

fn show(caller: SignedIn<Text>, request: Request, id: Uuid) -> InterviewView {
  database.read(request, state => view(id, access.interview(state, access.viewer_for(caller), id)))
}

fn start(caller: SignedIn<Text>, request: Request, proposal: Proposal) -> Response {
  database.write(request, caller, (state, tx) => {
    // An id from `tx.new_id()` has a counter, which would tell her how busy others have been.
    id = uuid.v7(tx.now, Random.bytes(16))
    interview = Interview(proposal, tx.now)
    state.interviews.insert(id, Private(tx.user_id, interview))
    Created(view(id, interview)).respond()
  })
}

fn reword(caller: SignedIn<Text>, request: Request, id: Uuid, proposal: Proposal) -> Response {
  database.write(request, caller, (state, tx) => {
    var interview = access.interview(state, access.writer_for(tx), id)
    interview.reword(proposal)
    state.interviews.put(id, Private(tx.user_id, interview))
    http.json_of(200, view(id, interview))
  })
}

fn delete(caller: SignedIn<Text>, request: Request, id: Uuid) -> Response {
  database.write(request, caller, (state, tx) => {
    _ = access.interview(state, access.writer_for(tx), id)  // This fails unless it's hers.
    state.interviews.remove(id)
    http.empty(204)
  })
}
