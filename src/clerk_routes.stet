// The head clerk appoints and dismisses the other clerks.
import error
import server/http { Request, Response }
import server/members
import server/verbs { Verbs }
import ./access { HeadClerk }
import ./state { database }

pub fn add_routes(edit router: http.Router<Text>) {
  router.write("PUT /clerks/:name", appoint)
  router.write("DELETE /clerks/:name", dismiss)
}

fn appoint(head: HeadClerk, request: Request, name: Str) -> Response {
  set_role(head, request, name, access.clerk_role)
}

fn dismiss(head: HeadClerk, request: Request, name: Str) -> Response {
  set_role(head, request, name, access.citizen_role)
}

fn set_role(head: HeadClerk, request: Request, name: Str, role: Int) -> Response {
  database.write(request, head.caller, (_, tx) => {
    // An email address is only a name here, and nothing confirms one.
    member = error.found(tx.members.any_by_name(name))
    if member.role >= access.head_clerk_role {
      fail error.conflict("a head clerk's role can't be changed", code: "head_clerk")
    }

    members.set_role(edit tx, member.id, role, members.allowed_by_app(), database)
    if role < member.role { tx.withhold_stored_responses(member.id) }
    http.empty(204)
  })
}
