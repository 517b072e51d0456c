// A service that helps a citizen sharpen a petition, by finding similar ones and asking how hers
// differs. NOTES.md lists the rules that must always hold.

import cores
import settings
import system
import server/auth
import server/config
import server/http
import server/members
import server/private_rows
import server/saved_state
import ./access
import ./accounts
import ./advice_routes
import ./authority_routes
import ./clerk_routes
import ./interview_routes
import ./petition_routes
import ./place_routes
import ./privacy
import ./review_routes
import ./state { database }
import ./synonym_routes

// These are the only ways into a saved interview, and each of access.stet's claims whom it lets in.
claim never uses private_rows.read_as except [
  access.viewer_for,
  access.writer_for,
  access.read_submission,
  state.State.rules,
]

// These are the only reads of the data. privacy.stet has a proof for each of access.stet's, and the
// two lists claim what their items are.
claim never uses saved_state.Database.read except [
  access.with_catalog,
  access.with_interview,
  access.with_submission,
  interview_routes.list,
  review_routes.list,
]

// Every other rule is proved never to refuse a route, so none can stand in the way of a submission.
claim never uses saved_state.Tx.guard_rule except [
  saved_state.Tx.keeps_rule,
  state.State.limit_interviews,
]

fn add_routes(edit router: http.Router<Text>) {
  accounts.add_routes(edit router)
  advice_routes.add_routes(edit router)
  authority_routes.add_routes(edit router)
  clerk_routes.add_routes(edit router)
  interview_routes.add_routes(edit router)
  petition_routes.add_routes(edit router)
  place_routes.add_routes(edit router)
  review_routes.add_routes(edit router)
  synonym_routes.add_routes(edit router)
  router.health("/healthz", () => true)
}

fn sign_in(request: http.SignInRequest) -> auth.SignIn<Text> {
  members.identify_caller(request, database.members())
}

// HOSTS lists the names that the server answers to, and DATA is the folder for its data.
// HEAD_CLERK_NAME and HEAD_CLERK_PASSWORD create the first clerk.
fn main() {
  system.private_file_modes()  // so that this machine's other users can't read what it saves
  host = settings.host("HOST") else "127.0.0.1"
  port = settings.port("PORT") else 8080

  http_config = http.Config {
    max_body: 65_536,
    staff_role: access.clerk_role,
    logged_params: ["id"],  // The log shows each write's :id, so it mustn't be a secret.
  }

  // Check the settings first, since opening the data may upgrade it, and that can't be undone.
  http_config.validate(host)
  with saved_state.Store = database.open() {
    members.add_admin_from_env(
      "HEAD_CLERK_NAME",
      "HEAD_CLERK_PASSWORD",
      database,
      role: access.head_clerk_role,
    )

    cores.each(config.core_count(port), _ => {
      http.serve(
        host,
        port,
        http_config,
        sign_in,
        http.coded_errors,
        add_routes,
        store: database.upkeep(),
      )
    })
  }
}
