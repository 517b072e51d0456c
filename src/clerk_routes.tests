import json
import server/scenarios { TestClient, anonymous, as_user, kill, start }
import ./helpers { asking, head_clerk, sign_up }
import ./main { with_server }

test "a clerk serves from being appointed until being dismissed" with scenarios {
  with_server(() => {
    (head, cy) = (head_clerk(), sign_up("cy"))
    body = json.encode(asking("Ban fireworks"))
    expect cy.put("/clerks/cy", "").status() == 403
    expect head.put("/clerks/cy", "").status() == 204
    expect cy.post("/petitions", body).status() == 201

    // Only the head clerk chooses clerks, and the office always has one.
    expect cy.delete("/clerks/cy").status() == 403
    expect head.delete("/clerks/head").status() == 409
    expect head.put("/clerks/nobody", "").status() == 404

    expect head.delete("/clerks/cy").status() == 204
    expect cy.post("/petitions", body).status() == 403
  })
}

// Returns none if the name is refused.
fn member_named(name: Str) -> TestClient? {
  body = json.object().put("name", name).put("password", "a long password").finish()
  reply = anonymous().post("/join", body)
  if reply.status() == 400 { none } else { as_user("member").with_login(reply) }
}

test "a member who is named by an email address can be a clerk" with scenarios {
  with_server(() => {
    head = head_clerk()
    ann = member_named("ann@example.org") else panic("an address can sign up")
    expect ann.get("/submissions").status() == 403
    expect head.put("/clerks/ann@example.org", "").status() == 204
    expect head.put("/clerks/Ann%40example.org", "").status() == 204
    expect ann.get("/submissions").status() == 200

    kill()
    start([])
    expect ann.get("/submissions").status() == 200
    expect head.delete("/clerks/ann@example.org").status() == 204
    expect ann.get("/submissions").status() == 403
    expect head.put("/clerks/bob@example.org", "").status() == 404
  })
}
