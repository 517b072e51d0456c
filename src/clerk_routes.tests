import json
import server/scenarios { TestClient, anonymous, as_user, kill, start }
import ./helpers { asking, head_clerk, sign_up }
import ./main { with_server }

test "a clerk serves from being appointed until being dismissed" with scenarios {
  with_server(() => {
    (head, cy) = (head_clerk(), sign_up("cy"))
    body = json.encode(asking("Ban fireworks"))
    expect cy.put("/clerks/cy", "").status() == 403
    expect head.put("/clerks/cy", "").status() == 204
    expect cy.post("/petitions", body).status() == 201

    // Only the head clerk chooses clerks, and the office always has one.
    expect cy.delete("/clerks/cy").status() == 403
    expect head.delete("/clerks/head").status() == 409
    expect head.put("/clerks/nobody", "").status() == 404

    expect head.delete("/clerks/cy").status() == 204
    expect cy.post("/petitions", body).status() == 403
  })
}

test "an old head clerk keeps their powers when a new one is added" with scenarios {
  with_server(() => {
    kill()
    start(["HEAD_CLERK_NAME=new", "HEAD_CLERK_PASSWORD=a long password"])
    login = anonymous().post("/login", `{"name":"new","password":"a long password"}`)
    new = as_user("new").with_login(login)
    _ = sign_up("cy")

    refused = new.delete("/clerks/head")
    expect refused.status() == 409 and refused.text_at("error") == "head_clerk"
    for head in [head_clerk(), new] { expect head.put("/clerks/cy", "").status() == 204 }
  })
}

// Returns none if the name is refused.
fn member_named(name: Str) -> TestClient? {
  body = json.object().put("name", name).put("password", "a long password").finish()
  reply = anonymous().post("/join", body)
  if reply.status() == 400 { none } else { as_user("member").with_login(reply) }
}

test "a member who is named by an email address can be a clerk" with scenarios {
  with_server(() => {
    head = head_clerk()
    ann = member_named("ann@example.org") else panic("an address can sign up")
    expect ann.get("/submissions").status() == 403
    expect head.put("/clerks/ann@example.org", "").status() == 204
    expect head.put("/clerks/Ann%40example.org", "").status() == 204
    expect ann.get("/submissions").status() == 200

    kill()
    start([])
    expect ann.get("/submissions").status() == 200
    expect head.delete("/clerks/ann@example.org").status() == 204
    expect ann.get("/submissions").status() == 403
    expect head.put("/clerks/bob@example.org", "").status() == 404
  })
}

// Most of these mean something in a path or an address.
const name_parts: List<Text> = [
  "ann", "É", "ß", "犬", "@", "@example.org", ".", "/", "\\", "%", "%2F", "?", "#", "+", " ", "*",
  ";",
]

type NamePart = Int where 0 <= it <= 16

fn expect_to_serve(head: TestClient, name: Str) {
  member = member_named(name) else return
  path = "/clerks/{name.percent_encode()}"
  expect head.put(path, "").status() == 204 and member.get("/submissions").status() == 200
  expect head.delete(path).status() == 204 and member.get("/submissions").status() == 403
  expect member.delete("/me").status() == 204
}

test "any name that can sign up can be appointed and dismissed" (parts: [NamePart; 4])
    with scenarios {
  name = parts.map(part => name_parts[part]).join("")
  with_server(() => {
    head = head_clerk()
    for each in [name, "{name}@example.org"] { expect_to_serve(head, each) }
  })
}

test "so can one with any such part, alone or inside an address" with scenarios {
  with_server(() => {
    head = head_clerk()
    for part in name_parts {
      for name in [part, "a{part}b", "a{part}b@example.org"] { expect_to_serve(head, name) }
    }
  })
}
