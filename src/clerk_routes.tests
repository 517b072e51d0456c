import json
import server/scenarios
import ./helpers { asking, head_clerk, sign_up }
import ./main { with_server }

test "a clerk serves from being appointed until being dismissed" with scenarios {
  with_server(() => {
    (head, cy) = (head_clerk(), sign_up("cy"))
    body = json.encode(asking("Ban fireworks"))
    expect cy.put("/clerks/cy", "").status() == 403
    expect head.put("/clerks/cy", "").status() == 204
    expect cy.post("/petitions", body).status() == 201

    // Only the head clerk chooses clerks, and the office always has one.
    expect cy.delete("/clerks/cy").status() == 403
    expect head.delete("/clerks/head").status() == 409
    expect head.put("/clerks/nobody", "").status() == 404

    expect head.delete("/clerks/cy").status() == 204
    expect cy.post("/petitions", body).status() == 403
  })
}
