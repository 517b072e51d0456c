import server/scenarios { anonymous, kill, start }
import ./helpers { asking, head_clerk, sign_up }
import ./main { with_server }

test "clerks publish petitions, whose numbers go on after a crash" with scenarios {
  with_server(() => {
    clerk = head_clerk()
    expect helpers.publish(clerk, asking("Ban fireworks")) == 1
    kill()
    start([])
    expect helpers.publish(clerk, asking("Plant more trees")) == 2

    body = json.encode(asking("Fix the roads"))
    expect sign_up("ann").post("/petitions", body).status() == 403
    expect anonymous().post("/petitions", body).status() == 401
  })
}

test "a petition needs an action, a place and someone to act" with scenarios {
  with_server(() => {
    clerk = head_clerk()
    for body in [
      `{"action":" ","place":"Leeds","actor":"Parliament"}`,
      `{"action":"Ban fireworks","place":"","actor":"Parliament"}`,
      `{"action":"Ban fireworks","place":"Leeds"}`,
    ] {
      expect clerk.post("/petitions", body).status() == 400
    }
  })
}
