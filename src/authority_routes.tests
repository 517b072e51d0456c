import server/scenarios { anonymous }
import ./helpers { head_clerk, leeds_council, sign_up }
import ./main { with_server }

test "clerks save and delete authorities" with scenarios {
  with_server(() => {
    clerk = head_clerk()
    expect sign_up("ann").put("/authorities/leeds", leeds_council).status() == 403
    expect clerk.put("/authorities/leeds", leeds_council.replace("potholes", "it")).status() == 400
    expect clerk.put("/authorities/Leeds%20Council", leeds_council).status() == 404
    expect clerk.put("/authorities/leeds", leeds_council).status() == 200
    expect anonymous().get("/authorities").text_at("items.0.name") == "Leeds Council"

    expect clerk.delete("/authorities/leeds").status() == 204
    expect clerk.delete("/authorities/leeds").status() == 404
  })
}
