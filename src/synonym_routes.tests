import server/scenarios { anonymous }
import ./helpers { head_clerk, sign_up }
import ./main { with_server }

test "clerks save, replace and delete synonym lists" with scenarios {
  with_server(() => {
    clerk = head_clerk()
    expect sign_up("ann").put("/synonyms/ban", `{"phrases":["ban","allow"]}`).status() == 403
    expect clerk.put("/synonyms/ban", `{"phrases":["ban"]}`).status() == 400
    expect clerk.put("/synonyms/ban", `{"phrases":["ban","do not"]}`).status() == 400
    expect clerk.put("/synonyms/ban", `{"phrases":["ban","outlaw"]}`).status() == 200
    expect clerk.put("/synonyms/ban", `{"phrases":["ban","bans","prohibit"]}`).status() == 200
    expect anonymous().get("/synonyms").json_at("items.0.phrases") == `["ban","bans","prohibit"]`

    expect clerk.delete("/synonyms/ban").status() == 204
    expect clerk.delete("/synonyms/ban").status() == 404
    expect anonymous().get("/synonyms").int_at("items.size") == 0
  })
}
