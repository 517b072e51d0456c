import server/scenarios { anonymous }
import ./helpers { head_clerk, sign_up }
import ./main { with_server }

test "clerks save, replace and delete synonym lists" with scenarios {
  with_server(() => {
    clerk = head_clerk()
    expect sign_up("ann").put("/synonyms/ban", `{"phrases":["ban","allow"]}`).status() == 403
    expect clerk.put("/synonyms/ban", `{"phrases":["ban"]}`).status() == 400
    expect clerk.put("/synonyms/ban", `{"phrases":["ban","do not"]}`).status() == 400
    expect clerk.put("/synonyms/ban", `{"phrases":["ban","outlaw"]}`).status() == 200
    expect clerk.put("/synonyms/ban", `{"phrases":["ban","bans","prohibit"]}`).status() == 200
    expect anonymous().get("/synonyms").json_at("items.0.phrases") == `["ban","bans","prohibit"]`

    expect clerk.delete("/synonyms/ban").status() == 204
    expect clerk.delete("/synonyms/ban").status() == 404
    expect anonymous().get("/synonyms").int_at("items.size") == 0
  })
}

test "WHO can be a synonym or an authority, but only in capitals" with scenarios {
  with_server(() => {
    clerk = head_clerk()
    for proposal in helpers.petitions_with_names() { _ = helpers.publish(clerk, proposal) }
    list = `{"phrases":["WHO","World Health Organization"]}`
    expect clerk.put("/synonyms/who", list.replace("WHO", "who")).status() == 400
    expect clerk.put("/synonyms/who", list).status() == 200
    found = anonymous().get("/matches?action=Quit+the+World+Health+Organization")
    expect found.int_at("matches.size") == 1 and found.int_at("matches.0.petition.number") == 1
    expect clerk.put("/authorities/who", `{"name":"WHO","contact":"Geneva"}`).status() == 200
  })
}
