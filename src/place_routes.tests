import tasks
import server/scenarios { anonymous, kill, start }
import ./helpers { put_place, sign_up }
import ./main { with_map }

fn listing() -> Text { anonymous().get("/places").body }

test "anyone can list the places, in pages, and after a restart" with scenarios {
  with_map([], _ => {
    first = anonymous().get("/places?limit=5")
    expect first.int_at("items.size") == 5
    expect first.json_at("items.0") == `{"id":"cardiff","name":"Cardiff","within":"wales"}`
    rest = anonymous().get("/places?from={first.text_at("next")}")
    expect rest.int_at("items.size") == 3 and rest.json_at("next") == "null"
    expect rest.json_at("items.0") == `{"id":"uk","name":"UK","within":null}`

    before = listing()
    kill()
    start([])
    expect listing() == before
  })
}

test "only clerks save and delete places" with scenarios {
  with_map([], clerk => {
    before = listing()
    for (client, status) in [(sign_up("ann"), 403), (anonymous(), 401)] {
      expect put_place(client, "Hull", "england") == status
      expect client.delete("/places/york").status() == status
    }

    expect clerk.put("/places/Hull%20City", `{"name":"Hull"}`).status() == 404
    expect clerk.put("/places/hull", `{"name":" "}`).status() == 400
    expect listing() == before

    // A name may be another's, or all filler.
    saved = clerk.put("/places/york-2", `{"name":"York","within":"wales"}`)
    expect saved.status() == 200 and saved.body == `{"id":"york-2","name":"York","within":"wales"}`
    expect put_place(clerk, "Over", "england") == 200
    expect clerk.delete("/places/over").status() == 204
    expect clerk.delete("/places/over").status() == 404
  })
}

test "no place is put within itself or one that's missing" with scenarios {
  with_map([], clerk => {
    before = listing()
    expect put_place(clerk, "UK", "headingley") == 409
    expect put_place(clerk, "Leeds", "leeds") == 409
    expect put_place(clerk, "Hull", "hull") == 409
    expect put_place(clerk, "Leeds", "narnia") == 400
    expect clerk.delete("/places/leeds").status() == 409
    expect listing() == before
  })
}

test "a chain has at most ten places, counting those within one that's moved" with scenarios {
  with_map([], clerk => {
    expect put_place(clerk, "P1", none) == 200
    for n in 2..=10 { expect put_place(clerk, "P{n}", "p{n - 1}") == 200 }
    before = listing()
    expect put_place(clerk, "P11", "p10") == 409
    expect put_place(clerk, "Leeds", "p9") == 409
    expect listing() == before
    expect put_place(clerk, "Leeds", "p8") == 200
  })
}

test "of two changes at once that would break the map together, only one is saved" with scenarios {
  with_map([], clerk => {
    statuses = simulate(only: [], () => tasks.map_index(4, i => match i {
      0 => put_place(clerk, "York", "carlisle")
      1 => put_place(clerk, "Carlisle", "york")
      2 => put_place(clerk, "Splott", "cardiff")
      else => clerk.delete("/places/cardiff").status()
    }))

    expect statuses[..2].sorted() == [200, 409]
    expect statuses[2..] == [200, 409] or statuses[2..] == [400, 204]
  })
}
