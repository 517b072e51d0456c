// What several files' tests share.
import json
import server/scenarios { TestClient, anonymous, as_user }
import ./authorities { Authority, Names }
import ./catalog { Catalog }
import ./places { Place }
import ./proposal { Proposal }

pub const leeds_council =
  `{"name":"Leeds Council","contact":"Civic Hall","topics":["potholes"],"places":["Leeds"]}`

pub fn asking(
  action: Str,
  place: Str = "England",
  actor: Str = "Parliament",
  details: Str = "",
) -> Proposal {
  Proposal { action, place, actor, details }
}

pub fn for_uk(action: Str) -> Proposal { asking(action, "UK", "Government") }

pub fn authority(name: Str, take topics: Names = [], take places: Names = []) -> Authority {
  Authority { name, contact: "By post", topics, places }
}

pub fn catalog_of(proposals: [Proposal]) -> Catalog {
  var catalog = Catalog {}
  for proposal in proposals { _ = catalog.publish(proposal, Moment.epoch()) }
  catalog
}

pub fn sign_up(name: Str) -> TestClient {
  as_user(name).with_login(anonymous().post("/join", "name={name}&password={name}+password", :form))
}

pub fn log_in(name: Str) -> TestClient {
  as_user(name)
    .with_login(anonymous().post("/login", "name={name}&password={name}+password", :form))
}

pub fn head_clerk() -> TestClient { log_in("head") }

// Returns the new petition's number.
pub fn publish(clerk: TestClient, proposal: Proposal) -> Int {
  clerk.post("/petitions", json.encode(proposal)).int_at("number")
}

// Closes a petition as a duplicate of `other`.
pub fn mark(clerk: TestClient, number: Int, other: Int) -> Int {
  body = json.object().put("is_open", false).put("duplicate_of", other).finish()
  clerk.patch("/petitions/{number}", body).status()
}

// Starts an interview, and returns its path.
pub fn begin(citizen: TestClient, proposal: Proposal) -> Text {
  "/interviews/{citizen.post("/interviews", json.encode(proposal)).text_at("id")}"
}

pub fn say_aim(citizen: TestClient, path: Str, petition: Int, aim: Str) -> Int {
  body = json.object().put("about", "aim").put("petition", petition).put("answer", aim).finish()
  citizen.post("{path}/answers", body).status()
}

// Answers about anything but an aim.
pub fn say(citizen: TestClient, path: Str, about: Str, subject: Str, answer: Str) -> Int {
  body = json.object().put("about", about).put("subject", subject).put("answer", answer).finish()
  citizen.post("{path}/answers", body).status()
}

pub fn join(citizen: TestClient, path: Str, petition: Int) -> Int {
  body = json.object().put("type", "join").put("petition", petition).finish()
  citizen.post("{path}/outcome", body).status()
}

pub fn submit(citizen: TestClient, path: Str) -> Int {
  citizen.post("{path}/outcome", `{"type":"submit","reason":"Mine goes further"}`).status()
}

// Starts an interview and submits it, and returns its path.
pub fn submitted(citizen: TestClient, proposal: Proposal) -> Text {
  path = begin(citizen, proposal)
  expect submit(citizen, path) == 200
  path
}

pub const approval = `{"type":"publish"}`

pub fn for_clerks(path: Str) -> Text { path.replace("interviews", "submissions") }

pub fn rule_on(clerk: TestClient, path: Str, ruling: Str) -> Int {
  clerk.post("{for_clerks(path)}/decision", ruling).status()
}

// Declines a draft, and names a petition for her to join instead.
pub fn decline_for(clerk: TestClient, path: Str, number: Int) -> scenarios.Reply {
  ruling = json.object().put("type", "decline").put("reason", "We have this one")
  clerk.post("{for_clerks(path)}/decision", ruling.put("join_instead", number).finish())
}

// The number and the `place_is` of each match in a reply's list.
pub fn placed(client: TestClient, path: Str, field: Str = "matches") -> Text {
  reply = client.get(path)
  List
    .filled_by(reply.int_at("{field}.size"), i => {
      "{reply.int_at("{field}.{i}.petition.number")} {reply.text_at("{field}.{i}.place_is")}"
    })
    .join(", ")
}

pub fn petitions_with_names() -> List<Proposal> {
  [
    "Leave the WHO",
    "Fund research into ME",
    "Teach IT skills",
    "Cut A&E waiting times",
    "Legalise e-scooters",
    "Do NOT ban fireworks",
  ].map(action => for_uk(action))
}

pub const towns: List<Text> = [
  "Leeds", "York", "Hull", "Derby", "Bath", "Exeter", "Luton", "Slough", "Wigan", "Bolton",
]

pub fn potholes_in(place: Str) -> Proposal { asking("Fix potholes", place, "Government") }

// For a draft about another town's potholes, the first eleven of these are tied.
pub fn pothole_petitions() -> List<Proposal> {
  towns.map(town => potholes_in(town))
    + [potholes_in("England"), asking("Fix roofs", "England", "Government")]
}

// Each place, with the id of the one that it lies within. Its own id is its name in lower case.
const uk_places: List<(Text, Text?)> = [
  ("UK", none),
  ("England", "uk"),
  ("Wales", "uk"),
  ("Leeds", "england"),
  ("York", "england"),
  ("Carlisle", "england"),
  ("Cardiff", "wales"),
  ("Headingley", "leeds"),
]

pub fn put_place(client: TestClient, name: Str, within: Str?) -> Int {
  var body = json.object().put("name", name)
  if within is some(id) { body = body.put("within", id) }
  client.put("/places/{name.lower_ascii()}", body.finish()).status()
}

pub fn enter_map(clerk: TestClient) {
  for (name, within) in uk_places { expect put_place(clerk, name, within) == 200 }
}

// A catalog with that map, and a petition about potholes in each of these places.
pub fn on_map(places: [Text]) -> Catalog {
  var catalog = catalog_of(places.map(place => potholes_in(place)))
  for (name, within) in uk_places {
    catalog.map.entries.insert(name.lower_ascii(), Place { name, within: within.map(id => id) })
  }

  catalog
}

pub const six_places: List<Text> = ["Leeds", "York", "Cardiff", "England", "Headingley", "Narnia"]
