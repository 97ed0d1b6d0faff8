// Helpers for tests that run the real server on a simulated network, disk and clock.
import json
import server/scenarios { TestClient, anonymous, as_user, kill, main_host, start }
import ./access { Role }
import ./changes { Edits }
import ./plan { Closure, Id, Kinds }
import ./riverton { closure, may }

pub const settings: List<Text> = ["ADMIN_NAME=admin", "ADMIN_PASSWORD=admin password"]

// Scenes begin on March 1.
pub const bridge_works = `{"closures":{"works":{"road":"old-bridge","reason":"New deck",`
  + `"from":"2027-03-03T00:00:00Z","until":"2027-03-05T00:00:00Z"}}}`

pub fn log_in(name: Str) -> TestClient {
  as_user(name)
    .with_login(anonymous().post("/login", "name={name}&password={name}+password", :form))
}

// Has the admin add an account, and returns its id.
pub fn add_person(name: Str, role: Role) -> Text {
  person = json.object().put("name", name).put("password", "{name} password").put("role", role)
  log_in("admin").post("/people", person.finish()).text_at("id")
}

pub fn hire(name: Str, role: Role) -> TestClient {
  _ = add_person(name, role)
  log_in(name)
}

// Starts a draft that has these edits, and returns its path.
pub fn draft(planner: TestClient, edits: Str) -> Text {
  id = planner.post("/drafts", `{"title":"Spring changes"}`).text_at("id")
  expect planner.patch("/drafts/{id}", edits).status() == 200
  "/drafts/{id}"
}

// Reviews a draft and releases it.
pub fn release(chief: TestClient, draft_path: Str) {
  version = chief.get("{draft_path}/review").json_at("version")
  expect chief.post("{draft_path}/release", version).status() == 201
}

// The edits that close a road between two days of that May.
pub fn closing(road: Id, from: Int, until: Int, closed_to: Kinds = [:engine, :ladder]) -> Text {
  works = Closure { ..closure(road, may(from), may(until)), closed_to }
  edits_of(edits => edits.closures[road] = works)
}

// The edits that `add` makes.
pub fn edits_of(add: fn(edit Edits)) -> Text {
  var edits = Edits {}
  add(edit edits)
  json.encode(edits)
}

// Release 1 is Riverton, and release 2 closes its bridge from May 1 to 8. Returns the chief.
pub fn release_town_and_closure() -> TestClient {
  cy = hire("cy", :chief)
  for edits in [riverton.as_json(), closing("old-bridge", 1, 8)] { release(cy, draft(cy, edits)) }
  cy
}

// The server's files, by path.
pub type Backup = Map<Text, List<u8>>

pub fn back_up() -> Backup {
  kill()
  files = main_host().edit_disk(disk => copy disk.files)
  start([])
  files
}

pub fn restore(backup: Backup) {
  kill()
  main_host().edit_disk(disk => { disk.files = backup })
  start([])
}
