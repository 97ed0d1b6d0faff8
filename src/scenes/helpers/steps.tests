// What people do in a scene: log in, draft, release, back up and restore.
import json
import server/scenarios { TestClient, anonymous, as_user, kill, main_host, start }
import ../../access { Role }
import ../../riverton
import ./town_edits { closing }

pub fn log_in(name: Str) -> TestClient {
  as_user(name)
    .with_login(anonymous().post("/login", "name={name}&password={name}+password", :form))
}

// Has the admin add an account, and returns its id.
pub fn add_person(name: Str, role: Role) -> Text {
  person = json.object().put("name", name).put("password", "{name} password").put("role", role)
  log_in("admin").post("/people", person.finish()).text_at("id")
}

pub fn hire(name: Str, role: Role) -> TestClient {
  _ = add_person(name, role)
  log_in(name)
}

// Starts a draft that has these edits, and returns its path.
pub fn draft(planner: TestClient, edits: Str) -> Text {
  id = planner.post("/drafts", `{"title":"Spring changes"}`).text_at("id")
  expect planner.patch("/drafts/{id}", edits).status() == 200
  "/drafts/{id}"
}

// The version of a draft that has had one edit, before any release.
pub fn first_version(path: Str) -> Text {
  id = path.trim_prefix("/drafts/")
  json.object().put("draft", id).put("revision", 1).put("base_release", 0).finish()
}

// Reviews a draft and releases it.
pub fn release(chief: TestClient, draft_path: Str) {
  version = chief.get("{draft_path}/review").json_at("version")
  expect chief.post("{draft_path}/release", version).status() == 201
}

// Release 1 is Riverton, and release 2 closes its bridge from May 1 to 8. Returns the chief.
pub fn release_town_and_closure() -> TestClient {
  cy = hire("cy", :chief)
  for edits in [riverton.as_json(), closing("old-bridge", 1, 8)] { release(cy, draft(cy, edits)) }
  cy
}

// The server's files, by path.
pub type Backup = Map<Text, List<u8>>

pub fn back_up() -> Backup {
  kill()
  files = main_host().edit_disk(disk => copy disk.files)
  start([])
  files
}

pub fn restore(backup: Backup) {
  kill()
  main_host().edit_disk(disk => { disk.files = backup })
  start([])
}
