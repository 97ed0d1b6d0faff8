// Runs the real server on a simulated network, disk and clock. The two tests here try every route,
// and scenes/ has a file of tests for each subject.
import json
import server/access_test { Customer }
import server/request_search
import server/scenarios
import ./riverton
import ./scenes/helpers/steps { draft, hire, log_in, release }
import ./scenes/helpers/town_edits { bridge_works }

with scenarios

// Starts the server on an empty disk, with an account named admin.
pub fn with_server(scene: fn()) { with_server_on([], admin: "admin", scene) }

// Starts it on a disk that has these files, and adds an admin of that name.
pub fn with_server_on(files: [(Str, [u8])], admin: Str, scene: fn()) {
  settings: List<Text> = ["ADMIN_NAME={admin}", "ADMIN_PASSWORD={admin} password"]
  scenarios.run(main, settings: settings, files: files, scene)
}

// Leaves a release, a draft that's ready for the next, and someone in each role. The next two tests
// find the routes by themselves.
fn set_up_department(name: Str) -> Customer {
  (chief, planner) = (hire("{name}-chief", :chief), hire("{name}-planner", :planner))
  (admin, reader) = (log_in("admin"), hire("{name}-reader", :reader))
  release(chief, draft(planner, riverton.as_json()))
  _ = planner.get("{draft(planner, bridge_works)}/districts/harbor")
  for path in ["/districts/harbor/card", "/stations/S1/pages"] { _ = reader.get(path) }

  passwords =
    json.object().put("old_password", "{name}-new password").put("password", "never-guessed")
  _ = hire("{name}-new", :reader).put("/me/password", passwords.finish())

  Customer {
    people: [admin, chief, planner, reader],
    refused: [
      (reader, "/drafts/*"),
      (planner, "POST /drafts/:id/release"),
      (admin, "POST /drafts/:id/release"),
      (reader, "/people/*"),
      (planner, "/people/*"),
      (chief, "/people/*"),
    ],
  }
}

test "each route refuses strangers, and the roles that may not use it" {
  set_time_limit(5m)
  access_test.run(with_server, set_up_department, [:shared("/*")])
}

test "no sequence of requests breaks a rule or panics" (seed: request_search.Seed) {
  set_time_limit(5m)
  request_search.run(with_server, seed, set_up_department)
}
