// Starts the built server in the 1 GB that README.md advises, and calls it. A script that uses this
// runs in an empty folder, with PROGRAM, PORT and URL set.
import exec
import json
import settings
import tasks
import web
import ../../src/plan { Id, Plan }

const password = "a long password"

// Starts the server on that folder, and waits until it says that it's ready.
pub fn start(folder: Setting) -> exec.Child {
  program = settings.program("PROGRAM") else panic("PROGRAM isn't set")
  options = exec.Start {
    output: :pipe,
    error: :inherit,
    overrides: exec.any_environment(),
    settings: [
      exec.EnvVar { name: "ADMIN_NAME", value: "admin" },
      exec.EnvVar { name: "ADMIN_PASSWORD", value: password },
      exec.EnvVar { name: "DATA", value: folder },
      exec.EnvVar { name: "STET_MEMORY", value: "1G" },
    ],
  }

  :started(server) = exec.start(program, options) else panic("the server didn't start")
  if Exec.stream(server, :output)?.next() is none { panic("the server didn't start") }
  server
}

// Fails unless the call succeeds, and prints how long it took.
pub fn call(api: web.Client, method: Str, path: Url, body: Str = "") -> json.Doc {
  began = Clock.monotonic()
  var request = web.Request { method, max_body: 64 << 20 }
  if body != "" { request.body = :bytes("application/json", body) }
  reply = api.request(path, request).body
  Console.print("{method} {Str(path)}: {reply.size} bytes in {Clock.monotonic() - began}")
  json.parse(reply)
}

fn log_in(edit api: web.Client, url: Url, name: Str) {
  credentials = json.object().put("name", name).put("password", password).finish()
  api.auth =
    web.bearer_from_secret(call(api, "POST", "/login", credentials).at("token").text(), url)
}

// Adds a chief to a new server, and logs in as them.
pub fn hire_chief() -> web.Client {
  url = settings.url("URL") else panic("URL isn't set")
  var api = web.Client { site: web.site(url), timeout: 5m }
  log_in(edit api, url, "admin")
  chief = json.object().put("name", "cy").put("password", password).put("role", "chief")
  _ = call(api, "POST", "/people", chief.finish())
  log_in(edit api, url, "cy")
  api
}

// Starts a draft that has all of this plan's items, and returns its id.
pub fn draft(api: web.Client, plan: Plan) -> Text {
  id = call(api, "POST", "/drafts", `{"title":"The whole city"}`).at("id").text()
  _ = call(api, "PATCH", "/drafts/{id}", json.encode(plan))
  id
}

// This skips the review, which would take as long again.
pub fn release(api: web.Client, plan: Plan) { release_draft(api, draft(api, plan)) }

pub fn review_and_release(api: web.Client, plan: Plan, previewing: Id) {
  id = draft(api, plan)
  _ = call(api, "GET", "/drafts/{id}/districts/{previewing}")
  _ = call(api, "GET", "/drafts/{id}/review")
  release_draft(api, id)
}

fn release_draft(api: web.Client, id: Str) {
  base = call(api, "GET", "/plan").at("release").int()
  revision = call(api, "GET", "/drafts/{id}").at("revision").int()
  version =
    json.object().put("draft", id).put("revision", revision).put("base_release", base).finish()
  _ = call(api, "POST", "/drafts/{id}/release", version)
}

// These stations ask at the same time, as they may after a release. Fails unless each is served.
pub fn fetch_at_once(api: web.Client, station_count: Int, since: Int) {
  began = Clock.monotonic()
  _ = tasks.map_index(station_count, n => {
    api.request("/stations/S{n}/pages?since={since}", web.Request { max_body: 64 << 20 }).body.size
  })

  Console.print("{station_count} stations since release {since} in {Clock.monotonic() - began}")
}
