// Releases a plan, and then asks the built server for everything at once.
import exec
import tasks
import web
import ../../src/plan { Plan, Road }
import ./client { call, hire_chief, release, start }

// Like a station on a slow link, this leaves its reply with the server for a while.
fn fetch_slowly(api: web.Client, path: Url) {
  var reply = api.open(path, web.Request { max_body: 256 << 20 }), piece = List<u8>()
  _ = tasks.sleep(2s)
  while reply.next(edit piece) {}
}

// Fails unless every request succeeds.
pub fn serve_everyone_at_once(folder: Setting, plan: Plan) {
  server = start(folder)
  api = hire_chief()
  release(api, plan)

  var faster = Plan {}
  faster.roads["0"] = Road { ..plan.roads["0"], seconds: 4 }
  release(api, faster)

  draft = call(api, "POST", "/drafts", `{"title":"Nothing"}`).at("id").text()
  _ = tasks.map_index(80, turn => {
    // A HEAD takes as much work as a GET, and spares this script from reading the reply.
    head = web.Request { method: "HEAD" }
    match turn {
      0 => for _ in 0..3 { release(api, Plan {}) }
      1..=3 => fetch_slowly(api, "/drafts/{draft}/review")
      4..=5 => fetch_slowly(api, "/drafts/{draft}/districts/D0")
      6..=7 => fetch_slowly(api, "/pages?since=1")
      8..=15 => fetch_slowly(api, "/stations/S0/pages?since=1")
      16..=17 => fetch_slowly(api, "/releases/1/report")
      18..=19 => fetch_slowly(api, "/districts/D0/card")
      20..=39 => _ = api.request("/releases/1/report", head)
      else => _ = api.request("/districts/D0/card", head)
    }
  })

  _ = exec.stop(server, :term, 10s)
}
