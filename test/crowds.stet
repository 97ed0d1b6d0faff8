// Whatever has been released, everything can be asked of the built server at once, in 1 GB. Each of
// these plans nearly fills a book in its own way, and gives S0 most of its pages.
import exec
import tasks
import web
import ../src/plan { Closure, District, Exception, Id, Need, Plan, Reason, Road }
import ./memory { at, line_of }
import ./support/client { call, hire_chief, release, start }

// The 4,160 ids that have one or two characters.
fn shortest_ids() -> List<Id> {
  ones = "0123456789abcdefghijklmnopqrstuvwxyzABCDEFGHIJKLMNOPQRSTUVWXYZ-_".char_list()
  ones.map(a => Id("{a}")) + ones.flat_map(a => ones.map(b => Id("{a}{b}")))
}

fn most_roads_named() -> Plan { line_of(shortest_ids()[..151], district_count: 500) }

// Closes that road for an hour on each of that many days.
fn close_daily(edit plan: Plan, road: Id, days: Int) {
  for day in 0..days {
    from = at("2040-05-01T06:00:00Z") + 24h * day
    plan.closures["C{day}"] = Closure { road, from, until: from + 1h, reason: "Repairs" }
  }
}

pub fn one_district() -> Plan {
  var plan = line_of(shortest_ids(), district_count: 1)
  plan.roads["bypass"] = Road { from: "j0", to: "j1", seconds: 9 }
  close_daily(edit plan, "0", days: 9)
  plan
}

// A single card, whose routes are as long as they can be.
fn one_card() -> Plan {
  // allow(slow-guard): an id is only a few bytes long.
  roads: List<Id> = List.filled_by(10_000, n => if n == 0 { "0" } else { n.zero_pad(32) })
  line_of(roads, district_count: 1)
}

const escaped_reason: Reason = "\u{1}".repeat(500)

// Each byte of that reason takes six as JSON, so the pages come to over 150 MB.
fn longest_json() -> Plan {
  var plan = line_of(["0"], district_count: 12)
  plan.roads["bypass"] = Road { from: "j0", to: "j1", seconds: 9 }
  close_daily(edit plan, "0", days: 26)
  for district in plan.districts.keys() {
    for n, vehicle in plan.vehicles.keys() {
      plan.exceptions["{district}-{vehicle}"] = Exception {
        district,
        vehicle,
        place: 1 + n % 40,
        reason: escaped_reason,
      }
    }
  }

  plan
}

// Every other page is short of both kinds, so its report takes 25 MB too.
pub fn most_pages() -> Plan {
  var plan = line_of(["0"], district_count: 1)
  plan.vehicles.retain((id, _) => id == "e0" or id == "l0")
  need = Need { required: 1, within_seconds: 5, backups: 0 }
  for n in 0..500 {
    plan.districts[if n == 0 { "D0" } else { n.zero_pad(32) }] = District {
      name: "Near",
      junction: "j1",
      engines: need,
      ladders: need,
    }
  }

  close_daily(edit plan, "0", days: 77)
  plan
}

// Like a station on a slow link, this leaves its reply with the server for a while.
fn fetch_slowly(api: web.Client, path: Url) {
  var reply = api.open(path, web.Request { max_body: 256 << 20 }), piece = List<u8>()
  _ = tasks.sleep(2s)
  while reply.next(edit piece) {}
}

// Fails unless every request succeeds.
pub fn serve_everyone_at_once(folder: Setting, plan: Plan) {
  server = start(folder)
  api = hire_chief()
  release(api, plan)

  var faster = Plan {}
  faster.roads["0"] = Road { ..plan.roads["0"], seconds: 4 }
  release(api, faster)

  draft = call(api, "POST", "/drafts", `{"title":"Nothing"}`).at("id").text()
  _ = tasks.map_index(80, turn => {
    // A HEAD takes as much work as a GET, and spares this script from reading the reply.
    head = web.Request { method: "HEAD" }
    match turn {
      0 => for _ in 0..3 { release(api, Plan {}) }
      1..=3 => fetch_slowly(api, "/drafts/{draft}/review")
      4..=5 => fetch_slowly(api, "/drafts/{draft}/districts/D0")
      6..=7 => fetch_slowly(api, "/pages?since=1")
      8..=15 => fetch_slowly(api, "/stations/S0/pages?since=1")
      16..=17 => fetch_slowly(api, "/releases/1/report")
      18..=19 => fetch_slowly(api, "/districts/D0/card")
      20..=39 => _ = api.request("/releases/1/report", head)
      else => _ = api.request("/districts/D0/card", head)
    }
  })

  _ = exec.stop(server, :term, 10s)
}

// All five plans take over a minute, so slow/ has the other two.
fn main() {
  serve_everyone_at_once("roads", most_roads_named())
  serve_everyone_at_once("card", one_card())
  serve_everyone_at_once("json", longest_json())
}
