// Takes the plans that need the most memory through the built server, in the 1 GB that README.md
// advises. Every request has to succeed.
import exec
import tasks
import ../src/plan { Outage, Plan }
import ./support/dates { at }
import ./support/grids { numbered_grid }
import ./support/lines { line_of }
import ./support/client { call, fetch_at_once, hire_chief, release, review_and_release, start }

fn take_an_engine_off_long_routes() {
  var server = start("line")
  api = hire_chief()
  release(api, line_of(List.filled_by(130, n => "{n}"), district_count: 500))
  _ = exec.stop(server, :term, 10s)
  server = start("line")

  var crash = Plan {}
  crash.outages["o"] = Outage { vehicle: "e0", from: at("2027-01-01T00:00:00Z"), reason: "Crash" }
  review_and_release(api, crash, previewing: "D250")
  card = call(api, "GET", "/districts/D0/card?at=2040-05-01T06:00:00Z")
  for place, vehicle in ["e1", "e10"] {
    entry = card.at("page").at("card").at("engines").at("vehicles").item(place)
    if entry.at("vehicle").text() != vehicle or entry.at("seconds").int() != 650 {
      panic("the wrong engine is sent")
    }
  }

  review_and_release(api, Plan {}, previewing: "D250")
  _ = exec.stop(server, :term, 10s)
}

fn serve_a_grid_at_once() {
  server = start("grid")
  api = hire_chief()
  var plan = numbered_grid()
  release(api, plan)

  plan.roads["5000"].seconds = 61
  release(api, plan)
  fetch_at_once(api, 20, since: 1)

  plan.vehicles["V1"].station = "S2"
  release(api, plan)
  fetch_at_once(api, 20, since: 2)
  _ = tasks.map_index(2, _ => { _ = call(api, "GET", "/pages?since=2") })
  _ = tasks.map_index(2, turn => {
    _ = tasks.sleep(1s * turn)
    if turn == 0 { fetch_at_once(api, 20, since: 2) } else { release(api, Plan {}) }
  })

  _ = exec.stop(server, :term, 10s)
}

fn main() {
  take_an_engine_off_long_routes()
  serve_a_grid_at_once()
}
