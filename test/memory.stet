// Takes the plans that need the most memory through the built server, in the 1 GB that README.md
// advises. Every request has to succeed.
import exec
import tasks
import time
import ../src/plan { District, Id, Kind, Need, Outage, Plan, Road, Station, Vehicle }
import ./run
import ./support/client { call, fetch_at_once, hire_chief, release, review_and_release, start }

pub fn at(text: Str) -> Moment { time.parse(text) else panic("it's a time") }

// These roads run in a line, from 80 vehicles at S0 to districts that each list them all.
pub fn line_of(roads: [Id], district_count: Int) -> Plan {
  var plan = Plan {}
  for n, id in roads {
    plan.roads[id] = Road { from: "j{n}", to: "j{n + 1}", seconds: 5 }
  }

  for id in ["S0", "S1"] { plan.stations[id] = Station { name: id, junction: "j0" } }
  for kind in Kind.all {
    for n in 0..40 {
      plan.vehicles["{kind.name[..1]}{n}"] = Vehicle {
        station: "S0",
        kind,
        weight_kg: 18_000,
        height_cm: 320,
      }
    }
  }

  need = Need { required: 20, within_seconds: 1000, backups: 20 }
  for n in 0..district_count {
    plan.districts["D{n}"] = District {
      name: "Far",
      junction: "j{roads.size}",
      engines: need,
      ladders: need,
    }
  }

  plan
}

fn take_an_engine_off_long_routes() {
  var server = start("line")
  api = hire_chief()
  release(api, line_of(List.filled_by(130, n => "{n}"), district_count: 500))
  _ = exec.stop(server, :term, 10s)
  server = start("line")

  var crash = Plan {}
  crash.outages["o"] = Outage { vehicle: "e0", from: at("2027-01-01T00:00:00Z"), reason: "Crash" }
  review_and_release(api, crash, previewing: "D250")
  card = call(api, "GET", "/districts/D0/card?at=2040-05-01T06:00:00Z")
  for place, vehicle in ["e1", "e10"] {
    entry = card.at("page").at("card").at("engines").at("vehicles").item(place)
    if entry.at("vehicle").text() != vehicle or entry.at("seconds").int() != 650 {
      panic("the wrong engine is sent")
    }
  }

  review_and_release(api, Plan {}, previewing: "D250")
  _ = exec.stop(server, :term, 10s)
}

// The largest city with numbered roads, four outages, and so few stations that routes are long.
fn numbered_grid() -> Plan {
  city = run.largest_plan(Moment.epoch())
  var plan = Plan { districts: city.districts }
  for n, road in city.roads.values() { plan.roads["{n}"] = road }
  for n in 0..20 {
    plan.stations["S{n}"] = city.stations["S{n}"]
    plan.vehicles["V{n}"] = city.vehicles["V{n}"]
  }

  for day, vehicle in ["V0", "V7", "V14", "V1"] {
    from = at("2040-05-01T06:00:00Z") + 24h * day
    plan.outages["O{day}"] = Outage { vehicle, from, until: from + 36h, reason: "Pump repair" }
  }

  plan
}

fn serve_a_grid_at_once() {
  server = start("grid")
  api = hire_chief()
  var plan = numbered_grid()
  release(api, plan)

  plan.roads["5000"].seconds = 61
  release(api, plan)
  fetch_at_once(api, 20, since: 1)

  plan.vehicles["V1"].station = "S2"
  release(api, plan)
  fetch_at_once(api, 20, since: 2)
  _ = tasks.map_index(2, _ => { _ = call(api, "GET", "/pages?since=2") })
  _ = tasks.map_index(2, turn => {
    _ = tasks.sleep(1s * turn)
    if turn == 0 { fetch_at_once(api, 20, since: 2) } else { release(api, Plan {}) }
  })

  _ = exec.stop(server, :term, 10s)
}

fn main() {
  take_an_engine_off_long_routes()
  serve_a_grid_at_once()
}
