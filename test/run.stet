// Takes the largest plans that the quotas allow through the built server.
import exec
import web
import ../src/plan {
  Closure, District, Exception, Id, Limits, Move, Need, Outage, Plan, Road, Station, Vehicle,
}
import ./support/client {
  call, draft, fetch_at_once, hire_chief, release, review_and_release, start,
}

// The city is a square grid of junctions.
const side = 71

fn junction(number: Int) -> Id { "j{number % (side * side)}" }

fn add_road(edit plan: Plan, from: Int, to: Int) {
  number = plan.roads.size
  limits = if number % 20 == 0 { Limits { weight_kg: 15_000 + number } } else { Limits {} }
  seconds = 20 + number * number % 41

  // allow(slow-guard): an id is only a few bytes long.
  plan.roads["road-{number}"] = Road { from: junction(from), to: junction(to), seconds, limits }
}

pub fn largest_plan(now: Moment) -> Plan {
  var plan = Plan {}
  for at in 0..side * side {
    if at % side > 0 { add_road(edit plan, at, at - 1) }
    if at >= side { add_road(edit plan, at, at - side) }
  }

  for at in 0..10_000 - plan.roads.size { add_road(edit plan, at, at + side + 1) }

  for n in 0..200 {
    plan.stations["S{n}"] = Station { name: "Station {n}", junction: junction(n * 1009) }
    plan.vehicles["V{n}"] = Vehicle {
      station: "S{n}",
      kind: if n % 3 == 0 { :ladder } else { :engine },
      weight_kg: 15_000 + 50 * n,
      height_cm: 320,
    }
  }

  need = Need { required: 3, within_seconds: 480, backups: 7 }
  for n in 0..500 {
    plan.districts["D{n}"] = District {
      name: "District {n}",
      junction: junction(n * 10),
      engines: need,
      ladders: need,
    }
  }

  for n in 0..1000 {
    plan.exceptions["X{n}"] = Exception {
      district: "D{n / 2}",
      vehicle: "V{n % 200}",
      place: 4 + n % 2,
      reason: "Carries foam",
    }
  }

  for n in 0..100 {
    from = now + 24h * (n + 1)
    plan.closures["C{n}"] = Closure {
      road: "road-{n * 97}",
      from,
      until: from + 100h,
      reason: "Repairs",
    }
  }

  plan
}

// The same city after its closures have ended, and such long cards that they nearly fill a book.
fn longest_cards() -> Plan {
  var plan = largest_plan(Moment.epoch())
  need = Need { required: 20, within_seconds: 480, backups: 20 }
  for id in plan.districts.keys() {
    plan.districts[id] = District {
      name: "Far off",
      junction: junction(0),
      engines: need,
      ladders: need,
    }
  }

  plan
}

// The same city with 5,000 closures, outages and moves, and a third each of the 100 that are still
// to end. An outage or a move changes far more cards than a closure, so these are shorter, to fit.
fn busiest_fleet(now: Moment) -> Plan {
  var plan = largest_plan(now)
  for _, edit district in plan.districts {
    (district.engines.backups, district.ladders.backups) = (2, 2)
  }

  for n in 34..100 {
    edit closure = plan.closures["C{n}"]
    (closure.from, closure.until) = (Moment.epoch(), Moment.epoch() + 1h)
  }

  for n in 34..4_934 {
    from = if n < 100 { now + 24h * (n + 1) } else { Moment.epoch() + 1h * n }
    (vehicle, until) = ("V{n % 200}", from + 100h)
    if n % 2 == 0 {
      plan.outages["O{n}"] = Outage { vehicle, from, until, reason: "Pump repair" }
    } else {
      plan.moves["M{n}"] = Move {
        vehicle,
        station: "S{(n + 50) % 200}",
        from,
        until,
        reason: "Cover",
      }
    }
  }

  plan
}

// The highest limit on backups is the most work, since every vehicle is left to be ranked again.
fn with_highest_limits(take plan: Plan) -> Plan {
  for _, edit district in plan.districts {
    district.engines.backups_within_seconds = 86_400
    district.ladders.backups_within_seconds = 86_400
  }

  plan
}

// As many moves as a draft can hold, which all overlap.
fn most_moves() -> Plan {
  var plan = Plan {}
  for n in 0..40_000 {
    from = Moment.epoch() + 1h * (n * 7919 % 40_000)
    plan.moves["M{n}"] = Move { vehicle: "V0", station: "S1", from, reason: "Cover" }
  }

  plan
}

fn count_problems(api: web.Client, plan: Plan) -> Int {
  call(api, "GET", "/drafts/{draft(api, plan)}").at("problems").items().count()
}

// Reviewing the plan with the most closures, sending every station its changes, and releasing the
// most outages and moves take over a minute, so slow/ does those.
fn main() { try_largest_plans(is_full: false) }

pub fn try_largest_plans(is_full: Bool) {
  var server = start("data")
  api = hire_chief()
  review_and_release(api, longest_cards(), previewing: "D250")
  _ = call(api, "GET", "/pages")
  largest = largest_plan(Clock.now())
  if is_full { review_and_release(api, largest, previewing: "D250") } else { release(api, largest) }

  // The release is really on the disk.
  _ = exec.stop(server, :kill, 0s)
  server = start("data")
  _ = call(api, "GET", "/releases/2/report")
  _ = call(api, "GET", "/districts/D250/card")
  _ = call(api, "GET", "/stations/S7/pages")
  if call(api, "GET", "/pages?since=1").at("districts").items().count() != 500 {
    panic("pages are lost")
  }

  fetch_at_once(api, if is_full { 200 } else { 40 }, since: 1)
  fetch_at_once(api, 200, since: 2)

  // Each move overlaps, and both limits are passed by the moves and the released closures.
  if count_problems(api, most_moves()) != 40_000 + 4 { panic("problems are missed") }

  if is_full {
    review_and_release(api, busiest_fleet(Clock.now()), previewing: "D250")
    _ = call(api, "GET", "/districts/D250/card")
    _ = call(api, "GET", "/pages?since=2")
    fetch_at_once(api, 200, since: 2)
  }

  limited = with_highest_limits(if is_full { busiest_fleet(Clock.now()) } else { longest_cards() })
  review_and_release(api, limited, previewing: "D250")
  _ = call(api, "GET", "/districts/D250/card")
  _ = call(api, "GET", "/stations/S7/pages?since=2")
  _ = call(api, "GET", "/pages?since=2")

  if exec.stop(server, :term, 10s) is not :exited(0) { panic("the server didn't stop cleanly") }
}
