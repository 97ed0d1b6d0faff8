// The largest city that the quotas allow, and other plans on its streets.
import ../../src/plan {
  Closure, District, Exception, Id, Limits, Move, Need, Outage, Plan, Road, Station, Vehicle,
}
import ./dates { may_first }

// The city is a square grid of junctions.
const side = 71

fn junction(number: Int) -> Id { "j{number % (side * side)}" }

fn add_road(edit plan: Plan, from: Int, to: Int) {
  number = plan.roads.size
  limits = if number % 20 == 0 { Limits { weight_kg: 15_000 + number } } else { Limits {} }
  seconds = 20 + number * number % 41

  // allow(slow-guard): an id is only a few bytes long.
  plan.roads["road-{number}"] = Road { from: junction(from), to: junction(to), seconds, limits }
}

pub fn largest_plan(now: Moment) -> Plan {
  var plan = Plan {}
  for at in 0..side * side {
    if at % side > 0 { add_road(edit plan, at, at - 1) }
    if at >= side { add_road(edit plan, at, at - side) }
  }

  for at in 0..10_000 - plan.roads.size { add_road(edit plan, at, at + side + 1) }

  for n in 0..200 {
    plan.stations["S{n}"] = Station { name: "Station {n}", junction: junction(n * 1009) }
    plan.vehicles["V{n}"] = Vehicle {
      station: "S{n}",
      kind: if n % 3 == 0 { :ladder } else { :engine },
      weight_kg: 15_000 + 50 * n,
      height_cm: 320,
    }
  }

  need = Need { required: 3, within_seconds: 480, backups: 7 }
  for n in 0..500 {
    plan.districts["D{n}"] = District {
      name: "District {n}",
      junction: junction(n * 10),
      engines: need,
      ladders: need,
    }
  }

  for n in 0..1000 {
    plan.exceptions["X{n}"] = Exception {
      district: "D{n / 2}",
      vehicle: "V{n % 200}",
      place: 4 + n % 2,
      reason: "Carries foam",
    }
  }

  for n in 0..100 {
    from = now + 24h * (n + 1)
    plan.closures["C{n}"] = Closure {
      road: "road-{n * 97}",
      from,
      until: from + 100h,
      reason: "Repairs",
    }
  }

  plan
}

// The same city after its closures have ended, and such long cards that they nearly fill a book.
pub fn longest_cards() -> Plan {
  var plan = largest_plan(Moment.epoch())
  need = Need { required: 20, within_seconds: 480, backups: 20 }
  for id in plan.districts.keys() {
    plan.districts[id] = District {
      name: "Far off",
      junction: junction(0),
      engines: need,
      ladders: need,
    }
  }

  plan
}

// The same city with 5,000 closures, outages and moves, and a third each of the 100 that are still
// to end. An outage or a move changes far more cards than a closure, so these are shorter, to fit.
pub fn busiest_fleet(now: Moment) -> Plan {
  var plan = largest_plan(now)
  for _, edit district in plan.districts {
    (district.engines.backups, district.ladders.backups) = (2, 2)
  }

  for n in 34..100 {
    edit closure = plan.closures["C{n}"]
    (closure.from, closure.until) = (Moment.epoch(), Moment.epoch() + 1h)
  }

  for n in 34..4_934 {
    from = if n < 100 { now + 24h * (n + 1) } else { Moment.epoch() + 1h * n }
    (vehicle, until) = ("V{n % 200}", from + 100h)
    if n % 2 == 0 {
      plan.outages["O{n}"] = Outage { vehicle, from, until, reason: "Pump repair" }
    } else {
      plan.moves["M{n}"] = Move {
        vehicle,
        station: "S{(n + 50) % 200}",
        from,
        until,
        reason: "Cover",
      }
    }
  }

  plan
}

// The largest city with numbered roads, four outages, and so few stations that routes are long.
pub fn numbered_grid() -> Plan {
  city = largest_plan(Moment.epoch())
  var plan = Plan { districts: city.districts }
  for n, road in city.roads.values() { plan.roads["{n}"] = road }
  for n in 0..20 {
    plan.stations["S{n}"] = city.stations["S{n}"]
    plan.vehicles["V{n}"] = city.vehicles["V{n}"]
  }

  for day, vehicle in ["V0", "V7", "V14", "V1"] {
    from = may_first + 24h * day
    plan.outages["O{day}"] = Outage { vehicle, from, until: from + 36h, reason: "Pump repair" }
  }

  plan
}

// The highest limit on backups is the most work, since every vehicle is left to be ranked again.
pub fn with_highest_limits(take plan: Plan) -> Plan {
  for _, edit district in plan.districts {
    district.engines.backups_within_seconds = 86_400
    district.ladders.backups_within_seconds = 86_400
  }

  plan
}

// As many moves as a draft can hold, which all overlap.
pub fn most_moves() -> Plan {
  var plan = Plan {}
  for n in 0..40_000 {
    from = Moment.epoch() + 1h * (n * 7919 % 40_000)
    plan.moves["M{n}"] = Move { vehicle: "V0", station: "S1", from, reason: "Cover" }
  }

  plan
}
