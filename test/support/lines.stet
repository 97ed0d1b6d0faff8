// Plans whose roads run in a line, so that their routes are long. The last five each nearly fill a
// book in their own way, and give S0 most of its pages.
import ../../src/plan {
  Closure, District, Exception, Id, Kind, Need, Plan, Reason, Road, Station, Vehicle,
}
import ./dates { may_first }

// These roads run in a line, from 80 vehicles at S0 to districts that each list them all.
pub fn line_of(roads: [Id], district_count: Int) -> Plan {
  var plan = Plan {}
  for n, id in roads {
    plan.roads[id] = Road { from: "j{n}", to: "j{n + 1}", seconds: 5 }
  }

  for id in ["S0", "S1"] { plan.stations[id] = Station { name: id, junction: "j0" } }
  for kind in Kind.all {
    for n in 0..40 {
      plan.vehicles["{kind.name[..1]}{n}"] = Vehicle {
        station: "S0",
        kind,
        weight_kg: 18_000,
        height_cm: 320,
      }
    }
  }

  need = Need { required: 20, within_seconds: 1000, backups: 20 }
  for n in 0..district_count {
    plan.districts["D{n}"] = District {
      name: "Far",
      junction: "j{roads.size}",
      engines: need,
      ladders: need,
    }
  }

  plan
}

// The 4,160 ids that have one or two characters.
fn shortest_ids() -> List<Id> {
  ones = "0123456789abcdefghijklmnopqrstuvwxyzABCDEFGHIJKLMNOPQRSTUVWXYZ-_".char_list()
  ones.map(a => Id("{a}")) + ones.flat_map(a => ones.map(b => Id("{a}{b}")))
}

// Closes that road for an hour on each of that many days.
fn close_daily(edit plan: Plan, road: Id, days: Int) {
  for day in 0..days {
    from = may_first + 24h * day
    plan.closures["C{day}"] = Closure { road, from, until: from + 1h, reason: "Repairs" }
  }
}

pub fn most_roads_named() -> Plan { line_of(shortest_ids()[..151], district_count: 500) }

pub fn one_district() -> Plan {
  var plan = line_of(shortest_ids(), district_count: 1)
  plan.roads["bypass"] = Road { from: "j0", to: "j1", seconds: 9 }
  close_daily(edit plan, "0", days: 9)
  plan
}

// A single card, whose routes are as long as they can be.
pub fn one_card() -> Plan {
  // allow(slow-guard): an id is only a few bytes long.
  roads: List<Id> = List.filled_by(10_000, n => if n == 0 { "0" } else { n.zero_pad(32) })
  line_of(roads, district_count: 1)
}

const escaped_reason: Reason = "\u{1}".repeat(500)

// Each byte of that reason takes six as JSON, so the pages come to over 150 MB.
pub fn longest_json() -> Plan {
  var plan = line_of(["0"], district_count: 12)
  plan.roads["bypass"] = Road { from: "j0", to: "j1", seconds: 9 }
  close_daily(edit plan, "0", days: 26)
  for district in plan.districts.keys() {
    for n, vehicle in plan.vehicles.keys() {
      plan.exceptions["{district}-{vehicle}"] = Exception {
        district,
        vehicle,
        place: 1 + n % 40,
        reason: escaped_reason,
      }
    }
  }

  plan
}

// Every other page is short of both kinds, so its report takes 25 MB too.
pub fn most_pages() -> Plan {
  var plan = line_of(["0"], district_count: 1)
  plan.vehicles.retain((id, _) => id == "e0" or id == "l0")
  need = Need { required: 1, within_seconds: 5, backups: 0 }
  for n in 0..500 {
    plan.districts[if n == 0 { "D0" } else { n.zero_pad(32) }] = District {
      name: "Near",
      junction: "j1",
      engines: need,
      ladders: need,
    }
  }

  close_daily(edit plan, "0", days: 77)
  plan
}
