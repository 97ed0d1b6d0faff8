// Small towns whose numbers are drawn from few values, so that ties, exact limits and overlapping
// closures and outages are common.
import random { Rng }
import ./plan { Closure, District, Id, Kind, Limits, Need, Outage, Plan, Road, Station, Vehicle }
import ./problems
import ./riverton { closure, exception, hour, move, outage }

// Nothing starts or ends after this.
pub const last_hour = 9

pub fn town(edit rng: Rng) -> Plan {
  var plan = Plan {}
  for _ in 0..12 { plan.roads["r{rng.below(20)}"] = road(edit rng) }

  junctions = plan.roads.values().flat_map(each => [each.from, each.to])
  for id in ["s0", "s1", "s2"] {
    plan.stations[id] = Station { name: id, junction: pick(edit rng, junctions) }
  }

  for id in ["d0", "d1", "d2"] {
    junction = pick(edit rng, junctions)
    plan.districts[id] = District {
      name: id,
      junction,
      engines: need(edit rng),
      ladders: need(edit rng),
    }
  }

  for _ in 0..8 { plan.vehicles["v{rng.below(20)}"] = vehicle(edit rng) }
  for number in 0..rng.below(6) { plan.closures["c{number}"] = any_closure(edit rng, plan) }
  for number in 0..rng.below(10) {
    plan.exceptions["x{number}"] =
      exception("d{rng.below(3)}", pick(edit rng, plan.vehicles.keys()), 1 + rng.below(4))
    if not problems.find(plan, hour(0)).is_empty() { _ = plan.exceptions.swap_remove("x{number}") }
  }

  for _ in 0..rng.below(8) {
    plan.outages["o{rng.below(20)}"] = any_outage(edit rng, plan)
  }

  for _ in 0..rng.below(8) { add_move(edit rng, edit plan) }
  plan
}

// A town whose hours are counted from `start`.
pub fn town_from(edit rng: Rng, start: Moment) -> Plan {
  var plan = town(edit rng)
  shift = start - hour(0)
  for _, edit each in plan.closures {
    (each.from, each.until) = (each.from + shift, each.until.map(until => until + shift))
  }

  for _, edit each in plan.moves {
    (each.from, each.until) = (each.from + shift, each.until.map(until => until + shift))
  }

  for _, edit each in plan.outages {
    (each.from, each.until) = (each.from + shift, each.until.map(until => until + shift))
  }

  plan
}

// The same town after a few edits, so that most of its vehicles keep their times.
pub fn amended(edit rng: Rng, take plan: Plan) -> Plan {
  plan.closures["c{rng.below(6)}"] = any_closure(edit rng, plan)
  if rng.below(2) == 0 {
    plan.outages["o{rng.below(20)}"] = any_outage(edit rng, plan)
  }

  if rng.below(2) == 0 { add_move(edit rng, edit plan) }
  slowed = pick(edit rng, plan.roads.keys())
  plan.roads[slowed].seconds += rng.below(3)

  district = pick(edit rng, plan.districts.keys())
  plan.districts[district].engines = need(edit rng)
  plan.exceptions.retain((_, each) => each.district != district)
  plan
}

pub fn any_closure(edit rng: Rng, plan: Plan) -> Closure {
  (from, until) = hours(edit rng)
  var drawn = closure(pick(edit rng, plan.roads.keys()), from, until)
  if rng.below(3) == 0 { drawn.closed_to = [kind(edit rng)] }
  drawn
}

fn any_outage(edit rng: Rng, plan: Plan) -> Outage {
  (from, until) = hours(edit rng)
  outage(pick(edit rng, plan.vehicles.keys()), from, until, "Job {rng.below(9)}")
}

// Adds none if the one that it draws would overlap another.
fn add_move(edit rng: Rng, edit plan: Plan) {
  (from, until) = hours(edit rng)
  id: Id = "m{plan.moves.size}"
  plan.moves[id] = move(pick(edit rng, plan.vehicles.keys()), "s{rng.below(3)}", from, until)
  if not problems.find(plan, hour(0)).is_empty() { _ = plan.moves.swap_remove(id) }
}

fn hours(edit rng: Rng) -> (Moment, Moment?) {
  from = rng.below(8) - 1
  (hour(from), if rng.below(4) == 0 { none } else { hour(from + 1 + rng.below(3)) })
}

fn road(edit rng: Rng) -> Road {
  var limits = Limits {}
  if rng.below(4) == 0 { limits.weight_kg = 1 + rng.below(3) }
  if rng.below(4) == 0 { limits.height_cm = 1 + rng.below(3) }
  (from, to) = ("j{rng.below(7)}", "j{rng.below(7)}")
  Road { from, to, seconds: 1 + rng.below(3), one_way: rng.below(4) == 0, limits }
}

fn vehicle(edit rng: Rng) -> Vehicle {
  (weight_kg, height_cm) = (1 + rng.below(3), 1 + rng.below(3))
  Vehicle { station: "s{rng.below(3)}", kind: kind(edit rng), weight_kg, height_cm }
}

fn need(edit rng: Rng) -> Need {
  Need {
    required: rng.below(3),
    within_seconds: 1 + rng.below(6),
    backups: rng.below(3),
    backups_within_seconds: if rng.below(2) == 0 { none } else { 1 + rng.below(4) },
  }
}

fn kind(edit rng: Rng) -> Kind { Kind.all[rng.below(2)] }

fn pick(edit rng: Rng, ids: [Id]) -> Id { ids[rng.below(ids.size)] }
