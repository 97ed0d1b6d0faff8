// Finds the mistakes that keep a plan from being calculated or released.
import json { Json }
import ./interval { Interval }
import ./plan { Exception, Id, Kind, Move, Place, Plan, Section }
import ./rules

pub type Fault =
  | changed_by_later_release
  | too_many
  | junction_on_no_road
  | unknown_road
  | unknown_station
  | unknown_vehicle
  | unknown_district
  | ends_before_it_starts
  | place_not_on_card
  | place_taken
  | vehicle_placed_twice
  | moves_overlap

pub data Problem { section: Section, id: Id?, fault: Fault }
pub Problem is Json

pub fn find(plan: Plan, now: Moment) -> List<Problem> {
  claim if result.is_empty() { rules.exceptions_fit(plan) and rules.moves_fit(plan) }

  over_quotas(plan, now)
    + in_locations(plan)
    + in_closures(plan)
    + in_exceptions(plan)
    + in_outages(plan)
    + in_moves(plan)
}

// The quotas bound the time that a calculation takes. A dated item that has ended adds no edition,
// so a plan may keep many more of those.
fn over_quotas(plan: Plan, now: Moment) -> List<Problem> {
  dated = plan.dated_sections()
  to_end = dated.map(((section, all)) => (section, all.count(each => not each.has_ended(now))))
  over_quota([(:roads, plan.roads.size)], 10_000)
    + over_quota([(:stations, plan.stations.size)], 200)
    + over_quota([(:vehicles, plan.vehicles.size)], 200)
    + over_quota([(:districts, plan.districts.size)], 500)
    + over_quota(to_end, 100)
    + over_quota(dated.map(((section, all)) => (section, all.size)), 5_000)
    + over_quota([(:exceptions, plan.exceptions.size)], 1_000)
}

// `counts` says how many items each section has that count toward this quota.
fn over_quota(counts: [(Section, Int)], quota: Int) -> List<Problem> {
  if counts.sum(((_, count)) => count) <= quota { return [] }
  counts
    .filter(((_, count)) => count > 0)
    .map(((section, _)) => Problem { section, id: none, fault: :too_many })
}

fn in_locations(plan: Plan) -> List<Problem> {
  var junctions = Set<Id>()
  for _, road in plan.roads { junctions.extend([road.from, road.to]) }

  in_each(:stations, plan.stations, (_, station) => [check_junction(junctions, station.junction)])
    + in_each(:districts, plan.districts, (_, each) => [check_junction(junctions, each.junction)])
    + in_each(:vehicles, plan.vehicles, (_, vehicle) => [check_station(plan, vehicle.station)])
}

fn in_closures(plan: Plan) -> List<Problem> {
  in_each(:closures, plan.closures, (_, closure) => [
    check_road(plan, closure.road),
    check_dates(closure.interval()),
  ])
}

fn in_outages(plan: Plan) -> List<Problem> {
  in_each(:outages, plan.outages, (_, outage) => [
    check_vehicle(plan, outage.vehicle),
    check_dates(outage.interval()),
  ])
}

fn in_moves(plan: Plan) -> List<Problem> {
  claim if result.is_empty() { rules.moves_fit(plan) }

  overlapping = overlapping_moves(plan.moves)
  in_each(:moves, plan.moves, (id, move) => [
    check_vehicle(plan, move.vehicle),
    check_station(plan, move.station),
    check_dates(move.interval()),
    if overlapping.has(id) { :moves_overlap } else { none },
  ])
}

// Lists the faults that each item's checks find, in the order of those checks.
fn in_each<T: Owned, n>(
  section: Section,
  items: Map<Id, T>,
  checks: pure fn(Id, T) -> [Fault?; n],
) -> List<Problem> {
  var found = List<Problem>()
  for id, item in items {
    for outcome in checks(id, item) {
      if outcome is some(fault) { found.push(Problem { section, id, fault }) }
    }
  }

  found
}

fn check_junction(junctions: Set<Id>, id: Id) -> Fault? {
  if junctions.has(id) { none } else { :junction_on_no_road }
}

fn check_road(plan: Plan, id: Id) -> Fault? {
  if plan.roads.has(id) { none } else { :unknown_road }
}

fn check_station(plan: Plan, id: Id) -> Fault? {
  if plan.stations.has(id) { none } else { :unknown_station }
}

fn check_vehicle(plan: Plan, id: Id) -> Fault? {
  if plan.vehicles.has(id) { none } else { :unknown_vehicle }
}

fn check_dates(interval: Interval) -> Fault? {
  if interval.is_empty() { :ends_before_it_starts } else { none }
}

spec fn overlaps_another(moves: Map<Id, Move>, id: Id) -> Bool {
  moves.get(id) is some(move)
    and any other, each in moves { other != id and rules.overlap(move, each) }
}

spec fn ends_by(move: Move, time: Moment?) -> Bool {
  if time is some(latest) { move.until is some(end) and end <= latest }
}

// The ids of the moves that share a moment with another of the same vehicle. A draft may have too
// many to try every pair, so this goes through them once, in order of their starts.
fn overlapping_moves(moves: Map<Id, Move>) -> Set<Id> {
  claim every id: Id { result.has(id) == overlaps_another(moves, id) }

  // For each vehicle, the move so far that ends last.
  var last_to_end = Map<Id, Id>(), found = Set<Id>()
  ids = moves.keys().sorted_by(id => moves[id].from)
  for done, id in ids {
    invariant every each in found { overlaps_another(moves, each) }
    invariant every a in ids[..done] {
      every b in ids[..done] {
        if a != b and rules.overlap(moves[a], moves[b]) { found.has(a) }
      }
    }

    invariant every vehicle, last in last_to_end {
      ids[..done].has(last) and rules.sends(moves[last], vehicle, moves[last].from)
    }

    invariant every each in ids[..done] {
      moves[each].interval().is_empty()
        or (last_to_end.get(moves[each].vehicle) is some(last)
          and ends_by(moves[each], moves[last].until))
    }

    move = moves[id]
    if move.interval().is_empty() { continue }

    if last_to_end.get(move.vehicle) is some(earlier) {
      if not moves[earlier].interval().has_ended(move.from) { found.extend([earlier, id]) }
      end = moves[earlier].until else continue
      if move.interval().has_ended(end) { continue }
    }

    last_to_end[move.vehicle] = id
  }

  found
}

// What the exceptions so far have settled, by district.
type Placings { places: Set<(Id, Kind, Place)> = Set(), vehicles: Set<(Id, Id)> = Set() }

spec fn Placings.has(self, plan: Plan, exception: Exception) -> Bool {
  plan.vehicles.get(exception.vehicle) is some(vehicle)
    and @vehicles.has((exception.district, exception.vehicle))
    and @places.has((exception.district, vehicle.kind, exception.place))
}

fn Placings.add(edit self, plan: Plan, exception: Exception) -> Fault? {
  claim every other: Exception {
    if (old self).has(plan, other) { @has(plan, other) }
  }

  claim if result is none { rules.is_on_card(plan, exception) and @has(plan, exception) }
  claim every other: Exception {
    if result is none and (old self).has(plan, other) { not rules.compete(plan, exception, other) }
  }

  district = plan.districts.get(exception.district) else return :unknown_district
  vehicle = plan.vehicles.get(exception.vehicle) else return :unknown_vehicle
  if exception.place > district.need(vehicle.kind).places() { return :place_not_on_card }
  if not @vehicles.add((exception.district, exception.vehicle)) { return :vehicle_placed_twice }
  if not @places.add((exception.district, vehicle.kind, exception.place)) { return :place_taken }
  none
}

fn in_exceptions(plan: Plan) -> List<Problem> {
  claim if result.is_empty() { rules.exceptions_fit(plan) }

  var placings = Placings {}, found = List<Problem>()
  for id, exception in plan.exceptions {
    invariant every done, a in plan.exceptions {
      if found.is_empty() and not _rest.has(done) {
        rules.is_on_card(plan, a) and placings.has(plan, a) and every other, b in plan.exceptions {
          _rest.has(other) or a == b or not rules.compete(plan, a, b)
        }
      }
    }

    if placings.add(plan, exception) is some(fault) {
      found.push(Problem { section: :exceptions, id, fault })
    }
  }

  found
}
