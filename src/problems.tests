import random
import ./riverton { closure, exception, hour, move, outage, town }

fn faults_after(change: fn(edit Plan)) -> List<Fault> {
  var plan = town()
  change(edit plan)
  find(plan, hour(0)).map(problem => problem.fault)
}

fn faults_of(exceptions: [Exception]) -> List<Fault> {
  faults_after(plan => for index, added in exceptions { plan.exceptions["x{index}"] = added })
}

expect faults_after(_ => {}) == []

test "nothing may refer to what isn't there" {
  expect faults_after(plan => { _ = plan.roads.swap_remove("hill-rd") }) == [:junction_on_no_road]
  expect faults_after(plan => plan.roads.clear()).size == 4
  expect faults_after(plan => { _ = plan.stations.swap_remove("S2") }) == [:unknown_station]
  expect faults_after(plan => { plan.closures["c"] = closure("mil-st", hour(1), hour(2)) })
    == [:unknown_road]
  expect faults_of([exception("docks", "E1", 1)]) == [:unknown_district]
  expect faults_of([exception("harbor", "E9", 1)]) == [:unknown_vehicle]
}

test "a closure ends after it starts" {
  works = closure("mill-st", hour(2), hour(each(1, 2)))
  expect faults_after(plan => { plan.closures["c"] = works }) == [:ends_before_it_starts]
}

test "exceptions have to fit on their card together" {
  first = exception("harbor", "E1", 1)
  expect faults_of([first, exception("harbor", "L1", 1), exception("hill", "E1", 1)]) == []
  expect faults_of([first, exception("harbor", "E2", 1)]) == [:place_taken]
  expect faults_of([first, exception("harbor", "E1", 2)]) == [:vehicle_placed_twice]
  expect faults_of([exception("hill", "E1", 2)]) == [:place_not_on_card]
}

fn faults_with_closures(count: Int, until_hour: Int) -> List<Fault> {
  faults_after(plan => {
    for number in 0..count {
      plan.closures["c{number}"] = closure("mill-st", hour(-5), hour(until_hour))
    }
  })
}

test "only closures that haven't ended count toward their quota of 100" {
  expect faults_with_closures(100, until_hour: 1) == []
  expect faults_with_closures(101, until_hour: 1) == [:too_many]
  expect faults_with_closures(101, until_hour: 0) == []
}

test "an outage needs a vehicle and ends after it starts, but may overlap another" {
  expect faults_after(plan => { plan.outages["o"] = outage("E9", hour(1), hour(2)) })
    == [:unknown_vehicle]
  backward = outage("E1", hour(2), hour(each(1, 2)))
  expect faults_after(plan => { plan.outages["o"] = backward }) == [:ends_before_it_starts]

  overlapping = faults_after(plan => {
    plan.outages["a"] = outage("E1", hour(1), hour(3))
    plan.outages["b"] = outage("E1", hour(2), none)
  })

  expect overlapping == []
}

fn faults_of_moves(moves: [Move]) -> List<Fault> {
  faults_after(plan => for index, added in moves { plan.moves["m{index}"] = added })
}

test "a move needs a vehicle and a station, and ends after it starts" {
  expect faults_of_moves([move("E9", "S9", hour(1), hour(2))])
    == [:unknown_vehicle, :unknown_station]
  expect faults_of_moves([move("E1", "S2", hour(2), hour(each(1, 2)))]) == [:ends_before_it_starts]
  expect faults_of_moves([move("E1", "S2", hour(1), hour(2)), move("E1", "S1", hour(2), none)])
    == []
}

test "just the moves that share an hour with another of their vehicle overlap" (seed: u64) {
  var rng = random.new(seed), plan = town()
  for number in 0..rng.below(9) {
    from = rng.below(12) - 4
    until: Int? = if rng.below(8) == 0 { none } else { from + rng.below(6) - 1 }
    plan.moves["m{number}"] =
      move("E{1 + rng.below(2)}", "S{1 + rng.below(2)}", hour(from), until.map(hour))
  }

  var sharing = Set<Id>()
  for number in -4..8 {
    in_force = plan.moves.keys().filter(id => {
      plan.moves[id].from <= hour(number) < (plan.moves[id].until else hour(99))
    })

    for _, ids in in_force.group_by(id => plan.moves[id].vehicle) {
      if ids.size > 1 { sharing.extend(ids) }
    }
  }

  reported = find(plan, hour(0)).filter(problem => problem.fault is :moves_overlap)
  expect reported.filter_map(problem => problem.id).sorted() == sharing.keys().sorted()
}

// How many items a section has that have ended, and how many that are still to end.
type Dated { ended: Int = 0, to_end: Int = 0 }

// Each item lasts an hour, and no two are at the same time.
fn Dated.start_hours(self) -> List<Int> { List.filled_by(@ended + @to_end, n => n - @ended) }

fn over_limit(closures: Dated, outages: Dated, moves: Dated = Dated {}) -> List<Section> {
  var plan = town()
  for at in closures.start_hours() {
    plan.closures["{at}"] = closure("mill-st", hour(at), hour(at + 1))
  }

  for at in outages.start_hours() { plan.outages["{at}"] = outage("E1", hour(at), hour(at + 1)) }
  for at in moves.start_hours() {
    plan.moves["{at}"] = move("E1", "S2", hour(at), hour(at + 1))
  }

  found = find(plan, hour(0))
  expect found.all(problem => problem.fault is :too_many and problem.id is none)
  found.map(problem => problem.section)
}

test "dated sections share their quotas, and each is named if it has an item that counts" {
  expect over_limit(Dated { to_end: 1 }, Dated { ended: 4_900, to_end: 99 }) == []
  expect over_limit(Dated { to_end: 1 }, Dated { to_end: 100 }) == [:closures, :outages]
  expect over_limit(Dated { ended: 1 }, Dated { to_end: 101 }) == [:outages]
  expect over_limit(Dated { ended: 1 }, Dated { ended: 5_000 }) == [:closures, :outages]
  expect over_limit(Dated { to_end: 5_001 }, Dated {}) == [:closures, :closures]
  expect over_limit(Dated {}, Dated { to_end: 100 }, Dated { ended: 4_900 }) == []
  expect over_limit(Dated {}, Dated { to_end: 100 }, Dated { ended: 4_901 }) == [:outages, :moves]
}
