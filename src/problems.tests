import ./riverton { closure, exception, hour, town }

fn faults_after(change: fn(edit Plan)) -> List<Fault> {
  var plan = town()
  change(edit plan)
  find(plan, hour(0)).map(problem => problem.fault)
}

fn faults_of(exceptions: [Exception]) -> List<Fault> {
  faults_after(plan => for index, added in exceptions { plan.exceptions["x{index}"] = added })
}

expect faults_after(_ => {}) == []

test "nothing may refer to what isn't there" {
  expect faults_after(plan => { _ = plan.roads.swap_remove("hill-rd") }) == [:junction_on_no_road]
  expect faults_after(plan => plan.roads.clear()).size == 4
  expect faults_after(plan => { _ = plan.stations.swap_remove("S2") }) == [:unknown_station]
  expect faults_after(plan => { plan.closures["c"] = closure("mil-st", 1, 2) }) == [:unknown_road]
  expect faults_of([exception("docks", "E1", 1)]) == [:unknown_district]
  expect faults_of([exception("harbor", "E9", 1)]) == [:unknown_vehicle]
}

test "a closure ends after it starts" {
  works = closure("mill-st", 2, each(1, 2))
  expect faults_after(plan => { plan.closures["c"] = works }) == [:ends_before_it_starts]
}

test "exceptions have to fit on their card together" {
  first = exception("harbor", "E1", 1)
  expect faults_of([first, exception("harbor", "L1", 1), exception("hill", "E1", 1)]) == []
  expect faults_of([first, exception("harbor", "E2", 1)]) == [:place_taken]
  expect faults_of([first, exception("harbor", "E1", 2)]) == [:vehicle_placed_twice]
  expect faults_of([exception("hill", "E1", 2)]) == [:place_not_on_card]
}

fn faults_with_closures(count: Int, until_hour: Int) -> List<Fault> {
  faults_after(plan => {
    for number in 0..count {
      plan.closures["c{number}"] = closure("mill-st", -5, until_hour)
    }
  })
}

test "only closures that haven't ended count toward their quota of 100" {
  expect faults_with_closures(100, until_hour: 1) == []
  expect faults_with_closures(101, until_hour: 1) == [:too_many]
  expect faults_with_closures(101, until_hour: 0) == []
}
