import ./editions
import ./plan { Plan }
import ./riverton { exception, hour, move, outage, town }

// How many bytes a change to Riverton adds to its harbor's card.
fn bytes_added(change: fn(edit Plan)) -> Int {
  var plan = town()
  change(edit plan)
  harbor_bytes(plan) - harbor_bytes(town())
}

fn harbor_bytes(plan: Plan) -> Int {
  editions.calculate(plan, hour(0))["harbor"][0].card.rough_bytes()
}

// These decide `too_large`, so a change to one could refuse a plan that has been released.
test "each part of a card counts for as many bytes as it always has" {
  expect harbor_bytes(town()) == 659
  expect bytes_added(plan => plan.districts["harbor"].ladders.backups_within_seconds = 1) == 31
  expect bytes_added(plan => plan.exceptions["x"] = exception("harbor", "E1", 1)) == 12

  // E3 is E2's twin, so its entry has one road.
  expect bytes_added(plan => plan.vehicles["E3"] = plan.vehicles["E2"]) == 110

  // S3 is beside E2's own station.
  moved = bytes_added(plan => {
    plan.stations["S3"] = plan.stations["S2"]
    plan.moves["m"] = move("E2", "S3", hour(0), none)
  })

  expect moved == 18

  // E2's entry goes, and it's named as out of service and in a suspended exception.
  absent = bytes_added(plan => {
    plan.outages["o"] = outage("E2", hour(0), none)
    plan.exceptions["x"] = exception("harbor", "E2", 1)
  })

  expect absent == -110 + 111 + 112
}
