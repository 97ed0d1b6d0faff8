import ./plan { Road }
import ./riverton { closure, hour, town }

// Describes a vehicle's fastest trip, as in "60 s by mill-st".
fn trip(plan: Plan, vehicle_id: Id, from: Id, to: Id, at: Moment = hour(0)) -> Text? {
  vehicle = plan.vehicles.get(vehicle_id) else panic("the town has that vehicle")
  streets = open_to(plan, vehicle.kind, at)
  (reach, end) = (streets.reach(vehicle, streets.junction(from)), streets.junction(to))
  seconds = try reach.seconds_to(end)
  "{seconds} s by {streets.route(reach, end).join(" ")}"
}

test "a heavy vehicle goes around a weak bridge" {
  expect trip(town(), "E1", "west", "harbor") == "120 s by mill-st old-bridge"
  expect trip(town(), "L1", "west", "harbor") == "500 s by ring-rd dock-rd"
}

test "it does so even if the bridge is exactly as fast, and has the lower id" {
  var plan = town()
  plan.roads["tunnel"] = Road { from: "mill", to: "harbor", seconds: 60 }
  expect trip(plan, "E1", "mill", "harbor") == "60 s by old-bridge"
  expect trip(plan, "L1", "mill", "harbor") == "60 s by tunnel"
}

test "a closure forces a detour, or cuts a junction off, until it ends" {
  var plan = town()
  plan.closures["a"] = closure("old-bridge", hour(0), hour(2))
  plan.closures["b"] = closure("dock-rd", hour(1), hour(2))
  expect trip(plan, "E1", "west", "harbor", hour(0)) == "500 s by ring-rd dock-rd"
  expect trip(plan, "E1", "west", "harbor", hour(1)) is none
  expect trip(plan, "E1", "west", "harbor", hour(2)) == "120 s by mill-st old-bridge"
}

test "a one-way road is only driven its own way" {
  var plan = town()
  plan.roads["ramp"] = Road { from: "hill", to: "west", seconds: 10, one_way: true }
  expect trip(plan, "E1", "hill", "west") == "10 s by ramp"
  expect trip(plan, "E1", "west", "hill") == "290 s by ring-rd hill-rd"
}

expect trip(town(), "E1", "west", "west") == "0 s by "
