import ./riverton { closure, hour }

test "a road carries a vehicle that's just at its limits" {
  vehicle = Vehicle { station: "S1", kind: :engine, weight_kg: 18_000, height_cm: 310 }
  expect Limits {}.carry(vehicle)
  expect Limits { weight_kg: 18_000, height_cm: 310 }.carry(vehicle)
  expect not Limits { weight_kg: 17_999 }.carry(vehicle)
  expect not Limits { height_cm: 309 }.carry(vehicle)
}

test "a closure includes its start but not its end, and stops only the kinds that it names" {
  works = Closure { ..closure("mill-st", hour(2), hour(4)), closed_to: [:ladder] }
  expect works.stops(:ladder, each(hour(2), hour(4) - 1ms))
  expect not works.stops(:ladder, each(hour(2) - 1ms, hour(4)))
  expect not works.stops(:engine, hour(3))
  expect closure("mill-st", hour(2), none).stops(:engine, hour(1_000_000))
}
