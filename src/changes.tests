import ./riverton { town }

fn drafted(edits: Str, released: Plan) -> Changes {
  var changes = Changes {}
  changes.record(json.decode<Edits>(edits), released, base: 1)
  changes
}

const slower_bridge =
  `{"roads":{"old-bridge":{"from":"mill","to":"harbor","seconds":70,"limits":{"weight_kg":20000}}}}`

test "the first draft adds a whole plan" {
  expect drafted(riverton.as_json(), Plan {}).applied_to(Plan {}) == town()
}

test "a null removes an item" {
  proposed = drafted(`{"vehicles":{"E1":null}}`, town()).applied_to(town())
  expect proposed.vehicles.keys().sorted() == ["E2", "L1"]
}

test "sending what's released takes a change back" {
  var changes = drafted(slower_bridge, town())
  expect changes.count() == 1
  changes.record(json.decode<Edits>(riverton.as_json()), town(), base: 1)
  expect changes.count() == 0
}

test "a draft keeps what a later release did to other items" {
  var later = town()
  _ = later.vehicles.swap_remove("E1")
  proposed = drafted(slower_bridge, town()).applied_to(later)
  expect not proposed.vehicles.has("E1") and proposed.roads.get("old-bridge")?.seconds == 70
}
