import ./riverton { hour, town }

fn drafted(edits: Str, released: Plan) -> Changes {
  var changes = Changes {}
  changes.record(json.decode<Edits>(edits), released, base: 1)
  changes
}

const slower_bridge =
  `{"roads":{"old-bridge":{"from":"mill","to":"harbor","seconds":70,"limits":{"weight_kg":20000}}}}`

test "the first draft adds a whole plan" {
  proposal = drafted(riverton.as_json(), Plan {}).propose(Plan {}, hour(0), Set())
  expect proposal == Proposal { plan: town(), problems: [] }
}

test "a null removes an item" {
  proposal = drafted(`{"vehicles":{"E1":null}}`, town()).propose(town(), hour(0), Set())
  expect proposal.plan.vehicles.keys().sorted() == ["E2", "L1"]
}

test "sending what's released takes a change back" {
  var changes = drafted(slower_bridge, town())
  expect changes.count() == 1
  changes.record(json.decode<Edits>(riverton.as_json()), town(), base: 1)
  expect changes.count() == 0
}

test "a draft keeps what a later release did to other items" {
  var later = town()
  _ = later.vehicles.swap_remove("E1")
  proposal = drafted(slower_bridge, town()).propose(later, hour(0), Set())
  expect proposal.problems == [] and not proposal.plan.vehicles.has("E1")
  expect proposal.plan.roads.get("old-bridge")?.seconds == 70
}

test "a draft can't quietly undo a bridge limit that was released after it" {
  lower_limit = slower_bridge.replace("20000", "9000")
  later = drafted(lower_limit, town()).propose(town(), hour(0), Set()).plan
  var changes = drafted(slower_bridge, town())
  expect changes.propose(later, hour(0), Set()).problems
    == [Problem { section: :roads, id: "old-bridge", fault: :changed_by_later_release }]

  changes.record(json.decode<Edits>(slower_bridge), later, base: 1)
  expect changes.propose(later, hour(0), Set()).problems == []
}
