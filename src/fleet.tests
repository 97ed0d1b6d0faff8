import ./riverton { closure, exception, hour, town }

fn lineup_of(plan: Plan, district_id: Id, kind: Kind, exceptions: [Exception] = []) -> Lineup {
  district = plan.districts.get(district_id) else panic("the town has that district")
  survey(plan, kind, hour(0)).lineup(district, exceptions)
}

fn ids(lineup: Lineup) -> Text { lineup.vehicles.map(entry => entry.vehicle).join(" ") }

fn town_without(road: Id) -> Plan {
  var plan = town()
  plan.closures["works"] = closure(road, hour(0), none)
  plan
}

test "a lineup has its own kind of vehicle, and as many as the district asks for" {
  expect ids(lineup_of(town(), "harbor", :engine)) == "E1 E2"
  expect ids(lineup_of(town(), "hill", :engine)) == "E2"
  expect ids(lineup_of(town(), "hill", :ladder)) == ""
  expect lineup_of(town(), "harbor", :ladder).vehicles == [
    Entry {
      vehicle: "L1",
      station: "S1",
      seconds: 500,
      route: Route(["ring-rd", "dock-rd"]),
      exception: none,
    },
  ]
}

test "a district is short if its vehicles are late or cut off" {
  expect lineup_of(town(), "harbor", each(Kind.all)).short_by == 0

  late = lineup_of(town_without("old-bridge"), "harbor", :engine)
  expect ids(late) == "E2 E1" and late.short_by == 1

  cut_off = lineup_of(town_without("dock-rd"), "harbor", :ladder)
  expect ids(cut_off) == "" and cut_off.short_by == 1
}

test "a vehicle that arrives just at the limit is in time" {
  var plan = town()
  seconds = each(240, 241)
  if edit plan.roads.get("hill-rd") is some(road) { road.seconds = seconds }
  expect lineup_of(plan, "hill", :engine).short_by == seconds - 240
}

test "an exception shows its reason, and is flagged if it sends a late vehicle" {
  lineup = lineup_of(town(), "harbor", :engine, [exception("harbor", "E2", 1)])
  expect ids(lineup) == "E2 E1" and lineup.vehicles[0].exception == "Carries foam"
  expect lineup.short_by == 1
}

test "an exception can't list a vehicle that's cut off, and is shown as suspended" {
  (plan, foam) = (town_without("dock-rd"), exception("harbor", "L1", 1))
  ladders = lineup_of(plan, "harbor", :ladder, [foam])
  expect ids(ladders) == "" and ladders.suspended_exceptions == [foam]
  expect lineup_of(plan, "harbor", :engine, [foam]).suspended_exceptions == []
}

test "an exception keeps a distant backup in its place, ahead of a nearer vehicle" {
  var plan = town()
  plan.vehicles["E3"] = plan.vehicles["E1"]
  plan.districts["harbor"].engines.backups = 1
  plan.districts["harbor"].engines.backups_within_seconds = each(299, 300)
  lineup = lineup_of(plan, "harbor", :engine, [exception("harbor", "E2", 2)])
  expect ids(lineup) == "E1 E2" and lineup.suspended_exceptions == []
}
