// A district's `backups_within_seconds`, and the exceptions that outrank it.
import json
import server/scenarios { TestClient }
import ../binders { Replacement }
import ../card { Absence }
import ../editions { Page }
import ../main { with_server }
import ../plan { Id, Seconds }
import ../report { Report }
import ../riverton { may, outage }
import ./helpers/answers {
  card_on, engines_of, expect_foam_engine_second, harbor_engine_lost, lost_coverage, problems_of,
  served_page,
}
import ./helpers/holding { holding_of }
import ./helpers/steps { draft, release, release_town_and_closure }
import ./helpers/town_edits { covering_the_harbor, edits_of, pump_repair, town_with }

with scenarios

// The edits that give the harbor's engines this limit on their backups.
fn limiting_the_harbor(seconds: Seconds?) -> Text {
  var harbor = riverton.town().districts["harbor"]
  harbor.engines.backups_within_seconds = seconds
  edits_of(edits => edits.districts["harbor"] = harbor)
}

test "a limit on backups is a whole number from 1 to 86,400" {
  with_server(() => {
    cy = release_town_and_closure()
    path = draft(cy, limiting_the_harbor(299))
    saved = cy.get(path).body
    for wrong in ["0", "86401", "1.5"] {
      expect cy.patch(path, limiting_the_harbor(299).replace("299", wrong)).status() == 400
      expect cy.get(path).body == saved
    }

    for seconds in [1, 86_400] {
      expect cy.patch(path, limiting_the_harbor(seconds)).status() == 200
      expect cy.get(path).int_at("changes.districts.harbor.after.engines.backups_within_seconds")
        == seconds
      expect problems_of(cy, path) == []
    }
  })
}

test "a backup that's just at the limit stays, and a closure can take one off" {
  with_server(() => {
    cy = release_town_and_closure()
    release(cy, draft(cy, limiting_the_harbor(300)))
    for at in [may(1) - 1s, may(8)] {
      expect engines_of(served_page(cy, "harbor", at).card) == "E1 120, E2 300"
    }

    closed = card_on(cy, "harbor", 1)
    expect engines_of(closed) == "E2 300" and closed.is_short

    reply = cy.get("/districts/harbor/card?at={may(1)}")
    expect reply.int_at("page.card.engines.need.backups_within_seconds") == 300
    expect reply.json_at("page.card.ladders.need")
      == `{"required":1,"within_seconds":600,"backups":3}`

    report = json.decode<Report>(cy.get("/releases/3/report").body)
    expect report.lost_coverage == [] and report.shortages == [harbor_engine_lost(1, 8)]

    changed = cy.get("/pages?since=2")
    expect changed.int_at("districts.size") == 1
    expect changed.text_at("districts.0.district") == "harbor"
  })
}

test "a distant engine's station only holds the page on which it's required" {
  with_server(() => {
    cy = release_town_and_closure()
    times = [may(1) - 1s, may(1), may(8)]
    usual = times.map(at => served_page(cy, "harbor", at).card)
    release(cy, draft(cy, limiting_the_harbor(299)))
    for at in [may(1) - 1s, may(8)] {
      card = served_page(cy, "harbor", at).card
      expect engines_of(card) == "E1 120" and not card.is_short
    }

    week = Page { from: may(1), until: may(8), card: Frozen.of(card_on(cy, "harbor", 1)) }
    expect engines_of(week.card) == "E2 300"
    expect json.decode<List<Replacement>>(cy.get("/stations/S2/pages?since=2").json_at("districts"))
      == [Replacement { district: "harbor", pages: [week] }]

    release(cy, draft(cy, limiting_the_harbor(none)))
    expect times.map(at => served_page(cy, "harbor", at).card) == usual
  })
}

// The edits that give the hill one backup ladder within this limit. It requires none.
fn hill_ladder_within(seconds: Seconds) -> Text {
  town_with(plan => {
    edit ladders = plan.districts["hill"].ladders
    (ladders.backups, ladders.backups_within_seconds) = (1, seconds)
  })
}

test "a station withdraws a card's pages once its only vehicle there is too far off" {
  with_server(() => {
    cy = release_town_and_closure()
    release(cy, draft(cy, hill_ladder_within(290)))
    near = card_on(cy, "hill", 10)
    expect near.ladders.vehicles.map(entry => "{entry.vehicle} {entry.seconds}") == ["L1 290"]
    expect holding_of(cy, "S1").cards_at("hill", may(10)) == [near]

    release(cy, draft(cy, hill_ladder_within(289)))
    distant = card_on(cy, "hill", 10)
    expect distant.ladders.vehicles == [] and not distant.is_short
    expect cy.get("/stations/S1/pages?since=3").json_at("districts")
      == `[{"district":"hill","pages":[]}]`
  })
}

test "it's a loss if a required engine becomes a backup that's left off" {
  with_server(() => {
    cy = release_town_and_closure()
    release(cy, draft(cy, town_with(plan => plan.districts["harbor"].engines.required = 2)))
    expect lost_coverage(cy, limiting_the_harbor(500)) == []
    expect lost_coverage(cy, limiting_the_harbor(499)) == [harbor_engine_lost(1, 8)]
  })
}

// Releases a limit of 299 on the harbor's engines, and an outage from May 10 to 12.
fn release_limit_and_outage(vehicle: Id) -> TestClient {
  cy = release_town_and_closure()
  path = draft(cy, limiting_the_harbor(299))
  expect cy.patch(path, pump_repair.replace("E2", vehicle)).status() == 200
  release(cy, path)
  cy
}

fn pages_served(reader: TestClient, district: Id) -> List<Page> {
  all = json.decode<List<Replacement>>(reader.get("/pages").json_at("districts"))
  all.filter(each => each.district == district).flat_map(each => each.pages)
}

test "a vehicle that would have been left off anyway isn't named as out of service" {
  with_server(() => {
    pages = pages_served(release_limit_and_outage("E2"), "harbor")
    expect pages.size == 3 and pages[2].from == may(8) and pages[2].until is none
    expect not json.encode(pages).contains("out_of_service")
  })
}

test "an outage brings a distant engine into the required place" {
  with_server(() => {
    cy = release_limit_and_outage("E1")
    harbor = card_on(cy, "harbor", 10)
    expect engines_of(harbor) == "E2 300" and harbor.is_short
    expect harbor.engines.out_of_service == [Absence { vehicle: "E1", reason: "Pump repair" }]
    expect json.decode<Report>(cy.get("/releases/3/report").body).lost_coverage
      == [harbor_engine_lost(10, 12)]
  })
}

test "a move can bring a vehicle onto a card, and take another off" {
  (limit, engines) = each((120, "E2 0, E1 120"), (100, "E2 0"))
  with_server(() => {
    cy = release_town_and_closure()
    path = draft(cy, covering_the_harbor(10, 12))
    expect cy.patch(path, limiting_the_harbor(limit)).status() == 200
    release(cy, path)

    (covered, after) = (card_on(cy, "harbor", 10), card_on(cy, "harbor", 12))
    expect engines_of(covered) == engines
    expect engines_of(after) == "E1 120" and not after.is_short
    for station in ["S2", "S3"] {
      expect holding_of(cy, station).cards_at("harbor", may(10)) == [covered]
      expect holding_of(cy, station).cards_at("harbor", may(12)) == []
    }
  })
}

test "an exception applies whether its vehicle is a distant backup, a near one or required" {
  with_server(() => {
    cy = release_town_and_closure()
    (path, foam) = (draft(cy, covering_the_harbor(10, 12)), riverton.exception("harbor", "E2", 2))
    for more in [
      limiting_the_harbor(299),
      edits_of(edits => edits.exceptions["foam"] = foam),
      edits_of(edits => edits.outages["pump"] = outage("E1", may(14), may(16))),
    ] {
      expect cy.patch(path, more).status() == 200
    }

    release(cy, path)
    for (day, engines) in [
      (1, "E1 500, E2 300"),
      (8, "E1 120, E2 300"),
      (10, "E1 120, E2 0"),
      (14, "E2 300"),
    ] {
      card = card_on(cy, "harbor", day)
      expect engines_of(card) == engines and card.engines.suspended_exceptions == []
      expect card.engines.vehicles.last()?.exception == foam.reason
      expect holding_of(cy, "S2").cards_at("harbor", may(day)) == [card]
    }
  })
}

test "an exception keeps the only engine that's in time on the card, however low the limit" {
  with_server(() => {
    (cy, foam) = (release_town_and_closure(), riverton.exception("harbor", "E2", 2))
    release(cy, draft(cy, town_with(plan => {
      edit engines = plan.districts["harbor"].engines
      (engines.within_seconds, engines.backups_within_seconds) = (400, 299)
      plan.exceptions["foam"] = foam
    })))

    expect_foam_engine_second(cy)
  })
}

test "a distant exception moves up past backups that are left off, and is missed while it's out" {
  with_server(() => {
    (cy, foam) = (release_town_and_closure(), riverton.exception("harbor", "E2", 3))
    release(cy, draft(cy, town_with(plan => {
      plan.districts["harbor"].engines.backups_within_seconds = 299
      plan.vehicles["E3"] = plan.vehicles["E2"]
      plan.exceptions["foam"] = foam
      plan.outages["pump"] = outage("E2", may(10), may(12))
    })))

    closed = card_on(cy, "harbor", 1)
    expect engines_of(closed) == "E3 300, E2 300" and closed.is_short
    for day in [8, 12] {
      expect engines_of(card_on(cy, "harbor", day)) == "E1 120, E2 300"
    }

    in_the_shop = card_on(cy, "harbor", 10)
    expect engines_of(in_the_shop) == "E1 120"
    expect in_the_shop.engines.suspended_exceptions == [foam]
    expect in_the_shop.engines.out_of_service == [Absence { vehicle: "E2", reason: "Pump repair" }]
    expect holding_of(cy, "S2").cards_at("harbor", may(10)) == []
  })
}
