// Vehicles that are moved to another station.
import json
import server/scenarios
import ../card { Absence, Entry }
import ../editions { Page, pages_of }
import ../main { with_server }
import ../plan { Id, Station }
import ../problems { Problem }
import ../report { Report }
import ../riverton { may, move, outage }
import ./helpers/answers { card_on, engines_of, hill_engine_lost, lost_coverage, problems_of }
import ./helpers/holding { Holding, holding_of }
import ./helpers/steps { draft, release, release_town_and_closure }
import ./helpers/town_edits { covering_the_harbor, edits_of }

with scenarios

test "one move may start as another ends, and each that overlaps has that problem once" {
  with_server(() => {
    cy = release_town_and_closure()
    usual = [card_on(cy, "harbor", 12), card_on(cy, "hill", 12)]
    path = draft(cy, edits_of(edits => {
      edits.moves["a"] = move("E1", "S2", may(10), may(12))
      edits.moves["b"] = move("E1", "S1", may(12), may(14))
    }))

    expect problems_of(cy, path) == []
    third = edits_of(edits => edits.moves["c"] = move("E1", "S2", may(11), may(13)))
    expect cy.patch(path, third).status() == 200
    ids: List<Id> = ["a", "b", "c"]
    expect problems_of(cy, path)
      == ids.map(id => Problem { section: :moves, id, fault: :moves_overlap })
    refusal = cy.get("{path}/review")
    expect refusal.status() == 409 and refusal.text_at("error") == "has_problems"

    expect cy.patch(path, `{"moves":{"c":null}}`).status() == 200
    release(cy, path)
    expect [card_on(cy, "harbor", 12), card_on(cy, "hill", 12)] == usual
  })
}

test "two drafts' moves can't be released to overlap, and a move's station can't be removed" {
  with_server(() => {
    cy = release_town_and_closure()
    first = draft(cy, edits_of(edits => edits.moves["a"] = move("L1", "S2", may(10), may(12))))
    second = draft(cy, edits_of(edits => edits.moves["b"] = move("L1", "S1", may(11), may(13))))
    release(cy, first)
    expect cy.get("/plan").text_at("plan.moves.a.station") == "S2"
    expect problems_of(cy, second).map(problem => problem.fault) == [:moves_overlap, :moves_overlap]

    removal = draft(cy, `{"stations":{"S2":null},"vehicles":{"E2":null}}`)
    expect problems_of(cy, removal)
      == [Problem { section: :moves, id: "a", fault: :unknown_station }]
  })
}

test "a chief sees that a move which covers one district uncovers another" {
  with_server(() => {
    cy = release_town_and_closure()
    path = draft(cy, covering_the_harbor(1, 8))
    report = json.decode<Report>(cy.get("{path}/review").json_at("report"))
    expect report.shortages == [hill_engine_lost(1, 8)] and report.lost_coverage == report.shortages
    expect cy.get("{path}/districts/harbor").text_at("pages.1.card.engines.vehicles.0.station")
      == "S3"

    release(cy, path)
    harbor = cy.get("/districts/harbor/card?at={may(1)}")
    expect harbor.json_at("page.card.is_short") == "false"
    expect harbor.json_at("page.card.engines.vehicles")
      == `[{"vehicle":"E2","station":"S3","moved_from":"S2","seconds":0,"route":[]},`
        + `{"vehicle":"E1","station":"S1","seconds":500,"route":["ring-rd","dock-rd"]}]`
    expect engines_of(card_on(cy, "hill", 1)) == "E1 290"
  })
}

test "a moved vehicle's own station, and the one where it is, both get its pages" {
  with_server(() => {
    cy = release_town_and_closure()
    var own = holding_of(cy, "S2"), host = Holding { route: "/stations/S3/pages", since: 2 }
    release(cy, draft(cy, covering_the_harbor(1, 8)))
    own.fetch(cy)
    host.fetch(cy)

    week = Page { from: may(1), until: may(8), card: Frozen.of(card_on(cy, "harbor", 1)) }
    expect host.binder == Map.of_pairs([("harbor", [week])])
    expect holding_of(cy, "S3").binder == host.binder
    expect pages_of(own.binder, "harbor").has(week)
    for at in [may(1), may(8) - 1s] { expect own.cards_at("hill", at) == [] }
    expect own.cards_at("hill", may(8)) == [card_on(cy, "hill", 8)]

    // If the move is called off, the page is withdrawn.
    release(cy, draft(cy, `{"moves":{"cover":null}}`))
    expect cy.get("/stations/S3/pages?since=3").json_at("districts")
      == `[{"district":"harbor","pages":[]}]`
  })
}

test "a moved vehicle's route is from where it is, under the same closures and limits" {
  with_server(() => {
    cy = release_town_and_closure()
    to_the_mill = edits_of(edits => {
      edits.stations["S4"] = Station { name: "Mill Station", junction: "mill" }
      edits.moves["engine"] = move("E1", "S4", may(5), may(12))
      edits.moves["ladder"] = move("L1", "S4", may(5), may(12))
    })

    expect lost_coverage(cy, to_the_mill) == []
    release(cy, draft(cy, to_the_mill))
    (closed, open) = (card_on(cy, "harbor", 5), card_on(cy, "harbor", 8))
    expect engines_of(closed) == "E2 300, E1 560"
    expect closed.engines.vehicles[1].route.list() == ["mill-st", "ring-rd", "dock-rd"]
    expect engines_of(open) == "E1 60, E2 300"
      and open.engines.vehicles[0].route.list() == ["old-bridge"]
    for card in [closed, open] { expect card.ladders.vehicles[0].seconds == 560 }

    back = card_on(cy, "harbor", 12)
    expect back.engines.vehicles[0] is Entry { station: "S1", moved_from: none, seconds: 120, .. }
    expect back.ladders.vehicles[0] is Entry { station: "S1", moved_from: none, seconds: 500, .. }
  })
}

test "an exception follows its vehicle's move, and is suspended while the vehicle is out" {
  with_server(() => {
    cy = release_town_and_closure()
    (path, foam) = (draft(cy, covering_the_harbor(10, 16)), riverton.exception("hill", "E2", 1))
    more = edits_of(edits => {
      edits.exceptions["foam"] = foam
      edits.outages["pump"] = outage("E2", may(12), may(14))
    })

    expect cy.patch(path, more).status() == 200
    report = json.decode<Report>(cy.get("{path}/review").json_at("report"))
    expect report.lost_coverage == [hill_engine_lost(10, 16)]

    release(cy, path)
    for (day, station, seconds) in [(10, "S3", 390), (14, "S3", 390), (16, "S2", 90)] {
      hill = card_on(cy, "hill", day)
      expect engines_of(hill) == "E2 {seconds}" and hill.engines.vehicles[0].station == station
      expect hill.engines.vehicles[0].exception == foam.reason
      expect hill.engines.suspended_exceptions == []
    }

    in_the_shop = card_on(cy, "hill", 12)
    expect engines_of(in_the_shop) == "E1 290"
    expect in_the_shop.engines.suspended_exceptions == [foam]
    expect in_the_shop.engines.out_of_service == [Absence { vehicle: "E2", reason: "Pump repair" }]
    for station in ["S2", "S3"] {
      expect holding_of(cy, station).cards_at("hill", may(12)) == []
    }
  })
}
