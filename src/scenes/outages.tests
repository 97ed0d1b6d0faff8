// Vehicles that are out of service.
import server/scenarios
import ../card { Absence }
import ../main { with_server }
import ../plan { Id }
import ../report { Shortage }
import ../riverton { may, outage }
import ./helpers/answers {
  card_on, engines_of, harbor_engine_lost, hill_engine_lost, lost_coverage, served_page,
}
import ./helpers/holding { holding_of }
import ./helpers/steps { draft, release, release_town_and_closure }
import ./helpers/town_edits { edits_of, pump_repair }

with scenarios

test "an outage is drafted and released, and its vehicle can't then be removed without it" {
  with_server(() => {
    cy = release_town_and_closure()
    path = draft(cy, pump_repair)
    expect cy.get(path).text_at("changes.outages.pump.after.vehicle") == "E2"
    release(cy, path)
    expect cy.get("/plan").text_at("plan.outages.pump.reason") == "Pump repair"

    removal = draft(cy, `{"vehicles":{"E2":null}}`)
    expect cy.get(removal).json_at("problems")
      == `[{"section":"outages","id":"pump","fault":"unknown_vehicle"}]`
    expect cy.patch(removal, `{"outages":{"pump":null}}`).status() == 200
    release(cy, removal)
    expect cy.get("/plan").json_at("plan.outages") == "\{}"
  })
}

test "a vehicle that's out is named on its cards but not listed, and is back when that ends" {
  with_server(() => {
    cy = release_town_and_closure()
    districts: List<Id> = ["harbor", "hill"]
    usual = districts.map(district => card_on(cy, district, 10))
    expect lost_coverage(cy, pump_repair) == [hill_engine_lost(10, 12)]

    release(cy, draft(cy, pump_repair))
    (harbor, hill) = (card_on(cy, "harbor", 10), card_on(cy, "hill", 10))
    expect engines_of(hill) == "E1 290" and hill.is_short
    expect engines_of(harbor) == "E1 120" and not harbor.is_short

    for index, district in districts {
      reply = cy.get("/districts/{district}/card?at={may(10)}")
      expect reply.json_at("page.card.engines.out_of_service")
        == `[{"vehicle":"E2","reason":"Pump repair"}]`
      expect not reply.json_at("page.card.ladders").contains("out_of_service")

      for at in [may(10), may(12) - 1s] {
        expect holding_of(cy, "S1").cards_at(district, at) == [card_on(cy, district, 10)]
        expect holding_of(cy, "S2").cards_at(district, at) == []
      }

      for at in [may(10) - 1s, may(12)] {
        expect served_page(cy, district, at).card.value == usual[index]
      }
    }
  })
}

test "an outage leaves alone a card that wouldn't have listed its vehicle" {
  with_server(() => {
    cy = release_town_and_closure()
    release(cy, draft(cy, pump_repair.replace("E2", "E1")))
    harbor = card_on(cy, "harbor", 10)
    expect engines_of(harbor) == "E2 300" and harbor.is_short
    expect harbor.engines.out_of_service == [Absence { vehicle: "E1", reason: "Pump repair" }]

    all = cy.get("/pages")
    expect all.text_at("districts.1.district") == "hill"
    expect all.int_at("districts.1.pages.size") == 1
    expect not all.json_at("districts.1").contains("out_of_service")

    changed = cy.get("/pages?since=2")
    expect changed.int_at("districts.size") == 1
    expect changed.text_at("districts.0.district") == "harbor"
  })
}

test "overlapping outages give the reason of the lowest id, and can leave no engine" {
  with_server(() => {
    cy = release_town_and_closure()
    outages = edits_of(edits => {
      edits.outages["o2"] = outage("E2", may(10), may(14), "Pump")
      edits.outages["o10"] = outage("E2", may(12), may(16), "Tires")
      edits.outages["o3"] = outage("E1", may(13), none, "Crash")
    })

    expect lost_coverage(cy, outages)
      == [Shortage { ..harbor_engine_lost(13, 14), until: none }, hill_engine_lost(10, 16)]

    release(cy, draft(cy, outages))
    expect card_on(cy, "hill", 11).engines.out_of_service[0].reason == "Pump"
    expect card_on(cy, "hill", 12).engines.out_of_service[0].reason == "Tires"

    (harbor, hill) = (card_on(cy, "harbor", 13), card_on(cy, "hill", 13))
    for card in [harbor, hill] { expect engines_of(card) == "" and card.is_short }
    expect harbor.engines.out_of_service.map(absence => absence.vehicle) == ["E1", "E2"]
    expect hill.engines.out_of_service.map(absence => absence.vehicle) == ["E2"]
  })
}
