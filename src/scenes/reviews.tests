// A draft's review and its previews, and what counts as lost coverage.
import json
import server/scenarios
import ../main { with_server }
import ../report { Report, Shortage }
import ../riverton { may }
import ./helpers/answers { harbor_engine_lost, lost_coverage }
import ./helpers/steps { draft, hire, release, release_town_and_closure }
import ./helpers/town_edits { bridge_works, closing, town_with }

with scenarios

test "a review highlights lost coverage, and waits until the draft has no problems" {
  with_server(() => {
    ann = hire("ann", :planner)
    path = draft(ann, bridge_works)
    expect ann.get("{path}/review").text_at("error") == "has_problems"

    expect ann.patch(path, riverton.as_json()).status() == 200
    review = ann.get("{path}/review")
    expect review.int_at("report.lost_coverage.size") == 1
    expect review.text_at("report.lost_coverage.0.district") == "harbor"

    preview = ann.get("{path}/districts/harbor")
    expect preview.int_at("pages.size") == 3 and preview.json_at("pages.1.card.is_short") == "true"
    expect ann.get("{path}/districts/nowhere").status() == 404
  })
}

test "an empty draft's first edition names every district, though its release changes no page" {
  with_server(() => {
    cy = release_town_and_closure()
    (path, began) = (draft(cy, "\{}"), Clock.now())
    report = json.decode<Report>(cy.get("{path}/review").json_at("report"))
    expect report.lost_coverage == []
    expect report.editions.map(each => each.districts.join(" "))
      == ["harbor hill", "harbor", "harbor"]
    expect began <= report.editions[0].from <= Clock.now()
    expect report.editions[1].from == may(1) and report.editions[2].from == may(8)

    release(cy, path)
    expect cy.get("/pages?since=2").json_at("districts") == "[]"
  })
}

test "a district's preview shows its own exceptions, and no other's" {
  with_server(() => {
    ann = hire("ann", :planner)
    path = draft(ann, riverton.as_json())
    foam = `{"exceptions":{"foam":{"district":"hill","vehicle":"E1","place":1,"reason":"Foam"}}}`
    expect ann.patch(path, foam).status() == 200

    hill = ann.get("{path}/districts/hill")
    expect hill.text_at("pages.0.card.engines.vehicles.0.exception") == "Foam"
    harbor = ann.get("{path}/districts/harbor")
    expect harbor.status() == 200 and not harbor.contains("Foam")
  })
}

test "it's a loss if an engine that's already late is cut off, and the release records it" {
  with_server(() => {
    (cy, edits) = (release_town_and_closure(), closing("dock-rd", 3, 10, [:engine]))
    expect lost_coverage(cy, edits) == [harbor_engine_lost(3, 8)]

    release(cy, draft(cy, edits))
    recorded = json.decode<Report>(cy.get("/releases/3/report").body)
    expect recorded.lost_coverage == [harbor_engine_lost(3, 8)]
  })
}

test "it's a loss if a late vehicle gets later, but not if it's in time or less late" {
  with_server(() => {
    cy = release_town_and_closure()
    expect lost_coverage(cy, town_with(plan => plan.roads["dock-rd"].seconds = 390))
      == [harbor_engine_lost(1, 8)]
    expect lost_coverage(cy, town_with(plan => plan.roads["dock-rd"].seconds = 280)) == []
  })
}

test "relaxing a district's requirement hides no loss, and isn't one by itself" {
  with_server(() => {
    cy = release_town_and_closure()
    slower = town_with(plan => {
      plan.roads["hill-rd"].seconds = 500
      plan.districts["hill"].engines.within_seconds = 600
    })

    for edits in [slower, town_with(plan => plan.districts["hill"].engines.required = 0)] {
      path = draft(cy, edits)
      report = json.decode<Report>(cy.get("{path}/review").json_at("report"))
      from = report.editions[0].from
      expect report.lost_coverage
        == [Shortage { district: "hill", kind: :engine, from, until: none, short_by: 0 }]
      expect cy.get("{path}/districts/hill").json_at("pages.0.card.is_short") == "false"
    }

    higher_limit = town_with(plan => plan.districts["hill"].engines.within_seconds = 600)
    expect lost_coverage(cy, higher_limit) == []
  })
}

test "it's no loss if the same engines come at the same times, in another order" {
  with_server(() => {
    cy = release_town_and_closure()
    release(cy, draft(cy, town_with(plan => plan.districts["harbor"].engines.required = 2)))
    foam = `{"exceptions":{"foam":{"district":"harbor","vehicle":"E2","place":1,"reason":"Foam"}}}`
    expect lost_coverage(cy, foam) == []
  })
}
