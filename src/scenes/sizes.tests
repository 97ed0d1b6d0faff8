// The limits on a plan, a draft and a release's pages.
import json
import server/scenarios
import ../../test/support/lines { line_of }
import ../main { with_server }
import ../plan { Plan, Station }
import ../riverton { may, move, outage }
import ./helpers/answers { problems_of }
import ./helpers/steps { draft, first_version, hire, release_town_and_closure }
import ./helpers/town_edits { edits_of }

with scenarios

test "closures, outages and moves share the limit of 100 that are still to end" {
  with_server(() => {
    cy = release_town_and_closure()
    path = draft(cy, edits_of(edits => {
      for n in 0..60 { edits.outages["o{n}"] = outage("L1", may(10), may(12)) }
      for n in 0..39 {
        edits.moves["m{n}"] = move("E{1 + n % 2}", "S1", may(1 + n / 2), may(2 + n / 2))
      }
    }))

    expect problems_of(cy, path) == []
    one_more = edits_of(edits => edits.outages["o60"] = outage("L1", may(10), may(12)))
    expect cy.patch(path, one_more).status() == 200
    expect cy.get(path).json_at("problems")
      == `[{"section":"closures","fault":"too_many"},{"section":"outages","fault":"too_many"},`
        + `{"section":"moves","fault":"too_many"}]`
  })
}

fn new_stations(from: Int, until: Int) -> Text {
  var plan = Plan {}
  for n in from..until { plan.stations["S{n}"] = Station { name: "S", junction: "j" } }
  json.encode(plan)
}

test "a draft takes 40,000 changes, and an edit that goes past that saves nothing" {
  set_time_limit(120s)
  with_server(() => {
    ann = hire("ann", :planner)
    path = draft(ann, new_stations(0, 39_999))
    refusal = ann.patch(path, new_stations(39_999, 40_001))
    expect refusal.status() == 409 and refusal.text_at("error") == "too_many_changes"
    expect ann.patch(path, new_stations(50_000, 50_001)).int_at("revision") == 2
  })
}

// Every district lists 40 engines that come down the same 1,000 roads, in about 1.4 MB.
fn long_street(district_count: Int) -> Plan {
  var plan = line_of(List.filled_by(1000, n => n.zero_pad(32)), district_count)
  plan.vehicles.retain((_, vehicle) => vehicle.kind is :engine)
  plan
}

test "cards of over 32 MB are neither reviewed nor released, and their draft is kept" {
  set_time_limit(120s)
  with_server(() => {
    cy = hire("cy", :chief)
    path = draft(cy, json.encode(long_street(district_count: 23)))
    for reply in [cy.get("{path}/review"), cy.post("{path}/release", first_version(path))] {
      expect reply.status() == 422 and reply.text_at("error") == "too_large"
    }

    expect cy.get("/releases").int_at("releases.size") == 0
    expect cy.patch(path, `{"districts":{"D0":null}}`).status() == 200
    expect cy.get("{path}/review").status() == 200
  })
}
