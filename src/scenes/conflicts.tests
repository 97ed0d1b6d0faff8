// A draft never undoes a later release unless a planner has sent that item since.
import json
import random
import server/scenarios { TestClient, kill, start }
import ../main { with_server }
import ../plan { Id, Section }
import ../problems { Problem }
import ../riverton { may, outage }
import ./helpers/answers { card_on, conflict, problems_of }
import ./helpers/steps { draft, hire, release, release_town_and_closure }
import ./helpers/town_edits { bridge_limit, edits_of, new_name, town_with }

with scenarios

test "a stale draft can't lift a weight limit that was put back, until a planner sends that again" {
  with_server(() => {
    cy = release_town_and_closure()
    stale = draft(cy, bridge_limit(none))
    release(cy, draft(cy, bridge_limit(none)))
    expect problems_of(cy, stale) == []

    release(cy, draft(cy, bridge_limit(20_000)))
    expect problems_of(cy, stale) == [conflict(:roads, "old-bridge")]
    kill()
    start([])
    expect problems_of(cy, stale) == [conflict(:roads, "old-bridge")]
    expect cy.patch(stale, new_name).status() == 200
    expect problems_of(cy, stale) == [conflict(:roads, "old-bridge")]

    id = stale.trim_prefix("/drafts/")
    version = json.object().put("draft", id).put("revision", 2).put("base_release", 4).finish()
    for refusal in [cy.get("{stale}/review"), cy.post("{stale}/release", version)] {
      expect refusal.status() == 409 and refusal.text_at("error") == "has_problems"
    }

    expect card_on(cy, "harbor", 8).ladders.vehicles[0].seconds == 500

    expect cy.patch(stale, bridge_limit(none)).status() == 200
    release(cy, stale)
    expect card_on(cy, "harbor", 8).ladders.vehicles[0].seconds == 120
  })
}

test "a conflict doesn't clear when a release puts the item back as it was" {
  with_server(() => {
    cy = release_town_and_closure()
    (lifting, renaming) = (draft(cy, bridge_limit(none)), draft(cy, new_name))
    repair = draft(cy, edits_of(edits => edits.outages["o"] = outage("E1", may(10), may(12))))

    for (weight_kg, other_repair) in [
      (10_000, some(outage("E2", may(10), may(12)))),
      (20_000, none),
    ] {
      path = draft(cy, bridge_limit(weight_kg))
      expect cy.patch(path, edits_of(edits => edits.outages["o"] = other_repair)).status() == 200
      release(cy, path)
    }

    expect problems_of(cy, lifting) == [conflict(:roads, "old-bridge")]
    expect problems_of(cy, repair) == [conflict(:outages, "o")]
    expect problems_of(cy, renaming) == []
    expect problems_of(cy, draft(cy, bridge_limit(none))) == []
  })
}

test "a draft from before the first release has a conflict whenever it differs from a release" {
  with_server(() => {
    (cy, faster) = (hire("cy", :chief), town_with(plan => plan.roads["dock-rd"].seconds = 280))
    path = draft(cy, faster)
    release(cy, draft(cy, riverton.as_json()))
    expect problems_of(cy, path) == [conflict(:roads, "dock-rd")]
    release(cy, draft(cy, faster))
    expect problems_of(cy, path) == []
    release(cy, draft(cy, `{"roads":{"dock-rd":null}}`))
    expect problems_of(cy, path) == [conflict(:roads, "dock-rd")]
  })
}

// Items that fit Riverton in any combination, with 1 or 2 for each #. Every section has an x.
const optional_items: List<(Section, Id, Text)> = [
  (:roads, "x", `{"from":"west","to":"hill","seconds":#}`),
  (:roads, "y", `{"from":"mill","to":"hill","seconds":#}`),
  (:stations, "x", `{"name":"#","junction":"mill"}`),
  (:vehicles, "x", `{"station":"S1","kind":"engine","weight_kg":#,"height_cm":300}`),
  (
    :districts,
    "x",
    `{"name":"#","junction":"mill","engines":{"required":1,"within_seconds":60},`
      + `"ladders":{"required":1,"within_seconds":60}}`,
  ),
  (:closures, "x", `{"road":"dock-rd","from":"2040-05-01T06:00:00Z","reason":"#"}`),
  (:exceptions, "x", `{"district":"harbor","vehicle":"E2","place":#,"reason":"Foam"}`),
  (:outages, "x", `{"vehicle":"E1","from":"2040-05-01T06:00:00Z","reason":"#"}`),
  (:moves, "x", `{"vehicle":"L1","station":"S#","from":"2040-05-01T06:00:00Z","reason":"Cover"}`),
]

// What a planner has sent to a draft, by position in `optional_items`. A value of 0 removes the
// item.
type SentItems { path: Text, values: Map<Int, Int> = Map(), changed_since: Set<Int> = Set() }

fn SentItems.send(edit self, planner: TestClient, item: Int, value: Int, released: [Int]) {
  (section, id, template) = optional_items[item]
  body = if value == 0 { "null" } else { template.replace("#", "{value}") }
  expect planner.patch(@path, "\{\"{section}\":\{\"{id}\":{body}}}").status() == 200

  _ = @changed_since.swap_remove(item)
  if value == released[item] { _ = @values.swap_remove(item) } else { @values[item] = value }
}

// The items whose later changes it would undo.
fn SentItems.conflicts(self, released: [Int]) -> List<Problem> {
  @values.filter_map((item, value) => {
    (section, id, _) = optional_items[item]
    if @changed_since.has(item) and value != released[item] { conflict(section, id) } else { none }
  })
}

test "a draft has a conflict just when it would undo a release since the item was sent" (
  seed: u64,
) {
  set_time_limit(120s)
  with_server(() => {
    cy = release_town_and_closure()
    var rng = random.new(seed), released = List.filled(optional_items.size, 0)
    var drafts = List.filled_by(3, _ => SentItems { path: draft(cy, "\{}") })
    for _ in 0..16 {
      // The first draft is released most often, so the others grow stale.
      turn = if rng.below(2) == 0 { 0 } else { rng.below(3) }
      for item in 0..optional_items.size {
        if rng.below(2) == 0 { drafts[turn].send(cy, item, rng.below(3), released) }
      }

      if rng.below(1 + 2 * turn) == 0 and drafts[turn].conflicts(released).is_empty() {
        done = replace(edit drafts[turn], SentItems { path: draft(cy, "\{}") })
        release(cy, done.path)
        for item, value in done.values {
          if replace(edit released[item], value) == value { continue }
          for edit each in drafts { each.changed_since.add(item) }
        }
      }

      for each in drafts {
        (found, wanted) = (problems_of(cy, each.path), each.conflicts(released))
        expect found.size == wanted.size and wanted.all(problem => found.has(problem))
        if not wanted.is_empty() { expect cy.get("{each.path}/review").status() == 409 }
      }
    }
  })
}
