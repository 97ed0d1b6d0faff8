// Making, editing and deleting drafts, and the problems that they list.
import json
import tasks
import server/scenarios { kill, start }
import ../changes { Changes }
import ../main { with_server }
import ../problems { Problem }
import ../riverton { closure, may, move, outage }
import ./helpers/answers { problems_of }
import ./helpers/steps { draft, hire, release, release_town_and_closure }
import ./helpers/town_edits { edits_of }

with scenarios

test "a planner edits a draft, sees its problems and deletes it" {
  with_server(() => {
    ann = hire("ann", :planner)
    path = draft(ann, riverton.as_json())
    expect ann.get(path).int_at("changes.roads.mill-st.after.seconds") == 60
    expect ann.get(path).json_at("problems") == "[]"

    expect ann.patch(path, `{"stations":{"S2":null}}`).int_at("revision") == 2
    expect ann.get(path).json_at("problems")
      == `[{"section":"vehicles","id":"E2","fault":"unknown_station"}]`

    expect ann.get("/drafts").int_at("drafts.size") == 1
    expect ann.delete(path).status() == 204
    expect ann.get(path).status() == 404
  })
}

test "a draft's problems come in order of their sections, and then of their faults" {
  with_server(() => {
    cy = release_town_and_closure()
    path = draft(cy, edits_of(edits => {
      edits.closures["c"] = closure("nope", may(3), may(3))
      edits.exceptions["x"] = riverton.exception("harbor", "E9", 1)
      edits.outages["o"] = outage("E9", may(3), may(2))
      edits.moves["m"] = move("E9", "S9", may(3), may(3))
    }))

    expect problems_of(cy, path) == [
      Problem { section: :closures, id: "c", fault: :unknown_road },
      Problem { section: :closures, id: "c", fault: :ends_before_it_starts },
      Problem { section: :exceptions, id: "x", fault: :unknown_vehicle },
      Problem { section: :outages, id: "o", fault: :unknown_vehicle },
      Problem { section: :outages, id: "o", fault: :ends_before_it_starts },
      Problem { section: :moves, id: "m", fault: :unknown_vehicle },
      Problem { section: :moves, id: "m", fault: :unknown_station },
      Problem { section: :moves, id: "m", fault: :ends_before_it_starts },
    ]
  })
}

test "a time past the year 9999 can be sent back just as the plan gives it" {
  with_server(() => {
    cy = release_town_and_closure()
    for_good = `{"closures":{"c":{"road":"hill-rd","reason":"Landslide",`
      + `"from":"2040-05-01T06:00:00Z","until":"9999-12-31T23:59:59-05:00"}}}`
    release(cy, draft(cy, for_good))
    released = cy.get("/plan")
    expect released.text_at("plan.closures.c.until") == "+010000-01-01T04:59:59.000Z"

    path = draft(cy, `{"closures":{"c":#}}`.replace("#", released.json_at("plan.closures.c")))
    expect cy.get(path).json_at("changes") == json.encode(Changes {})
  })
}

test "a draft is saved once for each idempotency key, even across a crash" {
  with_server(() => {
    ann = hire("ann", :planner).with_header("idempotency-key", "k")
    id = ann.post("/drafts", `{"title":"Bridge works"}`).text_at("id")
    kill()
    start([])
    expect ann.post("/drafts", `{"title":"Bridge works"}`).text_at("id") == id
  })
}

test "an edit that's out of range, misspelled or unjustified is refused" {
  with_server(() => {
    ann = hire("ann", :planner)
    path = draft(ann, "\{}")
    for edits in [
      `{"roads":{"r":{"from":"a","to":"b","seconds":0}}}`,
      `{"roads":{"r":{"from":"a","to":"b","seconds":1.5}}}`,
      `{"roads":{"r":{"from":"a","to":"b","seconds":1,"limits":{"weight":9000}}}}`,
      `{"roads":{"r/1":{"from":"a","to":"b","seconds":1}}}`,
      `{"closures":{"c":{"road":"r","from":"2027-03-02T00:00:00Z","closed_to":[],"reason":"Ice"}}}`,
      `{"outages":{"o":{"vehicle":"v","from":"2027-03-02T00:00:00Z","reason":" "}}}`,
      `{"moves":{"m":{"vehicle":"v","from":"2027-03-02T00:00:00Z","reason":"Cover"}}}`,
      `{"exceptions":{"x":{"district":"d","vehicle":"v","place":1,"reason":" "}}}`,
    ] {
      expect ann.patch(path, edits).status() == 400
    }
  })
}

test "planners who edit one draft at the same time lose nothing" {
  with_server(() => {
    planners = [hire("ann", :planner), hire("bo", :planner)]
    path = draft(planners[0], "\{}")
    _ = simulate(only: [], () => tasks.map_index(2, index => {
      road = `{"roads":{"ID":{"from":"a","to":"b","seconds":5}}}`.replace("ID", "r{index}")
      planners[index].patch(path, road)
    }))

    saved = planners[0].get(path)
    expect saved.contains(`"r0"`) and saved.contains(`"r1"`) and saved.int_at("revision") == 3
  })
}
