// Making, editing and deleting drafts, and the problems that they list.
import tasks
import server/scenarios { kill, start }
import ../main { with_server }
import ../riverton
import ./helpers/steps { draft, hire }

with scenarios

test "a planner edits a draft, sees its problems and deletes it" {
  with_server(() => {
    ann = hire("ann", :planner)
    path = draft(ann, riverton.as_json())
    expect ann.get(path).int_at("changes.roads.mill-st.after.seconds") == 60
    expect ann.get(path).json_at("problems") == "[]"

    expect ann.patch(path, `{"stations":{"S2":null}}`).int_at("revision") == 2
    expect ann.get(path).json_at("problems")
      == `[{"section":"vehicles","id":"E2","fault":"unknown_station"}]`

    expect ann.get("/drafts").int_at("drafts.size") == 1
    expect ann.delete(path).status() == 204
    expect ann.get(path).status() == 404
  })
}

test "a draft is saved once for each idempotency key, even across a crash" {
  with_server(() => {
    ann = hire("ann", :planner).with_header("idempotency-key", "k")
    id = ann.post("/drafts", `{"title":"Bridge works"}`).text_at("id")
    kill()
    start([])
    expect ann.post("/drafts", `{"title":"Bridge works"}`).text_at("id") == id
  })
}

test "an edit that's out of range, misspelled or unjustified is refused" {
  with_server(() => {
    ann = hire("ann", :planner)
    path = draft(ann, "\{}")
    for edits in [
      `{"roads":{"r":{"from":"a","to":"b","seconds":0}}}`,
      `{"roads":{"r":{"from":"a","to":"b","seconds":1.5}}}`,
      `{"roads":{"r":{"from":"a","to":"b","seconds":1,"limits":{"weight":9000}}}}`,
      `{"roads":{"r/1":{"from":"a","to":"b","seconds":1}}}`,
      `{"closures":{"c":{"road":"r","from":"2027-03-02T00:00:00Z","closed_to":[],"reason":"Ice"}}}`,
      `{"outages":{"o":{"vehicle":"v","from":"2027-03-02T00:00:00Z","reason":" "}}}`,
      `{"moves":{"m":{"vehicle":"v","from":"2027-03-02T00:00:00Z","reason":"Cover"}}}`,
      `{"exceptions":{"x":{"district":"d","vehicle":"v","place":1,"reason":" "}}}`,
    ] {
      expect ann.patch(path, edits).status() == 400
    }
  })
}

test "planners who edit one draft at the same time lose nothing" {
  with_server(() => {
    planners = [hire("ann", :planner), hire("bo", :planner)]
    path = draft(planners[0], "\{}")
    _ = simulate(only: [], () => tasks.map_index(2, index => {
      road = `{"roads":{"ID":{"from":"a","to":"b","seconds":5}}}`.replace("ID", "r{index}")
      planners[index].patch(path, road)
    }))

    saved = planners[0].get(path)
    expect saved.contains(`"r0"`) and saved.contains(`"r1"`) and saved.int_at("revision") == 3
  })
}
