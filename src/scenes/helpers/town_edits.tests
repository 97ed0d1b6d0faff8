// Edits to Riverton, as the JSON that a planner sends.
import json
import ../../changes { Edits }
import ../../plan { Closure, Id, Kilograms, Kinds, Plan, Station }
import ../../riverton { closure, may, move }

// The edits that `add` makes.
pub fn edits_of(add: fn(edit Edits)) -> Text {
  var edits = Edits {}
  add(edit edits)
  json.encode(edits)
}

// The edits that make a change to Riverton.
pub fn town_with(change: fn(edit Plan)) -> Text {
  var plan = riverton.town()
  change(edit plan)
  json.encode(plan)
}

// Scenes begin on March 1.
pub const bridge_works = `{"closures":{"works":{"road":"old-bridge","reason":"New deck",`
  + `"from":"2027-03-03T00:00:00Z","until":"2027-03-05T00:00:00Z"}}}`

// The edits that close a road between two days of that May.
pub fn closing(road: Id, from: Int, until: Int, closed_to: Kinds = [:engine, :ladder]) -> Text {
  works = Closure { ..closure(road, may(from), may(until)), closed_to }
  edits_of(edits => edits.closures[road] = works)
}

// The edits that give old-bridge this weight limit.
pub fn bridge_limit(weight_kg: Kilograms?) -> Text {
  var bridge = riverton.town().roads["old-bridge"]
  bridge.limits.weight_kg = weight_kg
  edits_of(edits => edits.roads["old-bridge"] = bridge)
}

pub const new_name = `{"stations":{"S1":{"name":"Mill Station","junction":"west"}}}`

pub const no_first_engine = `{"vehicles":{"E1":null}}`

pub const pump_repair = `{"outages":{"pump":{"vehicle":"E2","reason":"Pump repair",`
  + `"from":"2040-05-10T06:00:00Z","until":"2040-05-12T06:00:00Z"}}}`

// The edits that add S3 at the harbor, and move E2 there between two days of May.
pub fn covering_the_harbor(from: Int, until: Int) -> Text {
  edits_of(edits => {
    edits.stations["S3"] = Station { name: "Harbor Station", junction: "harbor" }
    edits.moves["cover"] = move("E2", "S3", may(from), may(until))
  })
}
