// The small town that most tests use. S1 has E1 and L1, and S2 has E2. The old bridge can't carry
// L1, and the hill's card has room for one engine only.
//
//   west (S1) --60-- mill --60 (old bridge)-- harbor
//     |                                         |
//     +-------200------- east (S2) -----300-----+
//                          +--90-- hill
import json
import ./plan { Closure, Exception, Id, Move, Outage, Place, Plan }

const file: [u8] = embed "../example/riverton.json"

pub fn as_json() -> Text { file.utf8() else panic("the example is text") }

pub fn town() -> Plan {
  json.try_decode<Plan>(as_json()) else panic("the example is a plan")
}

pub fn hour(number: Int) -> Moment { Moment.epoch() + 1h * number }

pub fn closure(road: Id, from_hour: Int, until_hour: Int?) -> Closure {
  Closure { road, from: hour(from_hour), until: until_hour.map(hour), reason: "Repairs" }
}

pub fn outage(vehicle: Id, from_hour: Int, until_hour: Int?) -> Outage {
  Outage { vehicle, from: hour(from_hour), until: until_hour.map(hour), reason: "Pump repair" }
}

pub fn move(vehicle: Id, station: Id, from_hour: Int, until_hour: Int?) -> Move {
  Move { vehicle, station, from: hour(from_hour), until: until_hour.map(hour), reason: "Cover" }
}

pub fn exception(district: Id, vehicle: Id, place: Place) -> Exception {
  Exception { district, vehicle, place, reason: "Carries foam" }
}
