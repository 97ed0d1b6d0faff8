// The small town that most tests use. S1 has E1 and L1, and S2 has E2. The old bridge can't carry
// L1, and the hill's card has room for one engine only.
//
//   west (S1) --60-- mill --60 (old bridge)-- harbor
//     |                                         |
//     +-------200------- east (S2) -----300-----+
//                          +--90-- hill
import json
import time
import ./plan { Closure, Exception, Id, Move, Outage, Place, Plan, Reason }

const file: [u8] = embed "../example/riverton.json"

pub fn as_json() -> Text { file.utf8() else panic("the example is text") }

pub fn town() -> Plan {
  json.try_decode<Plan>(as_json()) else panic("the example is a plan")
}

pub fn hour(number: Int) -> Moment { Moment.epoch() + 1h * number }

// 06:00 on that day of May 2040.
pub fn may(day: Int) -> Moment {
  time.parse("2040-05-{day.zero_pad(2)}T06:00:00Z") else panic("May has that day")
}

pub fn closure(road: Id, from: Moment, until: Moment?) -> Closure {
  Closure { road, from, until, reason: "Repairs" }
}

pub fn outage(vehicle: Id, from: Moment, until: Moment?, reason: Reason = "Pump repair") -> Outage {
  Outage { vehicle, from, until, reason }
}

pub fn move(vehicle: Id, station: Id, from: Moment, until: Moment?) -> Move {
  Move { vehicle, station, from, until, reason: "Cover" }
}

pub fn exception(district: Id, vehicle: Id, place: Place) -> Exception {
  Exception { district, vehicle, place, reason: "Carries foam" }
}
