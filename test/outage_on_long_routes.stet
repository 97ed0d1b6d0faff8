// A release whose long routes nearly fill a book mustn't leave too little memory to take one of its
// engines out of service.
import exec
import ../src/plan { Outage, Plan }
import ./support/client { call, hire_chief, release, review_and_release, start }
import ./support/dates { at }
import ./support/lines { line_of }

fn main() {
  var server = start("line")
  api = hire_chief()
  release(api, line_of(List.filled_by(130, n => "{n}"), district_count: 500))
  _ = exec.stop(server, :term, 10s)
  server = start("line")

  var crash = Plan {}
  crash.outages["o"] = Outage { vehicle: "e0", from: at("2027-01-01T00:00:00Z"), reason: "Crash" }
  review_and_release(api, crash, previewing: "D250")
  card = call(api, "GET", "/districts/D0/card?at=2040-05-01T06:00:00Z")
  for place, vehicle in ["e1", "e10"] {
    entry = card.at("page").at("card").at("engines").at("vehicles").item(place)
    if entry.at("vehicle").text() != vehicle or entry.at("seconds").int() != 650 {
      panic("the wrong engine is sent")
    }
  }

  review_and_release(api, Plan {}, previewing: "D250")
  _ = exec.stop(server, :term, 10s)
}
