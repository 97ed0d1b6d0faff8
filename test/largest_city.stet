// Takes the largest city that the quotas allow through the built server, and through a crash.
// slow/busiest_city.stet has the steps that would take this over a minute.
import exec
import ./support/client {
  call, draft, fetch_at_once, hire_chief, release, review_and_release, start,
}
import ./support/grids { largest_plan, longest_cards, most_moves, with_highest_limits }

fn main() {
  var server = start("data")
  api = hire_chief()
  review_and_release(api, longest_cards(), previewing: "D250")
  _ = call(api, "GET", "/pages")
  release(api, largest_plan(Clock.now()))

  // The release is really on the disk.
  _ = exec.stop(server, :kill, 0s)
  server = start("data")
  _ = call(api, "GET", "/releases/2/report")
  _ = call(api, "GET", "/districts/D250/card")
  _ = call(api, "GET", "/stations/S7/pages")
  if call(api, "GET", "/pages?since=1").at("districts").items().count() != 500 {
    panic("pages are lost")
  }

  fetch_at_once(api, 40, since: 1)
  fetch_at_once(api, 200, since: 2)

  // Each move overlaps, and both limits are passed by the moves and the released closures.
  mistakes = call(api, "GET", "/drafts/{draft(api, most_moves())}")
  if mistakes.at("problems").items().count() != 40_000 + 4 { panic("problems are missed") }

  review_and_release(api, with_highest_limits(longest_cards()), previewing: "D250")
  _ = call(api, "GET", "/districts/D250/card")
  _ = call(api, "GET", "/stations/S7/pages?since=2")
  _ = call(api, "GET", "/pages?since=2")

  if exec.stop(server, :term, 10s) is not :exited(0) { panic("the server didn't stop cleanly") }
}
