// Reviews and releases the largest city with the most closures, and then with the most outages and
// moves. After each, all 200 stations fetch their changes at once.
import exec
import ../test/support/client {
  call, draft, fetch_at_once, hire_chief, release, review_and_release, start,
}
import ../test/support/grids {
  busiest_fleet, largest_plan, longest_cards, most_moves, with_highest_limits,
}

fn main() {
  var server = start("data")
  api = hire_chief()
  release(api, longest_cards())
  review_and_release(api, largest_plan(Clock.now()), previewing: "D250")

  _ = exec.stop(server, :kill, 0s)
  server = start("data")
  fetch_at_once(api, 200, since: 1)

  // The rest has to fit in memory beside the largest draft.
  _ = draft(api, most_moves())

  review_and_release(api, busiest_fleet(Clock.now()), previewing: "D250")
  _ = call(api, "GET", "/districts/D250/card")
  _ = call(api, "GET", "/pages?since=2")
  fetch_at_once(api, 200, since: 2)

  review_and_release(api, with_highest_limits(busiest_fleet(Clock.now())), previewing: "D250")
  _ = call(api, "GET", "/districts/D250/card")
  _ = call(api, "GET", "/stations/S7/pages?since=2")
  _ = call(api, "GET", "/pages?since=2")

  if exec.stop(server, :term, 10s) is not :exited(0) { panic("the server didn't stop cleanly") }
}
