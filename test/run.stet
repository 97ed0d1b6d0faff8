// Takes the largest plans that the quotas allow through the built server.
import exec
import web
import ../src/plan { Plan }
import ./support/grids {
  busiest_fleet, largest_plan, longest_cards, most_moves, with_highest_limits,
}
import ./support/client {
  call, draft, fetch_at_once, hire_chief, release, review_and_release, start,
}

fn count_problems(api: web.Client, plan: Plan) -> Int {
  call(api, "GET", "/drafts/{draft(api, plan)}").at("problems").items().count()
}

// Reviewing the plan with the most closures, sending every station its changes, and releasing the
// most outages and moves take over a minute, so slow/ does those.
fn main() { try_largest_plans(is_full: false) }

pub fn try_largest_plans(is_full: Bool) {
  var server = start("data")
  api = hire_chief()
  review_and_release(api, longest_cards(), previewing: "D250")
  _ = call(api, "GET", "/pages")
  largest = largest_plan(Clock.now())
  if is_full { review_and_release(api, largest, previewing: "D250") } else { release(api, largest) }

  // The release is really on the disk.
  _ = exec.stop(server, :kill, 0s)
  server = start("data")
  _ = call(api, "GET", "/releases/2/report")
  _ = call(api, "GET", "/districts/D250/card")
  _ = call(api, "GET", "/stations/S7/pages")
  if call(api, "GET", "/pages?since=1").at("districts").items().count() != 500 {
    panic("pages are lost")
  }

  fetch_at_once(api, if is_full { 200 } else { 40 }, since: 1)
  fetch_at_once(api, 200, since: 2)

  // Each move overlaps, and both limits are passed by the moves and the released closures.
  if count_problems(api, most_moves()) != 40_000 + 4 { panic("problems are missed") }

  if is_full {
    review_and_release(api, busiest_fleet(Clock.now()), previewing: "D250")
    _ = call(api, "GET", "/districts/D250/card")
    _ = call(api, "GET", "/pages?since=2")
    fetch_at_once(api, 200, since: 2)
  }

  limited = with_highest_limits(if is_full { busiest_fleet(Clock.now()) } else { longest_cards() })
  review_and_release(api, limited, previewing: "D250")
  _ = call(api, "GET", "/districts/D250/card")
  _ = call(api, "GET", "/stations/S7/pages?since=2")
  _ = call(api, "GET", "/pages?since=2")

  if exec.stop(server, :term, 10s) is not :exited(0) { panic("the server didn't stop cleanly") }
}
