// Every station fetches a large release's changes at once, even during the next release, and all of
// them have to be served.
import exec
import tasks
import ../src/plan { Plan }
import ./support/client { call, fetch_at_once, hire_chief, release, start }
import ./support/grids { numbered_grid }

fn main() {
  server = start("grid")
  api = hire_chief()
  var plan = numbered_grid()
  release(api, plan)

  plan.roads["5000"].seconds = 61
  release(api, plan)
  fetch_at_once(api, 20, since: 1)

  plan.vehicles["V1"].station = "S2"
  release(api, plan)
  fetch_at_once(api, 20, since: 2)
  _ = tasks.map_index(2, _ => { _ = call(api, "GET", "/pages?since=2") })
  _ = tasks.map_index(2, turn => {
    _ = tasks.sleep(1s * turn)
    if turn == 0 { fetch_at_once(api, 20, since: 2) } else { release(api, Plan {}) }
  })

  _ = exec.stop(server, :term, 10s)
}
