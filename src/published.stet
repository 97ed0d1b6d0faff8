// The routes by which dispatchers and stations read what has been released.
import error
import json { Json }
import server/http { Request }
import server/verbs { Verbs }
import ./access { Reader }
import ./editions { Page }
import ./plan { Id, Plan }
import ./state { database, State }

pub fn add_routes(edit router: http.Router<Text>) {
  router.read("GET /plan", show_plan)
  router.read("GET /districts/:district/card", show_card)
}

data ReleasedPlan is Json { release: Int, plan: Plan }

fn show_plan(_: Reader, request: Request) -> ReleasedPlan {
  database.read(request, state => ReleasedPlan {
    release: state.latest(),
    plan: state.plan(state.latest()),
  })
}

data When is http.Query { at: Moment? }
data PageInForce is Json { release: Int, page: Page }

fn show_card(_: Reader, request: Request, district: Id, when: When) -> PageInForce {
  now = Clock.now()
  database.read(request, state => {
    at = when.at else present(state, now)
    release = error.found(state.release_at(at))
    pages = error.found(state.pages.get((release, district)))
    page = pages.first_where(each => each.is_in_force(at))
      else panic("a release's pages cover all the time after it")
    PageInForce { release, page }
  })
}

// If the clock has been set back, the latest release is still the one to go by.
fn present(state: State, now: Moment) -> Moment {
  max(now, state.releases.get(state.latest())?.from else now)
}
