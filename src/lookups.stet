// The routes that look up the released plan, and the card that's in force for a district.
import error
import json { Json }
import server/http { Request, Stream }
import server/verbs { Verbs }
import ./access { Reader }
import ./editions { Page }
import ./plan { Id, Plan }
import ./replies
import ./rules
import ./served { Served, served }
import ./state { database, State }
import ./turns

pub fn add_routes(edit router: http.Router<Text>) {
  router.read("GET /plan", show_plan)
  router.with(replies.download, group => group.stream("GET /districts/:district/card", show_card))
}

data ReleasedPlan is Json { release: Int, plan: Plan }

fn show_plan(_: Reader, request: Request) -> ReleasedPlan {
  database.read(request, state => ReleasedPlan {
    release: state.latest(),
    plan: state.plan(state.latest()),
  })
}

data When is http.Query { at: Moment? }
data PageInForce is Json { release: Int, page: Page }

fn show_card(_: Reader<When>, edit out: Stream, request: Request, district: Id, when: When) {
  replies.send_json(edit out, () => look_up(request, district, when))
}

fn look_up(request: Request, district: Id, when: When) -> Served<PageInForce> {
  now = Clock.now()
  (found, time) = turns.read(request, :cards, state => {
    at = when.at else present(state, now)
    (error.found(page_in_force(state, district, at)), state.latest_time())
  })

  served(found, time)
}

fn page_in_force(state: State, district: Id, at: Moment) -> PageInForce? {
  // The page is for that time, and keeps every rule under the plan that's in force then.
  claim if state.is_valid() and result is some(found) {
    state.is_in_force(found.release, at)
      and rules.is_during(at, found.page.from, found.page.until)
      and state.plans.row(found.release) is some(plan)
      and rules.keeps_all(plan, district, found.page)
  }

  // Each of that plan's districts has one.
  claim every release: Int {
    if state.is_valid()
        and state.is_in_force(release, at)
        and state.plans.row(release) is some(plan)
        and plan.districts.has(district) {
      result is not none
    }
  }

  release = try state.release_at(at)
  state.pages.read((release, district), pages => {
    page = pages.first_where(each => each.interval().includes(at))

    // The panic below is never reached.
    prove if state.is_valid() { page is not none } by { rules.one_page_is_in_force(pages, at) }

    PageInForce { release, page: page else panic("a release's pages cover all the time after it") }
  })
}

// If the clock has been set back, the latest release is still the one to go by.
fn present(state: State, now: Moment) -> Moment {
  claim result >= now
  claim if state.is_valid() and state.releases.count_in(:all) > 0 {
    state.is_in_force(state.releases.count_in(:all), result)
  }

  claim if state.has_begun(state.releases.count_in(:all), now) { result == now }

  max(now, state.latest_time() else now)
}
