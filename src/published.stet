// The routes by which dispatchers and stations read what has been released.
import error
import json { Json }
import server/http { Request }
import server/verbs { Verbs }
import ./access { Reader }
import ./binders { Holder, Replacement }
import ./editions { Page }
import ./plan { Id, Plan }
import ./state { book_sized, database, State }

pub fn add_routes(edit router: http.Router<Text>) {
  router.read("GET /plan", show_plan)
  router.with(book_sized, group => {
    group.read("GET /districts/:district/card", show_card)
    group.read("GET /pages", dispatch_pages)
    group.read("GET /stations/:station/pages", station_pages)
  })
}

data ReleasedPlan is Json { release: Int, plan: Plan }

fn show_plan(_: Reader, request: Request) -> ReleasedPlan {
  database.read(request, state => ReleasedPlan {
    release: state.latest(),
    plan: state.plan(state.latest()),
  })
}

data When is http.Query { at: Moment? }
data PageInForce is Json { release: Int, page: Page }

fn show_card(_: Reader, request: Request, district: Id, when: When) -> PageInForce {
  now = Clock.now()
  database.read(request, state => {
    at = when.at else present(state, now)
    release = error.found(state.release_at(at))
    pages = error.found(state.pages.get((release, district)))
    page = pages.first_where(each => each.is_in_force(at))
      else panic("a release's pages cover all the time after it")
    PageInForce { release, page }
  })
}

// The release whose pages the caller already has. With 0, they get all of theirs.
data Filed is http.Query { since: Size = 0 }
data ChangedPages is Json { release: Int, districts: List<Replacement> }

fn dispatch_pages(_: Reader, request: Request, filed: Filed) -> ChangedPages {
  changed_pages(request, :dispatch, filed.since)
}

fn station_pages(_: Reader, request: Request, station: Id, filed: Filed) -> ChangedPages {
  changed_pages(request, :station(station), filed.since)
}

fn changed_pages(request: Request, holder: Holder, since: Size) -> ChangedPages {
  now = Clock.now()
  database.read(request, state => {
    release = state.latest()
    error.check(since <= release, "The latest release is {release}.", code: "no_such_release")

    // A station that has been removed is still told to withdraw its pages.
    if holder is :station(id)
        and not [release, since].any(number => state.plan(number).stations.has(id)) {
      fail error.not_found()
    }

    districts =
      binders.replacements(holder, state.book(since), state.book(release), present(state, now))
    ChangedPages { release, districts }
  })
}

// If the clock has been set back, the latest release is still the one to go by.
fn present(state: State, now: Moment) -> Moment {
  max(now, state.releases.get(state.latest())?.from else now)
}
