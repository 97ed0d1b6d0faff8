// The routes by which dispatchers and stations read what has been released.
import error
import format { Flat }
import json { Json }
import server/http { Request, Stream }
import server/verbs { Verbs }
import ./access { Reader }
import ./binders { Holder, Released, Replacement }
import ./editions { Page }
import ./json_chunks
import ./plan { Id, Plan }
import ./replies
import ./rules
import ./state { database, State }
import ./turns

pub fn add_routes(edit router: http.Router<Text>) {
  router.read("GET /plan", show_plan)
  router.with(replies.download, group => {
    group.stream("GET /districts/:district/card", show_card)
    group.stream("GET /pages", dispatch_pages)
    group.stream("GET /stations/:station/pages", station_pages)
  })
}

data ReleasedPlan is Json { release: Int, plan: Plan }

fn show_plan(_: Reader, request: Request) -> ReleasedPlan {
  database.read(request, state => ReleasedPlan {
    release: state.latest(),
    plan: state.plan(state.latest()),
  })
}

// A reply that has pages. If the clock is before the latest release's time, it's wrong now or
// was wrong then, so the pages may be for another time.
data Served<T> { reply: Flat<T>, clock_warning: Bool }

Served<T: Json> is Json

// This reads the clock after the data, so that a release which was saved while the request waited
// doesn't seem to be in the future.
fn served<T: Owned>(take reply: T, latest: Moment?) -> Served<T> {
  Served { reply: Flat(reply), clock_warning: latest is some(time) and Clock.now() < time }
}

fn latest_time(state: State) -> Moment? { state.releases.get(state.latest())?.from }

data When is http.Query { at: Moment? }
data PageInForce is Json { release: Int, page: Page }

fn show_card(_: Reader<When>, edit out: Stream, request: Request, district: Id, when: When) {
  replies.send_json(edit out, () => look_up(request, district, when))
}

fn look_up(request: Request, district: Id, when: When) -> Served<PageInForce> {
  now = Clock.now()
  (found, time) = turns.read(request, :cards, state => {
    at = when.at else present(state, now)
    (error.found(page_in_force(state, district, at)), latest_time(state))
  })

  served(found, time)
}

fn page_in_force(state: State, district: Id, at: Moment) -> PageInForce? {
  // The page is for that time, and keeps every rule under the plan that's in force then.
  claim if state.is_valid() and result is some(found) {
    state.is_in_force(found.release, at)
      and rules.is_during(at, found.page.from, found.page.until)
      and state.plans.row(found.release) is some(plan)
      and rules.keeps_all(plan, district, found.page)
  }

  // Each of that plan's districts has one.
  claim every release: Int {
    if state.is_valid()
        and state.is_in_force(release, at)
        and state.plans.row(release) is some(plan)
        and plan.districts.has(district) {
      result is not none
    }
  }

  release = try state.release_at(at)
  state.pages.read((release, district), pages => {
    page = pages.first_where(each => each.interval().includes(at))

    // The panic below is never reached.
    prove if state.is_valid() { page is not none } by { rules.one_page_is_in_force(pages, at) }

    PageInForce { release, page: page else panic("a release's pages cover all the time after it") }
  })
}

// The release whose pages the caller already has. With 0, they get all of theirs.
data Filed is http.Query { since: Size = 0, mark: Text? }
data ChangedPages { release: Int, mark: Text, districts: List<Replacement> }

fn dispatch_pages(_: Reader<Filed>, edit out: Stream, request: Request, filed: Filed) {
  send_pages(edit out, request, :dispatch, filed)
}

fn station_pages(_: Reader<Filed>, edit out: Stream, request: Request, station: Id, filed: Filed) {
  send_pages(edit out, request, :station(station), filed)
}

fn send_pages(edit out: Stream, request: Request, holder: Holder, filed: Filed) {
  replies.send(
    make: () => changed_pages(request, holder, filed),
    bytes: made => made.reply.value.districts.sum(each => each.rough_bytes()),
    write: made => out.send_with(http.json(200, ""), to => write_pages(made, edit to)),
  )
}

// This writes a page at a time, since escapes can make a book's JSON five times its size.
fn write_pages(changed: Served<ChangedPages>, edit to: http.BodyWriter) {
  ChangedPages { release, mark, districts } = changed.reply.value
  to.add("\{\"release\":{release},\"mark\":{json.quote(mark)},\"districts\":[")
  for number, each in districts {
    to.add("{comma_before(number)}\{\"district\":{json.quote(each.district)},\"pages\":[")
    for place, page in each.pages {
      to.add(comma_before(place))
      json_chunks.add(edit to, json.encode(page))
    }

    to.add("]}")
  }

  to.add("],\"clock_warning\":{changed.clock_warning}}")
}

fn comma_before(index: Int) -> Str {
  if index == 0 { "" } else { "," }
}

fn changed_pages(request: Request, holder: Holder, filed: Filed) -> Served<ChangedPages> {
  claim before changes_since(_, _, since) {
    since == filed.since and check_filed(filed: filed) returned _
  }

  (changed, time) = turns.read(request, :pages, state => {
    check_filed(state, holder, filed)
    (changes_since(state, holder, filed.since), latest_time(state))
  })

  served(changed, time)
}

fn check_filed(state: State, holder: Holder, filed: Filed) {
  // A holder that sends a mark is only sent changes since the release that has it.
  claim if succeeds and filed.since > 0 and filed.mark is some(mark) {
    state.mark(filed.since) == mark
  }

  (since, release) = (filed.since, state.latest())
  if since > 0 and filed.mark is some(mark) and state.mark(since) != mark {
    fail error.conflict(
      "No release has that number and mark. Discard your pages, and fetch them all.",
      code: "start_over",
    )
  }

  error.check(since <= release, "The latest release is {release}.", code: "no_such_release")

  // A station that has been removed is still told to withdraw its pages.
  if holder is :station(id)
      and not [release, since].any(number => state.plan(number).stations.has(id)) {
    fail error.not_found()
  }
}

spec fn has_filed(state: State, holder: Holder, release: Int, district: Id, held: [Page]) -> Bool {
  from = state.releases.row(release)?.from else Moment.epoch()
  rules.has_filed(holder, held, state.pages.row((release, district)), from)
}

fn changes_since(state: State, holder: Holder, since: Size) -> ChangedPages {
  claim result.release == state.releases.count_in(:all)
  claim if state.mark(result.release) is some(mark) { result.mark == mark }

  // Stations keep asking, and usually there's nothing new.
  claim if since == result.release { State.book never called }

  // A holder that had release `since` has the latest once it has filed these. That's all that its
  // next call needs, so this holds for any series of calls.
  claim every district: Id, held: List<Page> {
    if has_filed(state, holder, since, district, held) {
      filed = rules.after_filing(held, district, result.districts)
      has_filed(state, holder, result.release, district, filed)
    }
  }

  release = state.latest()
  mark = state.mark(release) else "none"  // Nothing has been released yet.
  if since == release { return ChangedPages { release, mark, districts: [] } }
  districts = binders.replacements(holder, released(state, since), released(state, release))
  ChangedPages { release, mark, districts }
}

// Release 0 has no pages, so any time will do for it.
fn released(state: State, number: Int) -> Released {
  Released { book: state.book(number), from: state.releases.get(number)?.from else Moment.epoch() }
}

// So a new holder starts from release 0.
pub proof fn empty_binder_is_up_to_date(state: State, holder: Holder, district: Id) {
  require state.is_valid()
  claim has_filed(state, holder, 0, district, [])
}

// If the clock has been set back, the latest release is still the one to go by.
fn present(state: State, now: Moment) -> Moment {
  claim result >= now
  claim if state.is_valid() and state.releases.count_in(:all) > 0 {
    state.is_in_force(state.releases.count_in(:all), result)
  }

  claim if state.has_begun(state.releases.count_in(:all), now) { result == now }

  max(now, latest_time(state) else now)
}
