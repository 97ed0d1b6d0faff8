// The routes by which stations and dispatchers fetch the pages that have changed since the release
// that they hold. Its mark shows whether a restore has lost that release.
import error
import format { Flat }
import json { Json }
import server/http { BodyWriter, Request, Stream }
import server/verbs { Verbs }
import ./access { Reader }
import ./binders { Holder, Released, Replacement }
import ./editions { Page }
import ./json_chunks
import ./plan { Id }
import ./replies
import ./rules
import ./served { Served, served }
import ./state { State }
import ./turns

pub fn add_routes(edit router: http.Router<Text>) {
  router.with(replies.download, group => {
    group.stream("GET /pages", dispatch_pages)
    group.stream("GET /stations/:station/pages", station_pages)
  })
}

// The release whose pages the caller already has. With 0, they get all of theirs.
data Filed is http.Query { since: Size = 0, mark: Text? }
data ChangedPages is Json { release: Int, mark: Text, districts: List<Replacement> }

fn dispatch_pages(_: Reader<Filed>, edit out: Stream, request: Request, filed: Filed) {
  send_pages(edit out, request, :dispatch, filed)
}

fn station_pages(_: Reader<Filed>, edit out: Stream, request: Request, station: Id, filed: Filed) {
  send_pages(edit out, request, :station(station), filed)
}

fn send_pages(edit out: Stream, request: Request, holder: Holder, filed: Filed) {
  replies.send(
    make: () => changed_pages(request, holder, filed),
    bytes: made => made.reply.value.districts.sum(each => each.rough_bytes()),
    write: made => out.send_with(http.json(200, ""), to => write_pages(made, edit to)),
  )
}

// This writes a page at a time, since escapes can make a book's JSON five times its size.
fn write_pages(changed: Served<ChangedPages>, edit to: BodyWriter) {
  ChangedPages { release, mark, districts } = changed.reply.value
  outline = Served { ..changed, reply: Flat(ChangedPages { release, mark, districts: [] }) }
  json_chunks.add_with_list(edit to, outline, districts, write_district)
}

fn write_district(edit to: BodyWriter, each: Replacement) {
  outline = Replacement { district: each.district, pages: [] }
  json_chunks.add_with_list(edit to, outline, each.pages, (writer, page) => {
    json_chunks.add(edit writer, json.encode(page))
  })
}

fn changed_pages(request: Request, holder: Holder, filed: Filed) -> Served<ChangedPages> {
  claim before changes_since(_, _, since) {
    since == filed.since and check_filed(filed: filed) returned _
  }

  (changed, time) = turns.read(request, :pages, state => {
    check_filed(state, holder, filed)
    (changes_since(state, holder, filed.since), state.latest_time())
  })

  served(changed, time)
}

fn check_filed(state: State, holder: Holder, filed: Filed) {
  // A holder that sends a mark is only sent changes since the release that has it.
  claim if succeeds and filed.since > 0 and filed.mark is some(mark) {
    state.mark(filed.since) == mark
  }

  (since, release) = (filed.since, state.latest())
  if since > 0 and filed.mark is some(mark) and state.mark(since) != mark {
    fail error.conflict(
      "No release has that number and mark. Discard your pages, and fetch them all.",
      code: "start_over",
    )
  }

  error.check(since <= release, "The latest release is {release}.", code: "no_such_release")

  // A station that has been removed is still told to withdraw its pages.
  if holder is :station(id)
      and not [release, since].any(number => state.plan(number).stations.has(id)) {
    fail error.not_found()
  }
}

spec fn has_filed(state: State, holder: Holder, release: Int, district: Id, held: [Page]) -> Bool {
  from = state.releases.row(release)?.from else Moment.epoch()
  rules.has_filed(holder, held, state.pages.row((release, district)), from)
}

fn changes_since(state: State, holder: Holder, since: Size) -> ChangedPages {
  claim result.release == state.releases.count_in(:all)
  claim if state.mark(result.release) is some(mark) { result.mark == mark }

  // Stations keep asking, and usually there's nothing new.
  claim if since == result.release { State.book never called }

  // A holder that had release `since` has the latest once it has filed these. That's all that its
  // next call needs, so this holds for any series of calls.
  claim every district: Id, held: List<Page> {
    if has_filed(state, holder, since, district, held) {
      filed = rules.after_filing(held, district, result.districts)
      has_filed(state, holder, result.release, district, filed)
    }
  }

  release = state.latest()
  mark = state.mark(release) else "none"  // Nothing has been released yet.
  if since == release { return ChangedPages { release, mark, districts: [] } }
  districts = binders.replacements(holder, released(state, since), released(state, release))
  ChangedPages { release, mark, districts }
}

// Release 0 has no pages, so any time will do for it.
fn released(state: State, number: Int) -> Released {
  Released { book: state.book(number), from: state.releases.get(number)?.from else Moment.epoch() }
}

// So a new holder starts from release 0.
pub proof fn empty_binder_is_up_to_date(state: State, holder: Holder, district: Id) {
  require state.is_valid()
  claim has_filed(state, holder, 0, district, [])
}
