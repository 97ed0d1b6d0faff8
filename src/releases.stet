// The routes by which a chief releases a draft, and the record of what has been released.
import error
import json { Json }
import server/http { Created, Reply, Request, Response, Stream }
import server/verbs { Verbs }
import ./access { Chief, Reader }
import ./plan { Plan }
import ./replies
import ./report
import ./reviews { Version }
import ./state { database, Draft, Publication, Release, State }
import ./turns { book_sized }

pub fn add_routes(edit router: http.Router<Text>) {
  router.read("GET /releases", list)
  router.with(book_sized, group => group.write("POST /drafts/:id/release", release_draft))
  router.with(replies.download, group => group.stream("GET /releases/:number/report", show_report))
}

data ReleaseSummary is Json { number: Int, title: Text, released_by: Text, from: Moment }

fn summary(number: Int, release: Release) -> ReleaseSummary {
  ReleaseSummary {
    number,
    title: release.title,
    released_by: release.released_by,
    from: release.from,
  }
}

// The cards are calculated before the change, since every other writer waits for that. So the
// change checks again that they're still what the chief reviewed.
fn release_draft(chief: Chief, request: Request, id: Str, reviewed: Version) -> Response {
  name = error.found(database.members().get(chief.caller.id)).name
  start = Clock.now()
  publication = turns.read(request, :releases, state => prepare(state, id, reviewed, start))

  database.write(request, chief.caller, (state, tx) => {
    if not access.is_by_chief(tx) { fail error.forbidden() }
    if not state.drafts.has(id) { fail error.not_found() }
    draft = reviewed_draft(state, id, reviewed) else fail review_again()
    prepared = publication else fail review_again()

    // The old cards were in force during the calculation. The new pages begin at its start, which
    // is only later than this change if the clock has been set back.
    release = Release {
      title: draft.title,
      released_by: name,
      from: max(tx.now, prepared.start),
      mark: tx.new_id(),
    }

    number = state.publish(release, prepared)
    state.drafts.remove(id)
    Created(summary(number, release)).respond()
  })
}

// Returns none, and doesn't fail, if the draft has gone or isn't as reviewed. That may be because
// this request is a retry of one that released it, and the write has to be reached to repeat the
// first reply.
fn prepare(state: State, id: Str, reviewed: Version, now: Moment) -> Publication? {
  // Its plan is the reviewed revision of the reviewed draft, applied to the reviewed release.
  claim every released: Plan {
    if succeeds and result is some(publication) and state.has_latest_plan(released) {
      state.releases.count_in(:all) == reviewed.base_release
        and reviewed.draft == id
        and state.drafts.row(id) is some(draft)
        and draft.revision == reviewed.revision
        and draft.changes.lead_from(released, publication.plan)
    }
  }

  draft = try reviewed_draft(state, id, reviewed)
  plan = reviews.proposed_plan(state, draft, now)
  book = reviews.calculate(plan, now)
  changes = report.compare(state.book(state.latest()), book)
  Publication(plan, changes, book, start: now)
}

fn reviewed_draft(state: State, id: Str, reviewed: Version) -> Draft? {
  claim (result is not none)
    == (reviewed.draft == id
      and state.drafts.row(id)?.revision == reviewed.revision
      and state.releases.count_in(:all) == reviewed.base_release)
  claim result is none or identical(result, state.drafts.row(id))

  draft = try state.drafts.get(id)
  if reviews.version(state, id, draft) == reviewed { draft } else { none }
}

// "One draft's review never releases another draft", whatever has been saved in between.
pub proof fn a_version_fits_one_draft(
  earlier: State,
  later: State,
  id: Str,
  other: Str,
  version: Version,
) {
  claim if reviewed_draft(earlier, id, version) is not none
      and reviewed_draft(later, other, version) is not none {
    other == id
  }
}

fn review_again() -> error.Error {
  error.conflict(
    "That review is of another draft, or the draft or the released cards have changed since.",
    code: "review_again",
  )
}

data Cursor is http.Query { from: Text = "" }
data Releases is Json { releases: List<ReleaseSummary>, next: Text? }

fn list(_: Reader<Cursor>, request: Request, cursor: Cursor) -> Releases {
  database.read(request, state => {
    page = state.releases.all()
      .reversed()
      .page(cursor.from, 100, (number, release) => summary(number, release))
    Releases { releases: page.items, next: page.next }
  })
}

fn show_report(_: Reader, edit out: Stream, request: Request, number: Int) {
  replies.send_json(edit out, () => {
    turns.read(request, :reports, state => error.found(state.reports.get(number)))
  })
}
