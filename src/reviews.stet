// The routes that calculate a draft's cards, for a planner or a chief to look over.
import error
import json { Json }
import server/http { Request }
import server/verbs { Verbs }
import ./access { Planner }
import ./editions { Book, Page }
import ./plan { Id, Plan }
import ./report { Report }
import ./rules
import ./state { Draft, State }
import ./turns { book_sized }

pub fn add_routes(edit router: http.Router<Text>) {
  router.with(book_sized, group => {
    group.read("GET /drafts/:id/review", review)
    group.read("GET /drafts/:id/districts/:district", preview)
  })
}

// The plan that a draft would release. Fails if it has any problem.
pub fn proposed_plan(state: State, draft: Draft, now: Moment) -> Plan {
  claim if succeeds { rules.exceptions_fit(result) and rules.moves_fit(result) }
  claim every released: Plan {
    if succeeds and state.has_latest_plan(released) { draft.changes.lead_from(released, result) }
  }

  proposal = state.proposal(draft, now)
  if not proposal.problems.is_empty() {
    fail error.conflict("Mend the problems that the draft lists first.", code: "has_problems")
  }

  proposal.plan
}

pub fn calculate(plan: Plan, now: Moment) -> Book {
  proved require rules.exceptions_fit(plan) and rules.moves_fit(plan)
  claim if succeeds { editions.is_book_of(plan, result, now) }

  editions.calculate(plan, now) catch _ {
    fail error.new(
      422,
      "The cards are too large. List fewer backups, closures, outages or moves.",
      code: "too_large",
    )
  }
}

// Identifies what was reviewed: one revision of one draft, applied to one release.
pub data Version { draft: Text, revision: Int, base_release: Int }
pub Version is Json

pub fn version(state: State, id: Str, draft: Draft) -> Version {
  Version { draft: id, revision: draft.revision, base_release: state.latest() }
}

data Review is Json { version: Version, report: Report }

fn review(_: Planner, request: Request, id: Str) -> Review {
  now = Clock.now()
  turns.read(request, :reviews, state => {
    draft = error.found(state.drafts.get(id))
    book = calculate(proposed_plan(state, draft, now), now)
    Review {
      version: version(state, id, draft),
      report: report.compare(state.book(state.latest()), book),
    }
  })
}

data Preview is Json { pages: List<Page> }

fn preview(_: Planner, request: Request, id: Str, district: Id) -> Preview {
  now = Clock.now()
  turns.read(request, :reviews, state => {
    var plan = proposed_plan(state, error.found(state.drafts.get(id)), now)
    if not plan.districts.has(district) { fail error.not_found() }
    plan.districts.retain((each, _) => each == district)
    plan.exceptions.retain((_, exception) => exception.district == district)
    Preview { pages: editions.pages_of(calculate(plan, now), district) }
  })
}
