// The routes by which planners draft changes.
import error
import json { Json }
import server/http { Created, Reply, Request, Response }
import server/verbs { Verbs }
import ./access { Planner }
import ./changes { Changes, Edits }
import ./plan { Name }
import ./problems { Problem }
import ./state { database, Draft }

// Enough to replace every item of the largest plan.
const max_changes = 40_000

pub fn add_routes(edit router: http.Router<Text>) {
  router.write("POST /drafts", create)
  router.read("GET /drafts", list)
  router.read("GET /drafts/:id", show)
  router.write("DELETE /drafts/:id", delete)

  // One request can bring a whole city.
  router.with(http.Options { max_body: 8 << 20 }, group => group.write("PATCH /drafts/:id", amend))
}

data NewDraft is Json { title: Name }
data DraftSummary is Json { id: Text, title: Text, revision: Int }

fn summary(id: Str, draft: Draft) -> DraftSummary {
  DraftSummary { id, title: draft.title, revision: draft.revision }
}

fn create(planner: Planner, request: Request, new: NewDraft) -> Response {
  database.write(request, planner.caller, (state, tx) => {
    (id, draft) = (tx.new_id(), Draft { title: new.title })
    state.drafts.insert(id, draft)
    Created(summary(id, draft)).respond()
  })
}

data Drafts is Json { drafts: List<DraftSummary> }

fn list(_: Planner, request: Request) -> Drafts {
  database.read(request, state => Drafts {
    drafts: state.drafts.all().map(row => summary(row.key(), row.value())),
  })
}

data DraftDetail is Json { title: Text, revision: Int, changes: Changes, problems: List<Problem> }

fn show(_: Planner, request: Request, id: Str) -> DraftDetail {
  now = Clock.now()
  database.read(request, state => {
    draft = error.found(state.drafts.get(id))
    proposal = state.proposal(draft, now)
    Draft { title, revision, changes } = take draft
    DraftDetail { title, revision, problems: proposal.problems, changes }
  })
}

fn amend(planner: Planner, request: Request, id: Str, edits: Edits) -> Response {
  database.write(request, planner.caller, (state, _) => {
    var draft = error.found(state.drafts.get(id))
    draft.changes.record(edits, state.plan(state.latest()), base: state.latest())
    if draft.changes.count() > max_changes {
      fail error.conflict(
        "A draft can have {max_changes} changes at most.",
        code: "too_many_changes",
      )
    }

    draft.revision += 1
    state.drafts.put(id, draft)
    http.json_of(200, summary(id, draft))
  })
}

fn delete(planner: Planner, request: Request, id: Str) -> Response {
  database.write(request, planner.caller, (state, _) => {
    if not state.drafts.has(id) { fail error.not_found() }
    state.drafts.remove(id)
    http.empty(204)
  })
}
