// The routes by which planners draft changes.
import json { Json }
import server/http { Created, Reply, Request, Response }
import server/verbs { Verbs }
import ./access { Planner }
import ./state { database, Draft, Title }

pub fn add_routes(edit router: http.Router<Text>) { router.write("POST /drafts", create) }

data NewDraft is Json { title: Title }
data DraftSummary is Json { id: Text, title: Text, revision: Int }

fn summary(id: Str, draft: Draft) -> DraftSummary {
  DraftSummary { id, title: draft.title, revision: draft.revision }
}

fn create(planner: Planner, request: Request, new: NewDraft) -> Response {
  database.write(request, planner.caller, (state, tx) => {
    (id, draft) = (tx.new_id(), Draft { title: new.title })
    state.drafts.insert(id, draft)
    Created(summary(id, draft)).respond()
  })
}
