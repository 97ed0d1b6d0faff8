// Only a chief releases a draft, and only as it was reviewed.
import json
import tasks
import server/scenarios { set_disk_fault, wait }
import ../main { with_server }
import ../riverton
import ./helpers/steps {
  add_person, draft, first_version, hire, log_in, release, release_town_and_closure,
}
import ./helpers/town_edits { bridge_works, new_name }

with scenarios

test "a chief releases a draft, and a planner or an admin can't" {
  with_server(() => {
    (ann, cy) = (hire("ann", :planner), hire("cy", :chief))
    path = draft(ann, riverton.as_json())
    expect ann.post("{path}/release", first_version(path)).status() == 403
    expect log_in("admin").post("{path}/release", first_version(path)).status() == 403
    expect cy.post("{path}/release", first_version(path)).int_at("number") == 1
    expect ann.get(path).status() == 404

    release(cy, draft(ann, bridge_works))
    expect ann.get("/releases").int_at("releases.0.number") == 2
    expect ann.get("/releases").text_at("releases.0.released_by") == "cy"
    expect ann.get("/releases/2/report").text_at("lost_coverage.0.district") == "harbor"
  })
}

test "a draft that has problems isn't released" {
  with_server(() => {
    cy = hire("cy", :chief)
    path = draft(cy, bridge_works)
    expect cy.post("{path}/release", first_version(path)).text_at("error") == "has_problems"
  })
}

test "a release is refused if the draft or the cards have changed since the review" {
  with_server(() => {
    cy = hire("cy", :chief)
    release(cy, draft(cy, riverton.as_json()))
    (path, no_ladder) = (draft(cy, bridge_works), `{"vehicles":{"L1":null}}`)

    var version = cy.get("{path}/review").json_at("version")
    expect cy.patch(path, no_ladder).status() == 200
    expect cy.post("{path}/release", version).text_at("error") == "review_again"

    version = cy.get("{path}/review").json_at("version")
    release(cy, draft(cy, no_ladder))
    expect cy.post("{path}/release", version).text_at("error") == "review_again"
    release(cy, path)
  })
}

test "one draft's review doesn't release another, and nor does a version that names none" {
  with_server(() => {
    cy = release_town_and_closure()
    (renaming, no_ladder) = (draft(cy, new_name), draft(cy, `{"vehicles":{"L1":null}}`))
    version = cy.get("{renaming}/review").json_at("version")

    refusal = cy.post("{no_ladder}/release", version)
    expect refusal.status() == 409 and refusal.text_at("error") == "review_again"
    expect cy.get(no_ladder).int_at("revision") == 1

    for path in [renaming, no_ladder] {
      expect cy.post("{path}/release", `{"revision":1,"base_release":2}`).status() == 400
    }

    expect "/drafts/{json.parse(version).at("draft").text()}" == renaming
    expect cy.post("{renaming}/release", version).int_at("number") == 3
  })
}

test "of two drafts that are released at the same time, one has to be reviewed again" {
  with_server(() => {
    cy = hire("cy", :chief)
    paths = [draft(cy, riverton.as_json()), draft(cy, riverton.as_json())]
    statuses = simulate(
      only: [],
      () => tasks.map(paths, path => cy.post("{path}/release", first_version(path)).status()),
    )
    expect statuses.sorted() == [201, 409]
  })
}

test "an edit that races with a release is neither released unseen nor lost" {
  with_server(() => {
    cy = hire("cy", :chief)
    path = draft(cy, riverton.as_json())
    statuses = simulate(only: [], () => tasks.map_index(2, index => {
      if index == 0 {
        return cy.post("{path}/release", first_version(path)).status()
      }

      cy.patch(path, bridge_works).status()
    }))

    expect statuses == [201, 404] or statuses == [409, 200]
  })
}

test "a chief who loses that role while their release waits to be saved is refused" {
  role = each("planner", "admin")
  with_server(() => {
    id = add_person("cy", :chief)
    (admin, cy) = (log_in("admin"), log_in("cy"))
    path = draft(cy, riverton.as_json())

    set_disk_fault(:slow(1s))
    statuses = tasks.map_index(2, turn => {
      wait(100ms * turn)
      if turn == 0 {
        return admin.put("/people/{id}/role", json.object().put("role", role).finish()).status()
      }

      cy.post("{path}/release", first_version(path)).status()
    })

    expect statuses == [204, 403] and cy.get("/releases").int_at("releases.size") == 0
  })
}

test "whatever fails, an acknowledged release is kept and a retry doesn't make a second" {
  with_server(() => {
    cy = hire("cy", :chief)
    path = draft(cy, riverton.as_json())
    retrier = cy.with_header("idempotency-key", "k")
    reply = simulate(() => retrier.post("{path}/release", first_version(path)))
    if reply.end is :status(201) { expect cy.get("/releases").int_at("releases.size") == 1 }

    expect retrier.post("{path}/release", first_version(path)).int_at("number") == 1
    expect cy.get("/releases").int_at("releases.size") == 1
    expect cy.get("/releases/1/report").status() == 200
    expect cy.get("/districts/hill/card").status() == 200
  })
}
