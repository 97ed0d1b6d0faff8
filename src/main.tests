// These tests run the real server on a simulated network, disk and clock.
import server/scenarios { anonymous, kill, start }
import ./scenes { add_person, hire, log_in }

with scenarios

fn with_server(scene: fn()) { scenarios.run(main, settings: scenes.settings, scene) }

test "a draft is saved once for each idempotency key, even across a crash" {
  with_server(() => {
    ann = hire("ann", :planner).with_header("idempotency-key", "k")
    id = ann.post("/drafts", `{"title":"Bridge works"}`).text_at("id")
    kill()
    start([])
    expect ann.post("/drafts", `{"title":"Bridge works"}`).text_at("id") == id
  })
}

test "an admin grants and ends access" {
  with_server(() => {
    id = add_person("ann", :reader)
    (admin, ann) = (log_in("admin"), log_in("ann"))
    expect ann.post("/drafts", `{"title":"Mine"}`).status() == 403
    expect ann.put("/people/{id}/role", `{"role":"chief"}`).status() == 403

    expect admin.put("/people/{id}/role", `{"role":"planner"}`).status() == 204
    expect admin.get("/people").contains(`"name":"ann","role":"planner"`)
    expect ann.post("/drafts", `{"title":"Mine"}`).status() == 201

    expect admin.delete("/people/{id}").status() == 204
    expect ann.post("/drafts", `{"title":"Mine"}`).status() == 401
  })
}

test "a new password replaces the one that the admin chose" {
  with_server(() => {
    change = `{"old_password":"ann password","password":"only-ann-knows"}`
    expect hire("ann", :reader).put("/me/password", change).status() == 200
    expect anonymous().post("/login", "name=ann&password=ann+password", :form).status() == 401
    expect anonymous().post("/login", "name=ann&password=only-ann-knows", :form).status() == 200
  })
}
