// Accounts, and what an admin may do with them.
import json
import tasks
import server/scenarios { TestClient, anonymous }
import ../access { Role }
import ../main { with_server }
import ./helpers/steps { add_person, hire, log_in }

with scenarios

test "an admin grants and ends access" {
  with_server(() => {
    id = add_person("ann", :reader)
    (admin, ann) = (log_in("admin"), log_in("ann"))
    expect ann.post("/drafts", `{"title":"Mine"}`).status() == 403
    expect ann.put("/people/{id}/role", `{"role":"chief"}`).status() == 403

    expect admin.put("/people/{id}/role", `{"role":"planner"}`).status() == 204
    expect admin.get("/people").contains(`"name":"ann","role":"planner"`)
    expect ann.post("/drafts", `{"title":"Mine"}`).status() == 201

    expect admin.delete("/people/{id}").status() == 204
    expect ann.post("/drafts", `{"title":"Mine"}`).status() == 401
  })
}

test "an admin who has left is removed, and can't add a chief" {
  with_server(() => {
    id = add_person("al", :admin)
    al = log_in("al")
    expect log_in("admin").delete("/people/{id}").status() == 204

    chief = `{"name":"al-again","password":"only-al-knows","role":"chief"}`
    expect al.post("/people", chief).status() == 401
  })
}

test "an admin can give another account any role, and then remove it" {
  (was, wanted) = (each(Role.all), each(Role.all))
  with_server(() => {
    id = add_person("ann", was)
    (admin, ann) = (log_in("admin"), log_in("ann"))
    expect admin.put("/people/{id}/role", json.object().put("role", wanted).finish()).status()
      == 204
    expect (ann.get("/people").status() == 200) == (wanted is :admin)
    expect (ann.get("/drafts").status() == 200) == (wanted is not :reader)

    expect admin.delete("/people/{id}").status() == 204
    expect ann.get("/plan").status() == 401
  })
}

// Takes an admin's rights away, by removing or demoting them.
fn dismiss(by: TestClient, id: Str, is_removed: Bool) -> Int {
  if is_removed { return by.delete("/people/{id}").status() }
  by.put("/people/{id}/role", `{"role":"reader"}`).status()
}

test "an admin can't dismiss themselves, and one is left if two dismiss each other" {
  is_removed = each(true, false)
  with_server(() => {
    ids = [add_person("al", :admin), add_person("bo", :admin)]
    admins = [log_in("al"), log_in("bo")]
    expect dismiss(admins[0], ids[0], is_removed) == 403

    statuses = simulate(
      only: [],
      () => tasks.map_index(2, turn => dismiss(admins[turn], ids[1 - turn], is_removed)),
    )
    expect statuses.count(status => status == 204) == 1
    expect admins.count(admin => admin.get("/people").status() == 200) == 1
  })
}

test "a new password replaces the one that the admin chose" {
  with_server(() => {
    change = `{"old_password":"ann password","password":"only-ann-knows"}`
    expect hire("ann", :reader).put("/me/password", change).status() == 200
    expect anonymous().post("/login", "name=ann&password=ann+password", :form).status() == 401
    expect anonymous().post("/login", "name=ann&password=only-ann-knows", :form).status() == 200
  })
}
