// A query parameter that a route doesn't take is refused.
import json
import server/scenarios { TestClient, anonymous }
import ../access { Role }
import ../editions { Page }
import ../main { with_server }
import ./helpers/answers { engines_of }
import ./helpers/steps { draft, hire, log_in, release_town_and_closure }
import ./helpers/town_edits { new_name, no_first_engine }

with scenarios

fn expect_unknown(name: Str, reply: scenarios.Reply) {
  expect reply.status() == 400 and reply.text_at("error") == "bad_request"
  expect reply.text_at("field") == name
}

test "a mistyped lookup is refused, and isn't answered with today's card" {
  with_server(() => {
    (cy, harbor) = (release_town_and_closure(), "/districts/harbor/card")
    mistyped: List<(Text, Text)> = [
      ("time", "{harbor}?time=2040-05-02T06:00:00Z"),
      ("At", "{harbor}?At=2040-05-02T06:00:00Z"),
      ("time", "{harbor}?time"),
      ("marks", "/stations/S1/pages?since=2&marks=x"),
    ]

    for (name, path) in mistyped {
      expect_unknown(name, cy.get(path))
      expect cy.get(path).text_at("message").contains(name)
      expect anonymous().get(path).status() == 401
    }

    closed = json.decode<Page>(cy.get("{harbor}?at=2040-05-02T06:00:00Z").json_at("page"))
    expect engines_of(closed.card) == "E2 300, E1 500"
    expect cy.get("{harbor}?at=").body == cy.get(harbor).body
    for path in ["{harbor}?at=2040-05-02T06:00:00Z", "{harbor}?at="] {
      expect anonymous().get(path).status() == 401
    }
  })
}

test "the first unknown parameter is named, ahead of a bad value or an unknown district" {
  with_server(() => {
    cy = release_town_and_closure()
    expect_unknown("b", cy.get("/districts/nowhere/card?b=1&at=bad&a=2"))
    bad_time = cy.get("/districts/harbor/card?at=bad")
    expect bad_time.status() == 400 and bad_time.text_at("field") == "at"
    expect cy.get("/districts/nowhere/card").status() == 404
  })
}

test "a release that's meant as a dry run isn't made" {
  with_server(() => {
    cy = release_town_and_closure()
    path = draft(cy, new_name)
    version = cy.get("{path}/review").json_at("version")
    expect_unknown("dry_run", cy.post("{path}/release?dry_run=true", version))
    expect cy.get(path).status() == 200 and cy.get("/plan").int_at("release") == 2
  })
}

// A route, the least role that may use it, and a query that has every parameter it takes.
data Asked { method: Str, path: Text, body: Text = "", role: Role, query: Str = "" }

// Every route for cards, pages, the plan, drafts and releases. Each of these requests would
// succeed.
fn every_route(chief: TestClient) -> List<Asked> {
  (path, spare) = (draft(chief, new_name), draft(chief, new_name))
  version = chief.get("{path}/review").json_at("version")
  [
    Asked { method: "GET", path: "/plan", role: :reader },
    Asked { method: "GET", path: "/districts/hill/card", role: :reader, query: "at=" },
    Asked { method: "GET", path: "/pages", role: :reader, query: "since=1&mark=" },
    Asked { method: "GET", path: "/stations/S1/pages", role: :reader, query: "since=1&mark=" },
    Asked { method: "GET", path: "/releases", role: :reader, query: "from=" },
    Asked { method: "GET", path: "/releases/1/report", role: :reader },
    Asked { method: "GET", path: "/drafts", role: :planner },
    Asked { method: "GET", path, role: :planner },
    Asked { method: "GET", path: "{path}/review", role: :planner },
    Asked { method: "GET", path: "{path}/districts/hill", role: :planner },
    Asked { method: "POST", path: "/drafts", body: `{"title":"More"}`, role: :planner },
    Asked { method: "PATCH", path: spare, body: no_first_engine, role: :planner },
    Asked { method: "DELETE", path: spare, role: :planner },
    Asked { method: "POST", path: "{path}/release", body: version, role: :chief },
  ]
}

fn Asked.send(self, client: TestClient, query: Str) -> scenarios.Reply {
  client.call(@method, "{@path}?{query}", @body)
}

test "every route refuses a parameter that it doesn't take, once its caller is let in" (
  drawn: Text,
  value: Text,
) {
  set_time_limit(120s)
  with_server(() => {
    (cy, admin) = (release_town_and_closure(), log_in("admin"))
    (di, ann) = (hire("di", :reader), hire("ann", :planner))
    for route in every_route(cy) {
      saved = [cy.get("/drafts").body, cy.get("/releases").body]
      taken = route.query.split('&').map(pair => pair.cut('=').0)
      names: List<Text> = ["x{drawn.first_bytes(20)}", "at", "since", "mark", "from", "Since", "id"]
      for name in names.filter(each => not taken.has(each)) {
        unknown = name.percent_encode()
        with_value = "{unknown}={value.first_bytes(20).percent_encode()}"
        for query in [unknown, "{route.query}&{with_value}", "{unknown}=&{route.query}"] {
          expect_unknown(name, route.send(cy, query))
        }
      }

      expect route.send(anonymous(), "x").status() == 401
      for (client, is_let_in) in [
        (di, route.role is :reader),
        (ann, route.role is not :chief),
        (admin, route.role is not :chief),
      ] {
        expect route.send(client, "x").status() == if is_let_in { 400 } else { 403 }
      }

      expect [cy.get("/drafts").body, cy.get("/releases").body] == saved
      expect route.send(cy, route.query).status() is 200..=204
    }
  })
}

test "logins, accounts and the health check ignore their queries" {
  with_server(() => {
    (ann, admin) = (hire("ann", :reader), log_in("admin"))
    expect anonymous().get("/healthz?x=1").status() == 200
    expect anonymous().post("/login?x=1", "name=ann&password=ann+password", :form).status() == 200
    expect admin.get("/people?x=1").status() == 200

    change = `{"old_password":"ann password","password":"only-ann-knows"}`
    expect ann.put("/me/password?x=1", change).status() == 200
    expect admin.post("/logout?x=1", "").status() == 204
  })
}
