// The cards and pages that dispatchers and stations get.
import json
import random
import tasks
import server/scenarios { TestClient, power_loss, start, wait }
import ../binders { Replacement }
import ../changes { Edits }
import ../editions { Page }
import ../main { with_server }
import ../model
import ../plan { Id, Plan }
import ../random_towns
import ../riverton { may }
import ./helpers/answers { engines_of, served_page }
import ./helpers/holding { Holding }
import ./helpers/steps { draft, hire, release, release_town_and_closure }
import ./helpers/town_edits { bridge_works, closing, town_with }

with scenarios

test "a dispatcher's card changes by itself as a released closure starts and ends" {
  with_server(() => {
    (cy, di) = (hire("cy", :chief), hire("di", :reader))
    (harbor, first_engine) = ("/districts/harbor/card", "page.card.engines.vehicles.0.vehicle")
    expect di.get(harbor).status() == 404
    release(cy, draft(cy, riverton.as_json()))

    path = draft(cy, bridge_works)
    expect di.get("{harbor}?at=2027-03-03T00:00:00Z").text_at(first_engine) == "E1"
    wait(24h)
    release(cy, path)
    expect di.get("{harbor}?at=2027-03-03T00:00:00Z").text_at(first_engine) == "E2"
    expect di.get("/plan").text_at("plan.closures.works.road") == "old-bridge"

    power_loss()
    start([])
    for (engine, is_short) in [("E1", "false"), ("E2", "true"), ("E1", "false")] {
      expect di.get(harbor).text_at(first_engine) == engine
      expect di.get(harbor).json_at("page.card.is_short") == is_short
      wait(48h)
    }

    expect di.get("{harbor}?at=2027-03-02T00:00:00Z").int_at("release") == 1
    expect di.get("{harbor}?at=2027-02-01T00:00:00Z").status() == 404
  })
}

test "a past card is as it was released, with no end where a later release replaced it" {
  with_server(() => {
    cy = hire("cy", :chief)
    release(cy, draft(cy, riverton.as_json()))
    wait(1h)
    release(cy, draft(cy, closing("old-bridge", 1, 8)))

    first_time = cy.get("/releases").text_at("releases.1.from")
    reply = cy.get("/districts/harbor/card?at={first_time}")
    page = json.decode<Page>(reply.json_at("page"))
    expect reply.int_at("release") == 1 and engines_of(page.card) == "E1 120, E2 300"
    expect not reply.json_at("page").contains(`"until"`)
  })
}

test "before the first release there are no pages" {
  with_server(() => {
    expect hire("di", :reader).get("/pages").body
      == `{"release":0,"mark":"none","districts":[],"clock_warning":false}`
  })
}

test "each station gets its changed pages, including the edition for when a closure ends" {
  with_server(() => {
    (cy, di) = (hire("cy", :chief), hire("di", :reader))
    release(cy, draft(cy, riverton.as_json()))
    expect di.get("/stations/S1/pages").int_at("districts.size") == 1
    expect di.get("/pages").int_at("districts.size") == 2

    release(cy, draft(cy, bridge_works))
    changed = di.get("/stations/S2/pages?since=1")
    expect changed.int_at("release") == 2 and changed.int_at("districts.size") == 1
    expect changed.text_at("districts.0.pages.2.from").starts_with("2027-03-05T00:00:00")
    expect di.get("/stations/S2/pages?since=2").json_at("districts") == "[]"
    expect di.get("/stations/S2/pages?since=3").status() == 400
    expect di.get("/stations/S9/pages").status() == 404

    release(cy, draft(cy, `{"stations":{"S1":null},"vehicles":{"E1":null,"L1":null}}`))
    expect di.get("/stations/S1/pages?since=1").json_at("districts")
      == `[{"district":"harbor","pages":[]}]`
  })
}

test "pages whose name has to be escaped are valid JSON, and are just as a lookup gives them" {
  with_server(() => {
    (cy, name) = (release_town_and_closure(), `Quay "7" \ Å`)
    release(cy, draft(cy, town_with(plan => plan.districts["harbor"].name = name)))
    for path in ["/pages?since=2", "/stations/S1/pages?since=2"] {
      reply = cy.get(path)
      changed = json.parse(reply.body).at("districts").decode<List<Replacement>>()
      expect changed.map(each => each.district) == ["harbor"]
      expect changed[0].pages.map(page => page.card.name) == [name, name, name]
      expect reply.json_at("districts.0.pages.1")
        == cy.get("/districts/harbor/card?at={may(1)}").json_at("page")
    }
  })
}

test "stations and planners who ask at the same time each get a turn, even after a refusal" {
  with_server(() => {
    cy = hire("cy", :chief)
    release(cy, draft(cy, riverton.as_json()))
    review = "{draft(cy, bridge_works)}/review"
    paths: List<Text> = ["/stations/S9/pages", "/stations/S1/pages", "/drafts/none/review", review]
    statuses =
      simulate(only: [], () => tasks.map_index(12, turn => cy.get(paths[turn / 3]).status()))
    expect statuses == [404, 404, 404, 200, 200, 200, 404, 404, 404, 200, 200, 200]
  })
}

test "dispatchers who look up cards and reports at the same time each get a turn too" {
  with_server(() => {
    cy = release_town_and_closure()
    paths: List<Text> = [
      "/districts/none/card", "/districts/hill/card", "/releases/9/report", "/releases/2/report",
    ]
    statuses =
      simulate(only: [], () => tasks.map_index(12, turn => cy.get(paths[turn / 3]).status()))
    expect statuses == [404, 404, 404, 200, 200, 200, 404, 404, 404, 200, 200, 200]
  })
}

// The edits that turn one section into another.
fn edits_between<T: Copy + Owned>(was: Map<Id, T>, wanted: Map<Id, T>) -> Map<Id, T?> {
  var edits = Map<Id, T?>()
  for id in was.keys() + wanted.keys() { edits[id] = wanted.get(id) }
  edits
}

fn release_plan(chief: TestClient, was: Plan, wanted: Plan) {
  edits = Edits {
    roads: edits_between(was.roads, wanted.roads),
    stations: edits_between(was.stations, wanted.stations),
    vehicles: edits_between(was.vehicles, wanted.vehicles),
    districts: edits_between(was.districts, wanted.districts),
    closures: edits_between(was.closures, wanted.closures),
    exceptions: edits_between(was.exceptions, wanted.exceptions),
    outages: edits_between(was.outages, wanted.outages),
    moves: edits_between(was.moves, wanted.moves),
  }

  release(chief, draft(chief, json.encode(edits)))
  expect json.decode<Plan>(chief.get("/plan").json_at("plan")) == wanted
}

test "what's served, and what a station files, agree with the model across releases" (seed: u64) {
  set_time_limit(120s)
  with_server(() => {
    (cy, began) = (hire("cy", :chief), Clock.now())
    var rng = random.new(seed), plans: List<Plan> = [Plan {}]
    var station = Holding { route: "/stations/s0/pages" }
    for filed in 0..3 {
      plan = random_towns.town_from(edit rng, began)
      release_plan(cy, plans[filed], plan)
      plans.push(plan)
      station.fetch(cy)
      expect station.since == filed + 1

      for district in plan.districts.keys() {
        for at in [began + 1h * (filed + 1), began + 1h * (filed + 1 + rng.below(8))] {
          card = served_page(cy, district, at).card.value
          model.check_card(plan, district, at, card)
          is_listed = model.is_for_station(plan, "s0", at, card)
          expect station.cards_at(district, at) == [card].filter(_ => is_listed)
        }
      }

      wait(1h)
    }

    // Later releases, and a power loss, leave the past as it was.
    power_loss()
    start([])
    for number in 1..=3 {
      at = began + 1h * number - 30m
      model.check_card(plans[number], "d0", at, served_page(cy, "d0", at).card)
    }
  })
}
