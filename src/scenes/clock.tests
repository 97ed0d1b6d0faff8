// What's served and released when the server's clock is wrong.
import json
import random
import sim
import tasks
import server/scenarios { move_clock, set_disk_fault, wait }
import ../editions { Page }
import ../main { with_server }
import ../model
import ../plan { Plan }
import ../riverton { may }
import ./helpers/answers { served_page }
import ./helpers/holding { holding_of }
import ./helpers/steps { draft, first_version, hire, log_in, release, release_town_and_closure }
import ./helpers/town_edits { bridge_works, new_name, no_first_engine }

with scenarios

test "if the clock is set back, the latest release is still the one in force" {
  with_server(() => {
    (cy, di) = (hire("cy", :chief), hire("di", :reader))
    release(cy, draft(cy, riverton.as_json()))
    wait(2h)
    release(cy, draft(cy, no_first_engine))
    (card, pages) = (di.get("/districts/harbor/card"), di.get("/stations/S2/pages"))
    released_at = di.get("/releases").text_at("releases.0.from")

    move_clock(each(-1h, -3h))  // To between the two releases, or to before both.
    warned = card.body.replace(`"clock_warning":false`, `"clock_warning":true`)
    expect card.int_at("release") == 2 and di.get("/districts/harbor/card").body == warned
    resent = di.get("/stations/S2/pages")
    expect resent.json_at("districts.0.pages.0.card") == pages.json_at("districts.0.pages.0.card")
    expect resent.text_at("districts.0.pages.0.from") == released_at
    expect di.get("/pages?since=1").int_at("districts.size") == 1
  })
}

test "a release that's made after the clock is set back takes over at once, and for good" {
  with_server(() => {
    (cy, di) = (hire("cy", :chief), hire("di", :reader))
    release(cy, draft(cy, riverton.as_json()))
    move_clock(-1h)
    release(cy, draft(cy, no_first_engine))
    expect di.get("/releases").text_at("releases.0.from").starts_with("2027-03-01T08:")

    // The first release's pages begin at 9:00, so even the hill's have to be sent again.
    expect di.get("/pages?since=1").int_at("districts.size") == 2
    for _ in 0..2 {
      expect di.get("/districts/harbor/card").int_at("release") == 2
      wait(2h)
    }
  })
}

test "if the clock is set back during a release, it isn't dated before its first pages" {
  with_server(() => {
    cy = hire("cy", :chief)
    path = draft(cy, riverton.as_json())

    // The release waits for a slow write, and the clock goes back meanwhile.
    set_disk_fault(:slow(1s))
    _ = tasks.map_index(3, turn => {
      wait(100ms * turn)
      match turn {
        0 => expect cy.post("/drafts", `{"title":"Slow"}`).status() == 201
        1 => expect cy.post("{path}/release", first_version(path)).status() == 201
        else => move_clock(-1h)
      }
    })

    expect cy.get("/districts/harbor/card").text_at("page.from")
      == cy.get("/releases").text_at("releases.0.from")
  })
}

// One of each kind of request whose reply may warn about the clock.
const lookups: List<Text> = [
  "/districts/harbor/card",
  "/districts/harbor/card?at=2040-05-20T06:00:00Z",
  "/pages",
  "/stations/S1/pages?since=2",
]

fn warns(reply: scenarios.Reply) -> Bool {
  expect reply.status() == 200
  json.parse(reply.body).at("clock_warning").bool()
}

test "after a release under a fast clock, cards come with a warning until a chief releases again" {
  with_server(() => {
    _ = release_town_and_closure()
    move_clock(may(11) - Clock.now())
    cy = log_in("cy")
    release(cy, draft(cy, "\{}"))
    move_clock(may(3) - may(11))
    for path in lookups + ["/districts/harbor/card?at={may(3)}", "/pages?since=3"] {
      expect warns(cy.get(path))
    }

    // It's still the latest release's card, which crosses the closed bridge.
    first_engine = "page.card.engines.vehicles.0"
    expect cy.get("/districts/harbor/card").text_at("{first_engine}.vehicle") == "E1"

    release(cy, draft(cy, "\{}"))
    for path in lookups { expect not warns(cy.get(path)) }
    card = cy.get("/districts/harbor/card")
    expect card.json_at("page.card.is_short") == "true"
    expect card.text_at("{first_engine}.vehicle") == "E2"
    expect card.int_at("{first_engine}.seconds") == 300
  })
}

test "however the clock jumps, a card is right for its reading or else warns" (seed: u64) {
  set_time_limit(120s)
  with_server(() => {
    _ = release_town_and_closure()
    move_clock(may(1) - Clock.now())
    cy = log_in("cy")
    plan = json.decode<Plan>(cy.get("/plan").json_at("plan"))
    var rng = random.new(seed), today = 1, released_on = 1
    for _ in 0..8 {
      day = 1 + rng.below(12)
      move_clock(may(day) - may(today))
      today = day
      if rng.below(2) == 0 {
        release(cy, draft(cy, "\{}"))
        released_on = today
      }

      reply = cy.get("/districts/harbor/card")
      if not warns(reply) {
        model.check_card(plan, "harbor", may(today), json.decode<Page>(reply.json_at("page")).card)
      }

      for path in lookups { expect warns(cy.get(path)) == (today < released_on) }
    }
  })
}

test "a release that's saved during a lookup isn't taken for a wrong clock" {
  with_server(() => {
    cy = release_town_and_closure()
    path = draft(cy, new_name)
    version = cy.get("{path}/review").json_at("version")

    // There are enough fetches that some wait for a turn, and time passes meanwhile.
    sim.set_max_delay(1s)
    _ = simulate(only: [], () => tasks.map_index(13, turn => {
      if turn == 12 {
        expect cy.post("{path}/release", version).status() == 201
      } else {
        expect not warns(cy.get(lookups.get(turn) else "/pages?since=1"))
      }
    }))
  })
}

test "a station that fetches while the clock runs ahead still gets a closure's pages" {
  with_server(() => {
    cy = hire("cy", :chief)
    release(cy, draft(cy, riverton.as_json()))
    var station = holding_of(cy, "S1")
    release(cy, draft(cy, bridge_works))

    move_clock(240h)
    station.fetch(cy)
    move_clock(-240h)
    station.fetch(cy)

    during_works = Clock.now() + 48h
    expect station.cards_at("harbor", during_works)
      == [served_page(cy, "harbor", during_works).card]
  })
}

test "releasing again once the clock is right withdraws pages for a closure that was dropped" {
  last_edit = each("\{}", `{"districts":{"hill":null}}`)
  with_server(() => {
    cy = hire("cy", :chief)
    path = draft(cy, riverton.as_json())

    // S1 only covers the hill while its road is closed.
    detour = `{"roads":{"track":{"from":"west","to":"hill","seconds":100}}}`
    for edits in [detour, bridge_works.replace("old-bridge", "hill-rd")] {
      expect cy.patch(path, edits).status() == 200
    }

    release(cy, path)
    var station = holding_of(cy, "S1")
    during_works = Clock.now() + 48h
    expect station.cards_at("hill", during_works).size == 1

    move_clock(240h)
    path_ahead = draft(cy, `{"closures":{"works":null}}`)
    expect cy.patch(path_ahead, last_edit).status() == 200
    release(cy, path_ahead)
    station.fetch(cy)

    move_clock(-240h)
    release(cy, draft(cy, "\{}"))
    station.fetch(cy)
    expect station.cards_at("hill", during_works) == []
  })
}
