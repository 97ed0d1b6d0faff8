// A release's mark tells a holder when a restore has lost the release that it has.
import random
import server/scenarios
import ../main { with_server }
import ../riverton { may }
import ./helpers/answers { is_told_to_start_over, served_page }
import ./helpers/holding { Holding }
import ./helpers/steps { Backup, back_up, draft, hire, release, release_town_and_closure, restore }
import ./helpers/town_edits { closing, new_name, town_with }

with scenarios

test "a mark is safe in a URL, and only matters beside a release's number" {
  with_server(() => {
    di = hire("di", :reader)
    before_any = di.get("/pages").text_at("mark")
    _ = release_town_and_closure()
    whole = di.get("/pages")
    for mark in [before_any, whole.text_at("mark")] {
      expect mark != "" and mark.percent_encode() == mark
    }

    expect di.get(each("/pages?mark=other", "/pages?since=0&mark=other")).body == whole.body
    expect is_told_to_start_over(di, "/pages?since=1&mark={whole.text_at("mark")}")
    expect di.get("/stations/S9/pages?since=2&mark={whole.text_at("mark")}").status() == 404
  })
}

test "a holder of a release that a restore lost has to start over, even once its number is reused" {
  with_server(() => {
    cy = release_town_and_closure()
    kept = cy.get("/stations/S1/pages").text_at("mark")
    backup = back_up()
    release(cy, draft(cy, new_name))
    lost = cy.get("/stations/S1/pages").text_at("mark")

    restore(backup)
    routes: List<Text> = ["/stations/S1/pages", "/pages", "/stations/S9/pages"]
    expect routes.all(route => is_told_to_start_over(cy, "{route}?since=3&mark={lost}"))
    release(cy, draft(cy, closing("mill-st", 10, 12)))
    expect routes.all(route => is_told_to_start_over(cy, "{route}?since=3&mark={lost}"))

    changed = cy.get("/stations/S1/pages?since=2&mark={kept}")
    expect changed.int_at("release") == 3 and changed.text_at("districts.0.district") == "harbor"
    expect not [kept, lost].has(changed.text_at("mark"))
    expect cy.get("/pages").text_at("mark") == changed.text_at("mark")
  })
}

test "whatever is restored, a holder has the served cards, and only starts over if it must" (
  seed: u64,
) {
  set_time_limit(120s)
  with_server(() => {
    cy = release_town_and_closure()
    var rng = random.new(seed)
    routes: List<Text> = ["/pages", "/stations/S2/pages"]
    var holders = routes.map(route => Holding { route, sends_mark: true })
    var made_in = [0, 0]  // The turn that made each holder's release.

    // The turns that made the releases which the server has, and those that each backup has.
    var history: List<Int> = [0], backups: List<(Backup, List<Int>)> = [(back_up(), history)]
    for turn in 1..=8 {
      if rng.below(3) == 0 {
        (files, saved) = backups[rng.below(backups.size)]
        restore(files)
        history = saved
      }

      if rng.below(3) > 0 {
        release(cy, draft(cy, town_with(plan => plan.roads["dock-rd"].seconds = 300 + turn)))
        history.push(turn)
        if rng.below(3) == 0 { backups.push((back_up(), history)) }
      }

      which = rng.below(2)
      edit holder = holders[which]
      starts_over = is_told_to_start_over(cy, holder.next_request())
      if starts_over { holder = Holding { route: routes[which], sends_mark: true } }
      holder.fetch(cy)
      for at in [may(2), may(9)] {
        expect holder.cards_at("harbor", at) == [served_page(cy, "harbor", at).card]
      }

      expect starts_over == not history.has(made_in[which])
      made_in[which] = history[history.size - 1]
    }
  })
}
