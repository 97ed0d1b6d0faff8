import random
import ./editions { cards_at }
import ./model
import ./plan { Plan }
import ./random_towns
import ./riverton { closure, hour, town }

fn released_at(hour_number: Int, plan: Plan) -> Released {
  Released { book: editions.calculate(plan, hour(hour_number)), from: hour(hour_number) }
}

// Describes what a holder is sent if a road closes from hour 2, as in "harbor: 3" for three pages.
fn sent(holder: Holder, road: Id, until_hour: Int?, release_hour: Int = 1) -> List<Text> {
  var plan = town()
  plan.closures["works"] = closure(road, hour(2), until_hour.map(hour))
  replacements(holder, released_at(0, town()), released_at(release_hour, plan))
    .map(each => "{each.district}: {each.pages.size}")
}

test "a station gets the changed pages that list it, with the one for after the closure" {
  expect sent(:station("S2"), "old-bridge", 5) == ["harbor: 3"]
  expect sent(:station("S1"), "hill-rd", 5) == []
  expect sent(:station("S2"), "hill-rd", 5) == ["hill: 2"]
  expect sent(:dispatch, "hill-rd", 5) == ["hill: 3"]
}

test "a station that no longer covers a district is told to withdraw its pages" {
  expect sent(:station("S2"), "hill-rd", none, release_hour: 2) == ["hill: 0"]
}

test "a closure that's over by the release changes no page" {
  expect sent(:dispatch, "old-bridge", 5, release_hour: 5) == []
}

test "a station that files what it's sent has the right cards, even if it skips releases" (
  seed: u64,
) {
  var rng = random.new(seed)
  var plan = random_towns.town(edit rng), binder: Book = Map()
  var filed = Released { book: Map(), from: hour(0) }
  for turn in 0..6 {
    now = if rng.below(4) == 0 { rng.below(9) } else { turn }  // The clock is sometimes wrong.
    plan.closures["c{rng.below(4)}"] = random_towns.any_closure(edit rng, plan)
    if turn == 4 { _ = plan.districts.swap_remove("d2") }
    latest = released_at(now, plan)
    if rng.below(3) == 0 { continue }

    for each in replacements(:station("s0"), filed, latest) { binder[each.district] = each.pages }

    filed = latest

    for district in ["d0", "d1", "d2"] {
      for later in now..=random_towns.last_hour {
        wanted = cards_at(latest.book, district, hour(later))
          .filter(card => { model.is_for_station(plan, "s0", hour(later), card) })

        expect cards_at(binder, district, hour(later)) == wanted
      }
    }
  }
}
