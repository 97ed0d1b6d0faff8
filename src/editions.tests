import random
import ./card { Lineup }
import ./model
import ./plan { Kind }
import ./random_towns
import ./riverton { closure, exception, hour, move, outage, town }

// The cards that are in force for a district at that time.
pub fn cards_at(book: Book, district: Id, at: Moment) -> List<Card> {
  pages_of(book, district).filter(page => page.interval().includes(at)).map(page => page.card)
}

// Describes each page by its hours and its engines, as in "0-2: E1 E2".
fn outline(plan: Plan, district: Id) -> List<Text> {
  book = calculate(plan, hour(0))
  pages = book.get(district) else panic("the town has that district")
  pages.map(page => {
    until = page.until.map(at => "{at.seconds() / 3600}") else ""
    engines = page.card.engines.vehicles.map(entry => entry.vehicle).join(" ")
    "{page.from.seconds() / 3600}-{until}: {engines}"
  })
}

test "a closure gives new pages only to the districts that it affects" {
  var plan = town()
  plan.closures["works"] = closure("old-bridge", hour(2), hour(5))
  expect outline(plan, "harbor") == ["0-2: E1 E2", "2-5: E2 E1", "5-: E1 E2"]
  expect outline(plan, "hill") == ["0-: E2"]
}

test "a road stays closed through closures that overlap or touch" {
  var plan = town()
  plan.closures["later"] = closure("old-bridge", hour(each(3, 5)), hour(8))
  plan.closures["begun"] = closure("old-bridge", hour(each(-1, 0)), hour(5))
  plan.closures["over"] = closure("dock-rd", hour(-9), hour(0))
  expect outline(plan, "harbor") == ["0-8: E2 E1", "8-: E1 E2"]
}

test "a closure with no end stays in force, however far off it starts" {
  var plan = town()
  plan.closures["demolition"] = closure("old-bridge", hour(9_000_000), none)
  expect outline(plan, "harbor") == ["0-9000000: E1 E2", "9000000-: E2 E1"]
}

test "an exception comes back when its vehicle can get through again" {
  var plan = town()
  plan.exceptions["foam"] = exception("hill", "E1", 1)
  plan.closures["a"] = closure("mill-st", hour(1), hour(3))
  plan.closures["b"] = closure("ring-rd", hour(2), hour(4))
  expect outline(plan, "hill") == ["0-2: E1", "2-3: E2", "3-4: E1", "4-: E1"]
}

test "an outage gives a new page only when a card changes" {
  var plan = town()
  plan.outages["a"] = outage("E1", hour(2), hour(5))
  plan.outages["b"] = outage("E1", hour(each(3, 5)), hour(8))
  expect outline(plan, "harbor") == ["0-2: E1 E2", "2-8: E2", "8-: E1 E2"]
  expect outline(plan, "hill") == ["0-: E2"]
}

test "a move gives a new page only when a card changes, and none if it's to its own station" {
  var plan = town()
  plan.moves["away"] = move("E2", "S1", hour(2), hour(5))
  plan.moves["home"] = move("E2", "S2", hour(6), hour(8))
  plan.moves["ladder"] = move("L1", "S2", hour(3), hour(4))
  expect outline(plan, "hill") == ["0-2: E2", "2-5: E1", "5-: E2"]
}

expect calculate(town(), hour(0), max_bytes: 500) fails TooLarge {}

test "the reasons for outages count toward a book's size" {
  var plan = town()
  plan.outages["o"] = outage("E2", hour(0), none)
  expect calculate(plan, hour(0), max_bytes: 1_500).size == 2
  plan.outages["o"].reason = "x".repeat(500)
  expect calculate(plan, hour(0), max_bytes: 1_500) fails TooLarge {}
}

test "a limit on backups counts toward a book's size" {
  var plan = town()
  bytes = calculate(plan, hour(0)).values().sum(pages => pages[0].card.rough_bytes())
  expect calculate(plan, hour(0), max_bytes: bytes).size == 2
  plan.districts["hill"].engines.backups_within_seconds = 86_400
  expect calculate(plan, hour(0), max_bytes: bytes) fails TooLarge {}
}

test "at any time a district has one page in force, and it agrees with the model" (seed: u64) {
  var rng = random.new(seed)
  plan = random_towns.town(edit rng)
  book = calculate(plan, hour(0))
  expect book.keys() == plan.districts.keys()

  for district, pages in book {
    for number in 0..=random_towns.last_hour {
      for at in [hour(number), hour(number + 1) - 1ms] {
        in_force = pages.filter(page => page.interval().includes(at))
        expect in_force.size == 1
        model.check_card(plan, district, at, in_force[0].card)
      }
    }
  }
}

test "limits on backups change no required place or flag, and lose no exception" (seed: u64) {
  var rng = random.new(seed)
  plan = random_towns.town(edit rng)
  var unlimited = copy plan
  for _, edit district in unlimited.districts {
    (district.engines.backups_within_seconds, district.ladders.backups_within_seconds) =
      (none, none)
  }

  for number in 0..=random_towns.last_hour {
    (book, usual_book) = (calculate(plan, hour(number)), calculate(unlimited, hour(number)))
    for district, pages in book {
      (card, usual) = (pages[0].card, usual_book[district][0].card)
      expect card.is_short == usual.is_short
      for kind in Kind.all {
        (lineup, was) = (card.lineup(kind), usual.lineup(kind))
        required = was.need.required
        expect lineup.vehicles.first_items(required) == was.vehicles.first_items(required)
        expect exceptions_shown(lineup) == exceptions_shown(was)
        if lineup.need.backups_within_seconds is none { expect lineup == was }
      }
    }
  }
}

// The vehicles whose exceptions are applied or suspended.
fn exceptions_shown(lineup: Lineup) -> List<Id> {
  applied = lineup.vehicles.filter(entry => entry.exception is not none).map(entry => entry.vehicle)
  (applied + lineup.suspended_exceptions.map(each => each.vehicle)).sorted()
}
