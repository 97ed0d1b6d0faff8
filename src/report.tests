import random
import ./card { Lineup }
import ./plan { Plan }
import ./random_towns
import ./riverton { closure, hour, town }

fn book_of(plan: Plan) -> Book { editions.calculate(plan, hour(0)) }

fn bridge_closed(from_hour: Int, until_hour: Int?) -> Book {
  var plan = town()
  plan.closures["works"] = closure("old-bridge", hour(from_hour), until_hour.map(hour))
  book_of(plan)
}

fn harbor_short(from: Int, until: Int?) -> Shortage {
  Shortage {
    district: "harbor",
    kind: :engine,
    from: hour(from),
    until: until.map(hour),
    short_by: 1,
  }
}

test "a closure's report has its editions, and the district that loses coverage" {
  report = compare(book_of(town()), bridge_closed(2, 5))
  expect report.lost_coverage == [harbor_short(2, 5)] and report.shortages == report.lost_coverage
  expect report.editions == [
    Edition { from: hour(0), districts: ["harbor", "hill"] },
    Edition { from: hour(2), districts: ["harbor"] },
    Edition { from: hour(5), districts: ["harbor"] },
  ]
}

test "only the new part of a shortage is a loss" {
  report = compare(bridge_closed(2, 5), bridge_closed(1, none))
  expect report.shortages == [harbor_short(1, none)]
  expect report.lost_coverage == [harbor_short(1, 2), harbor_short(5, none)]
}

test "if the clock has been set back, a draft is judged by the card that dispatchers are shown" {
  var slower = town()
  slower.roads["hill-rd"].seconds = 500
  slower.districts["hill"].engines.within_seconds = 600
  expect compare(editions.calculate(town(), hour(5)), book_of(slower)).lost_coverage
    == [Shortage { district: "hill", kind: :engine, from: hour(0), until: none, short_by: 0 }]
}

expect compare(book_of(town()), Map()).removed_districts == ["harbor", "hill"]

// If the pages begin later, the first is the one that dispatchers are shown meanwhile.
fn lineup_at(pages: [Page], kind: Kind, at: Moment) -> Lineup? {
  page = try pages.first_where(each => not each.interval().has_ended(at))
  page.card.lineup(kind)
}

fn short_by(pages: [Page], kind: Kind, at: Moment) -> Int {
  pages.first_where(each => each.interval().includes(at))?.card.lineup(kind).short_by else 0
}

// The times of a card's top vehicles, fastest first. A missing one takes longer than any.
fn times_sent(lineup: Lineup, count: Int) -> List<Int> {
  List.filled_by(count, place => lineup.vehicles.get(place)?.seconds else Int.max_value()).sorted()
}

fn is_loss(released: [Page], proposed: [Page], kind: Kind, at: Moment) -> Bool {
  if short_by(proposed, kind, at) > short_by(released, kind, at) { return true }
  before = lineup_at(released, kind, at) else return false
  after = lineup_at(proposed, kind, at) else return false
  partners = times_sent(before, before.need.required)
  for place, seconds in times_sent(after, before.need.required) {
    if seconds > before.need.within_seconds and seconds > partners[place] { return true }
  }

  false
}

// An entry for each run of hours that are to be listed and have the same `short_by`.
fn hour_by_hour(book: Book, is_listed: fn(Id, Kind, Moment) -> Bool) -> List<Shortage> {
  var entries = List<Shortage>()
  for district in book.keys().sorted() {
    for kind in Kind.all {
      var running: Int? = none
      for number in 0..=random_towns.last_hour {
        from = hour(number)
        short = short_by(editions.pages_of(book, district), kind, from)
        wanted: Int? = if is_listed(district, kind, from) { short } else { none }
        if wanted == running { continue }
        if running is not none { entries[entries.size - 1].until = from }
        if wanted is not none {
          entries.push(Shortage { district, kind, from, until: none, short_by: short })
        }

        running = wanted
      }
    }
  }

  entries
}

test "a report agrees with the two books hour by hour" (seed: u64) {
  var rng = random.new(seed)
  var plan = random_towns.town(edit rng)
  draft = if rng.below(2) == 0 {
    random_towns.town(edit rng)
  } else {
    random_towns.amended(edit rng, plan)
  }

  // Sometimes a district is new, or the clock has been set back since the release.
  if rng.below(4) == 0 {
    _ = plan.districts.swap_remove("d1")
    plan.exceptions.retain((_, exception) => exception.district != "d1")
  }

  released = editions.calculate(plan, hour(if rng.below(4) == 0 { rng.below(6) } else { 0 }))
  proposed = book_of(draft)
  report = compare(released, proposed)
  expect report.shortages == hour_by_hour(proposed, (district, kind, at) => {
    short_by(editions.pages_of(proposed, district), kind, at) > 0
  })

  expect report.lost_coverage == hour_by_hour(proposed, (district, kind, at) => {
    is_loss(editions.pages_of(released, district), editions.pages_of(proposed, district), kind, at)
  })
}
