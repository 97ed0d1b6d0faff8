import random
import ./plan { Plan }
import ./random_towns
import ./riverton { closure, hour, town }

fn book_of(plan: Plan) -> Book { editions.calculate(plan, hour(0)) }

fn bridge_closed(from_hour: Int, until_hour: Int?) -> Book {
  var plan = town()
  plan.closures["works"] = closure("old-bridge", from_hour, until_hour)
  book_of(plan)
}

fn harbor_short(from: Int, until: Int?) -> Shortage {
  Shortage {
    district: "harbor",
    kind: :engine,
    from: hour(from),
    until: until.map(hour),
    short_by: 1,
  }
}

test "a closure's report has its editions, and the district that loses coverage" {
  report = compare(book_of(town()), bridge_closed(2, 5))
  expect report.lost_coverage == [harbor_short(2, 5)] and report.shortages == report.lost_coverage
  expect report.editions == [
    Edition { from: hour(0), districts: ["harbor", "hill"] },
    Edition { from: hour(2), districts: ["harbor"] },
    Edition { from: hour(5), districts: ["harbor"] },
  ]
}

test "only the new part of a shortage is a loss" {
  report = compare(bridge_closed(2, 5), bridge_closed(1, none))
  expect report.shortages == [harbor_short(1, none)]
  expect report.lost_coverage == [harbor_short(1, 2), harbor_short(5, none)]
}

expect compare(book_of(town()), Map()).removed_districts == ["harbor", "hill"]

fn short_by(book: Book, district: Id, kind: Kind, at: Moment) -> Int {
  page = editions.pages_of(book, district).first_where(each => each.is_in_force(at))
    else panic("a page is always in force")
  page.card.lineup(kind).short_by
}

fn reported(listed: [Shortage], district: Id, kind: Kind, at: Moment) -> List<Int> {
  listed
    .filter(each => each.district == district and each.kind == kind)
    .filter(each => each.from <= at and not each.has_ended(at))
    .map(each => each.short_by)
}

test "a report agrees with the two books hour by hour" (seed: u64) {
  var rng = random.new(seed)
  (released, proposed) =
    (book_of(random_towns.town(edit rng)), book_of(random_towns.town(edit rng)))
  report = compare(released, proposed)
  for district in proposed.keys() {
    for kind in Kind.all {
      for number in 0..=random_towns.last_hour {
        at = hour(number)
        (before, after) =
          (short_by(released, district, kind, at), short_by(proposed, district, kind, at))
        expect reported(report.shortages, district, kind, at) == [after].filter(n => n > 0)
        expect reported(report.lost_coverage, district, kind, at) == [after].filter(n => n > before)
      }
    }
  }
}
