// What a chief needs to know about a new book before releasing it.
import json { Json }
import ./card { Lineup }
import ./editions { Book, Page, pages_of }
import ./interval { Interval }
import ./plan { Id, Kind }
import ./rules

// The districts that get a new page at one time.
pub data Edition { from: Moment, districts: List<Id> }

pub data Shortage { district: Id, kind: Kind, from: Moment, until: Moment?, short_by: Int }

pub data Report {
  // Where and when the new book covers a district worse than the released one. `short_by` is the
  // new card's, so it's 0 if that meets a relaxed requirement.
  lost_coverage: List<Shortage> = [],
  shortages: List<Shortage> = [],
  removed_districts: List<Id> = [],
  editions: List<Edition> = [],
}

pub Report is Json

pub fn compare(released: Book, proposed: Book) -> Report {
  claim every district: Id, kind: Kind {
    lists_losses(result.lost_coverage, released, proposed, district, kind)
  }

  var report = Report {
    removed_districts: released.keys().filter(district => not proposed.has(district)).sorted(),
    editions: editions_of(proposed),
  }

  districts = proposed.keys().sorted()
  for done, district in districts {
    invariant every each in districts[..done] {
      every kind: Kind {
        lists_losses(report.lost_coverage, released, proposed, each, kind)
      }
    }

    (before, after) = (pages_of(released, district), pages_of(proposed, district))
    for kinds_done, kind in Kind.all {
      invariant every each in districts[..done] {
        every other: Kind {
          lists_losses(report.lost_coverage, released, proposed, each, other)
        }
      }

      invariant every other in Kind.all[..kinds_done] {
        lists_losses(report.lost_coverage, released, proposed, district, other)
      }

      report.lost_coverage.append(losses(district, kind, before, after))
      report.shortages.append(shortages(district, kind, after))
    }
  }

  report
}

spec fn lists_losses(
  listed: [Shortage],
  released: Book,
  proposed: Book,
  district: Id,
  kind: Kind,
) -> Bool {
  every at: Moment {
    if released.get(district) is some(before)
        and proposed.get(district) is some(after)
        and rules.is_loss(before, after, kind, at) {
      rules.is_reported(listed, district, kind, at)
    }
  }
}

fn editions_of(book: Book) -> List<Edition> {
  var starts = Map<Moment, List<Id>>()
  for district, pages in book {
    for page in pages { starts.get_or_insert(page.from, []).push(district) }
  }

  starts
    .map((from, districts) => Edition { from, districts: districts.sorted() })
    .sorted_by(edition => edition.from)
}

fn shortages(district: Id, kind: Kind, pages: [Page]) -> List<Shortage> {
  entries = pages.map(page => entry_for(district, kind, page, page.interval()))
  joined(entries.filter(entry => entry.short_by > 0))
}

fn entry_for(district: Id, kind: Kind, page: Page, during: Interval) -> Shortage {
  short_by = page.card.lineup(kind).short_by
  Shortage { district, kind, from: during.from, until: during.until, short_by }
}

fn losses(district: Id, kind: Kind, released: [Page], proposed: [Page]) -> List<Shortage> {
  claim every at: Moment {
    if rules.is_loss(released, proposed, kind, at) { rules.is_reported(result, district, kind, at) }
  }

  joined(proposed.flat_map(page => losses_on(district, kind, released, page)))
}

// The times at which one new page is worse than the released ones.
fn losses_on(district: Id, kind: Kind, released: [Page], page: Page) -> List<Shortage> {
  claim are_about(result, district, kind)
  claim every at: Moment {
    if rules.is_loss(released, [page], kind, at) { rules.is_reported(result, district, kind, at) }
  }

  lineup = page.card.lineup(kind)
  var found = released.filter_map(was => {
    shared_time = try page.interval().overlap(was.interval())
    before = was.card.lineup(kind)
    is_worse = lineup.short_by > before.short_by or is_later(before, lineup)
    if is_worse { entry_for(district, kind, page, shared_time) } else { none }
  })

  // A new district has no released pages, and they begin later if the clock has been set back.
  // Until they do, any shortage is a loss, and dispatchers are shown the first of them.
  unreleased = Interval { from: page.from, until: released.first()?.from }
  if page.interval().overlap(unreleased) is some(early)
      and (lineup.short_by > 0
        or (released.first() is some(first) and is_later(first.card.lineup(kind), lineup))) {
    found.insert(0, entry_for(district, kind, page, early))
  }

  found
}

// Whether one of the vehicles that were required is over the released limit, and later than its
// partner on the released card. They're paired off fastest first.
fn is_later(released: Lineup, proposed: Lineup) -> Bool {
  claim if rules.keeps_waiting(released, proposed) { result }

  need = released.need
  times = top_times(proposed, need.required)
  partners = top_times(released, need.required)
  for place, partner in partners {
    seconds = times.get(place) else return true  // A missing vehicle is later than any time.
    if seconds > need.within_seconds and seconds > partner { return true }
  }

  // So by any time from the limit on, at least as many have arrived.
  prove every limit: Int {
    if limit >= need.within_seconds {
      times.count(each => each <= limit) >= partners.count(each => each <= limit)
    }
  } by {
    as_many_arrive(times, partners, limit)
  }

  false
}

spec fn keeps_up(times: [Int], partners: [Int], limit: Int) -> Bool {
  times.size >= partners.size
    and every place, partner in partners { times[place] <= max(partner, limit) }
}

proof fn as_many_arrive(times: [Int], partners: [Int], limit: Int) {
  require keeps_up(times, partners, limit)
  claim times.count(each => each <= limit) >= partners.count(each => each <= limit)

  if partners.size > 0 { as_many_arrive(times[1..], partners[1..], limit) }
}

fn top_times(lineup: Lineup, count: Size) -> List<Int> {
  claim every limit: Int {
    result.count(each => each <= limit) == rules.arrived(lineup.vehicles, count, limit)
  }

  lineup.vehicles.first_items(count).map(entry => entry.seconds).sorted()
}

// An entry that runs on into the next, with the same `short_by`, is listed once.
fn joined(entries: [Shortage]) -> List<Shortage> {
  claim every district: Id, kind: Kind, at: Moment {
    if are_about(entries, district, kind) and rules.is_reported(entries, district, kind, at) {
      rules.is_reported(result, district, kind, at)
    }
  }

  var found = List<Shortage>()
  for done, entry in entries {
    invariant every district: Id, kind: Kind, at: Moment {
      if are_about(entries, district, kind) {
        are_about(found, district, kind)
          and if rules.is_reported(entries[..done], district, kind, at) {
            rules.is_reported(found, district, kind, at)
          }
      }
    }

    if found.last() is some(last) and last.until == entry.from and last.short_by == entry.short_by {
      found[found.size - 1].until = entry.until
    } else {
      found.push(entry)
    }
  }

  found
}

// Each is for that district and kind, and lasts for some time.
spec fn are_about(entries: [Shortage], district: Id, kind: Kind) -> Bool {
  every each in entries {
    each.district == district
      and each.kind == kind
      and rules.is_during(each.from, each.from, each.until)
  }
}
