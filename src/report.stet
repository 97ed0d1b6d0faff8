// What a chief needs to know about a new book before releasing it.
import json { Json }
import ./editions { Book, Page }
import ./plan { Id, Kind }
import ./rules

// The districts that get a new page at one time.
pub data Edition { from: Moment, districts: List<Id> }

pub data Shortage { district: Id, kind: Kind, from: Moment, until: Moment?, short_by: Int }

pub data Report {
  // Where and when the new book is shorter of timely vehicles than the released one.
  lost_coverage: List<Shortage> = [],
  shortages: List<Shortage> = [],
  removed_districts: List<Id> = [],
  editions: List<Edition> = [],
}

pub Report is Json

pub fn compare(released: Book, proposed: Book) -> Report {
  claim every district: Id, kind: Kind, at: Moment {
    if released.get(district) is some(before)
        and proposed.get(district) is some(after)
        and rules.is_loss(before, after, kind, at) {
      rules.is_reported(result.lost_coverage, district, kind, at)
    }
  }

  var report = Report {
    removed_districts: released.keys().filter(district => not proposed.has(district)).sorted(),
    editions: editions_of(proposed),
  }

  for district in proposed.keys().sorted() {
    for kind in Kind.all {
      before = shortages(district, kind, editions.pages_of(released, district))
      after = shortages(district, kind, editions.pages_of(proposed, district))
      for shortage in after {
        report.lost_coverage.append(shortage.parts_worse_than(before))
      }

      report.shortages.append(after)
    }
  }

  report
}

fn editions_of(book: Book) -> List<Edition> {
  var starts = Map<Moment, List<Id>>()
  for district, pages in book {
    for page in pages { starts.get_or_insert(page.from, []).push(district) }
  }

  starts
    .map((from, districts) => Edition { from, districts: districts.sorted() })
    .sorted_by(edition => edition.from)
}

// A shortage that runs on from one page to the next is listed once.
fn shortages(district: Id, kind: Kind, pages: [Page]) -> List<Shortage> {
  var found = List<Shortage>()
  for page in pages {
    short_by = page.card.lineup(kind).short_by
    if found.last() is some(last) and last.until == page.from and last.short_by == short_by {
      found[found.size - 1].until = page.until
    } else if short_by > 0 {
      found.push(Shortage { district, kind, from: page.from, until: page.until, short_by })
    }
  }

  found
}

// Cuts out the times at which one of `known`, which are in order of time, was at least as bad.
fn Shortage.parts_worse_than(self, known: [Shortage]) -> List<Shortage> {
  var parts = List<Shortage>(), from = @from
  for other in known {
    if other.short_by < @short_by or other.has_ended(from) { continue }
    if @has_ended(other.from) { break }
    if from < other.from { parts.push(Shortage { ..self, from, until: other.from }) }
    from = other.until else return parts
  }

  if not @has_ended(from) { parts.push(Shortage { ..self, from }) }
  parts
}

fn Shortage.has_ended(self, at: Moment) -> Bool { @until is some(until) and until <= at }
