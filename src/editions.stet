// Calculates every district's pages, from one moment onward. A new edition takes over whenever a
// closure starts or ends, and gives a page to each district whose card it changes.
import json { Json }
import ./card { Card }
import ./fleet
import ./plan { Id, Plan }

// A card, and when it's in force: from `from` up to but not including `until`.
pub data Page { from: Moment, until: Moment?, card: Card }
pub Page is Json

pub fn Page.has_ended(self, at: Moment) -> Bool { @until is some(until) and until <= at }

pub fn Page.is_in_force(self, at: Moment) -> Bool { @from <= at and not @has_ended(at) }

// Each district's pages, in order of time.
pub type Book = Map<Id, List<Page>>

// A district that isn't in the book has no pages.
pub fn pages_of(book: Book, district: Id) -> [Page] {
  if book.get(district) is some(pages) { pages } else { [] }
}

// Keeps a book small enough to save in one change, and to send in one reply.
const max_book_bytes = 32_000_000

pub data TooLarge {}

// The plan mustn't have any of the problems that `problems.find` looks for.
pub fn calculate(plan: Plan, start: Moment, max_bytes: Int = max_book_bytes) -> Book {
  var book: Book = Map(), from = start, bytes_left = max_bytes
  loop {
    until = plan.next_change(from)
    (engines, ladders) = (fleet.survey(plan, :engine, from), fleet.survey(plan, :ladder, from))
    for id, district in plan.districts {
      exceptions = plan.exceptions_in(id)
      card = Card(
        district.name,
        engines.lineup(district, exceptions),
        ladders.lineup(district, exceptions),
      )
      bytes_left -= add_page(edit book.get_or_insert(id, []), Page { from, until, card })
      if bytes_left < 0 { fail TooLarge {} }
    }

    from = until else return book
  }
}

// If the card hasn't changed, the last page just stays in force for longer. Returns about how many
// bytes were added.
fn add_page(edit pages: List<Page>, take page: Page) -> Int {
  if pages.last() is some(last) and last.card == page.card {
    pages[pages.size - 1].until = page.until
    return 0
  }

  bytes = page.card.rough_bytes()
  pages.push(page)
  bytes
}
