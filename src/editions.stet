// Calculates every district's pages, from one moment onward. A new edition takes over whenever a
// closure, an outage or a move starts or ends, and gives a page to each district whose card it
// changes.
import json { Json }
import ./card { Card }
import ./fleet { Fleet }
import ./interval { Interval }
import ./plan { District, Id, Plan }
import ./rules

// A card, and when it's in force: from `from` up to but not including `until`. The card is frozen
// so that replies and the store share it with its book, and don't each hold a copy.
pub data Page { from: Moment, until: Moment?, card: Frozen<Card> }
pub Page is Json

pub fn Page.interval(self) -> Interval { Interval { from: @from, until: @until } }

// Each district's pages, in order of time.
pub type Book = Map<Id, List<Page>>

// A district that isn't in the book has no pages.
pub fn pages_of(book: Book, district: Id) -> [Page] {
  if book.get(district) is some(pages) { pages } else { [] }
}

// Keeps a book small enough to save in one change, and to send in one reply.
pub const max_book_bytes = 32_000_000

pub data TooLarge {}

spec fn keeps_rules(plan: Plan, book: Book) -> Bool {
  every id, pages in book {
    plan.districts.has(id) and every page in pages { rules.keeps_all(plan, id, page) }
  }
}

spec fn spans(book: Book, district: Id, from: Moment, until: Moment?) -> Bool {
  if book.get(district) is some(pages) { rules.span(pages, from, until) } else { until == from }
}

// The book has right pages for each of the plan's districts from `from` onward, and no others.
pub spec fn is_book_of(plan: Plan, book: Book, from: Moment) -> Bool {
  every id: Id {
    if book.get(id) is some(pages) {
      rules.are_pages_of(plan, id, pages, from)
    } else {
      not plan.districts.has(id)
    }
  }
}

// The plan mustn't have any of the problems that `problems.find` looks for.
pub fn calculate(plan: Plan, start: Moment, max_bytes: Int = max_book_bytes) -> Book {
  proved require rules.exceptions_fit(plan) and rules.moves_fit(plan)
  claim if succeeds { keeps_rules(plan, result) }
  claim if succeeds {
    every id, _ in plan.districts { spans(result, id, start, none) }
  }

  claim if succeeds { is_book_of(plan, result, start) }

  var book: Book = Map(), from = start, bytes_left = max_bytes
  loop {
    invariant keeps_rules(plan, book)
    invariant every id, _ in plan.districts { spans(book, id, start, from) }

    period = period_from(plan, from)
    for id, district in plan.districts {
      invariant keeps_rules(plan, book)
      invariant every each, _ in plan.districts {
        spans(book, each, start, if _rest.has(each) { from } else { period.until })
      }

      bytes_left -= add_page(edit book.get_or_insert(id, []), period.page(plan, id, district))
      if bytes_left < 0 { fail TooLarge {} }
    }

    from = period.until else return book
  }
}

// A time during which nothing starts or ends.
type Period { from: Moment, until: Moment?, engines: Fleet, ladders: Fleet }

spec fn Period.is_from(self, plan: Plan) -> Bool {
  @engines.kind is :engine and @ladders.kind is :ladder and every at: Moment {
    if rules.is_during(at, @from, @until) {
      @engines.is_from(plan, at) and @ladders.is_from(plan, at)
    }
  }
}

fn period_from(plan: Plan, from: Moment) -> Period {
  proved require rules.moves_fit(plan)
  claim result.is_from(plan)
  claim result.from == from and rules.is_during(from, from, result.until)

  until = plan.next_change(from)
  (engines, ladders) = (fleet.survey(plan, :engine, from), fleet.survey(plan, :ladder, from))

  // Nothing starts or ends during the period, so what's found at its start holds for all of it.
  prove every at: Moment {
    if rules.is_during(at, from, until) { engines.is_from(plan, at) and ladders.is_from(plan, at) }
  } by {
    rules.same_roads_are_closed(plan, from, until, at)
  }

  Period { from, until, engines, ladders }
}

fn Period.page(self, plan: Plan, id: Id, district: District) -> Page {
  proved require @is_from(plan) and rules.is_during(@from, @from, @until)
  proved require plan.districts.get(id) == district and rules.exceptions_fit(plan)
  claim rules.keeps_all(plan, id, result)
  claim result.from == @from and result.until == @until

  exceptions = plan.exceptions_in(id)
  card = Card(
    district.name,
    @engines.lineup(district, exceptions),
    @ladders.lineup(district, exceptions),
  )

  Page { from: @from, until: @until, card: Frozen.of(card) }
}

// If the card hasn't changed, the last page just stays in force for longer. Returns about how many
// bytes were added.
fn add_page(edit pages: List<Page>, take page: Page) -> Int {
  claim every plan: Plan, id: Id {
    if rules.keeps_all(plan, id, old page)
        and (every each in old pages { rules.keeps_all(plan, id, each) }) {
      every each in pages { rules.keeps_all(plan, id, each) }
    }
  }

  claim every start: Moment {
    if rules.span(old pages, start, old page.from)
        and rules.is_during(old page.from, old page.from, old page.until) {
      rules.span(pages, start, old page.until)
    }
  }

  if pages.last() is some(last) and last.until == page.from and last.card == page.card {
    pages[pages.size - 1].until = page.until
    return 0
  }

  bytes = page.card.rough_bytes()
  pages.push(page)
  bytes
}
