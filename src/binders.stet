// Works out which pages a station, or the dispatchers, have to replace to be up to date.
import json { Json }
import ./editions { Book, Page, pages_of }
import ./plan { Id }
import ./rules

// The dispatchers hold every page, and a station holds those that list one of its own vehicles,
// wherever that is, or one that has been moved to it.
pub type Holder = dispatch | station(Id)

// Replaces all of a holder's pages for one district. If there are no pages, it withdraws them.
pub data Replacement { district: Id, pages: List<Page> }
pub Replacement is Json

pub fn Replacement.rough_bytes(self) -> Int { @pages.sum(page => page.card.rough_bytes()) }

// A release's pages, and its time.
pub data Released { book: Book, from: Moment }

// This doesn't go by the clock. If that ran ahead, pages that were still to come would look as if
// they had ended, and the holder would never be sent them.
pub fn replacements(holder: Holder, filed: Released, latest: Released) -> List<Replacement> {
  claim every district: Id, held: List<Page> {
    if rules.has_filed(holder, held, filed.book.get(district), filed.from) {
      now_held = rules.after_filing(held, district, result)
      rules.has_filed(holder, now_held, latest.book.get(district), latest.from)
    }
  }

  removed = filed.book.keys().filter(district => not latest.book.has(district))
  in_order = (latest.book.keys() + removed).sorted()
  prove every district: Id {
    in_order.has(district) or not (latest.book.has(district) or filed.book.has(district))
  }

  in_order.filter_map(district => holder.replacement(district, filed, latest))
}

// From that time on, the same cards concern the holder in both.
spec fn is_unchanged(holder: Holder, filed: [Page], latest: [Page], from: Moment) -> Bool {
  every at: Moment {
    if from <= at {
      rules.cards_at(filed, at).filter(card => rules.concerns(holder, card))
        == rules.cards_at(latest, at).filter(card => rules.concerns(holder, card))
    }
  }
}

fn Holder.replacement(self, district: Id, filed: Released, latest: Released) -> Replacement? {
  claim if result is some(sent) {
    sent.district == district
      and rules.has_filed(self, sent.pages, latest.book.get(district), latest.from)
  } else {
    filed.from <= latest.from
      and latest.book.get(district) is some(pages)
      and is_unchanged(self, filed.book.get(district) else [], pages, latest.from)
  }

  // Any holder may have its pages from an earlier release, and no later one will mention it.
  released = latest.book.get(district) else return Replacement { district, pages: [] }
  pages = @share(released, latest.from)

  // If the clock was set back between the two, there's no telling what the holder has for that
  // time.
  is_known = filed.from <= latest.from
  if is_known and pages == @share(pages_of(filed.book, district), latest.from) { return none }
  Replacement { district, pages }
}

// The holder's pages from `start` on. What's earlier is cut off, so that it doesn't count as a
// change.
fn Holder.share(self, pages: [Page], start: Moment) -> List<Page> {
  claim rules.is_up_to_date(self, result, pages, start)

  var kept = List<Page>()
  for done, page in pages {
    invariant rules.is_up_to_date(self, kept, pages[..done], start)

    if @holds(page) and not page.interval().has_ended(start) {
      kept.push(Page { ..page, from: max(page.from, start) })
    }
  }

  kept
}

fn Holder.holds(self, page: Page) -> Bool {
  claim result == rules.concerns(self, page.card)

  match self {
    :dispatch => true
    :station(id) => page.card.lists_station(id)
  }
}
