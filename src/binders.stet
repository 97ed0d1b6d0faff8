// Works out which pages a station, or the dispatchers, have to replace to be up to date.
import json { Json }
import ./editions { Book, Page, pages_of }
import ./plan { Id }
import ./rules

// The dispatchers hold every page, and a station holds those that list one of its vehicles.
pub type Holder = dispatch | station(Id)

// Replaces all of a holder's pages for one district. If there are no pages, it withdraws them.
pub data Replacement { district: Id, pages: List<Page> }
pub Replacement is Json

pub fn replacements(holder: Holder, filed: Book, latest: Book, now: Moment) -> List<Replacement> {
  claim every district: Id, held: List<Page> {
    if rules.is_up_to_date(holder, held, filed.get(district) else [], now) {
      rules.is_up_to_date(
        holder,
        rules.after_filing(held, district, result),
        latest.get(district) else [],
        now,
      )
    }
  }

  districts = latest.keys() + filed.keys().filter(district => not latest.has(district))
  in_order = districts.sorted()
  prove every district: Id {
    in_order.has(district) or not (latest.has(district) or filed.has(district))
  }

  in_order.filter_map(district => holder.replacement(district, filed, latest, now))
}

// From now on, the same cards concern the holder in both.
spec fn is_unchanged(holder: Holder, filed: [Page], latest: [Page], now: Moment) -> Bool {
  every at: Moment {
    if now <= at {
      rules.cards_at(filed, at).filter(card => rules.concerns(holder, card))
        == rules.cards_at(latest, at).filter(card => rules.concerns(holder, card))
    }
  }
}

fn Holder.replacement(self, district: Id, filed: Book, latest: Book, now: Moment) -> Replacement? {
  claim if result is some(sent) {
    sent.district == district
      and rules.is_up_to_date(self, sent.pages, latest.get(district) else [], now)
  } else {
    is_unchanged(self, filed.get(district) else [], latest.get(district) else [], now)
  }

  pages = @share(pages_of(latest, district), now)
  if pages == @share(pages_of(filed, district), now) { return none }
  Replacement { district, pages }
}

// The holder's pages from now on. What's past is cut off, so that it doesn't count as a change.
fn Holder.share(self, pages: [Page], now: Moment) -> List<Page> {
  claim rules.is_up_to_date(self, result, pages, now)

  var kept = List<Page>()
  for done, page in pages {
    invariant rules.is_up_to_date(self, kept, pages[..done], now)

    if @holds(page) and not page.has_ended(now) {
      kept.push(Page { ..page, from: max(page.from, now) })
    }
  }

  kept
}

fn Holder.holds(self, page: Page) -> Bool {
  claim result == rules.concerns(self, page.card)

  match self {
    :dispatch => true
    :station(id) => page.card.lists_station(id)
  }
}
