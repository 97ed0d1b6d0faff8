// Works out which pages a station, or the dispatchers, have to replace to be up to date.
import json { Json }
import ./editions { Book, Page, pages_of }
import ./plan { Id }

// The dispatchers hold every page, and a station holds those that list one of its vehicles.
pub type Holder = dispatch | station(Id)

// Replaces all of a holder's pages for one district. If there are no pages, it withdraws them.
pub data Replacement { district: Id, pages: List<Page> }
pub Replacement is Json

pub fn replacements(holder: Holder, filed: Book, latest: Book, now: Moment) -> List<Replacement> {
  districts = latest.keys() + filed.keys().filter(district => not latest.has(district))
  districts.sorted().filter_map(district => {
    pages = holder.share(pages_of(latest, district), now)
    if pages == holder.share(pages_of(filed, district), now) { return none }
    Replacement { district, pages }
  })
}

// The holder's pages from now on. What's past is cut off, so that it doesn't count as a change.
fn Holder.share(self, pages: [Page], now: Moment) -> List<Page> {
  pages
    .filter(page => @holds(page) and not page.has_ended(now))
    .map(page => Page { ..page, from: max(page.from, now) })
}

fn Holder.holds(self, page: Page) -> Bool {
  match self {
    :dispatch => true
    :station(id) => page.card.lists_station(id)
  }
}
