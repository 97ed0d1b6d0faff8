// A station or the dispatchers, who fetch their changed pages and file them.
import json
import server/scenarios { TestClient }
import ../../binders { Replacement }
import ../../card { Card }
import ../../editions { Book }
import ../../plan { Id }

// What a holder keeps between fetches. It only sends its mark back if `sends_mark` is set.
pub data Holding {
  route: Text,
  sends_mark: Bool = false,
  binder: Book = Map(),
  since: Int = 0,
  mark: Text = "",
}

// A station that has just fetched all of its pages.
pub fn holding_of(reader: TestClient, station: Id) -> Holding {
  var holding = Holding { route: "/stations/{station}/pages" }
  holding.fetch(reader)
  holding
}

pub fn Holding.next_request(self) -> Text {
  if @sends_mark { "{@route}?since={@since}&mark={@mark}" } else { "{@route}?since={@since}" }
}

// Fails the scene if it's refused.
pub fn Holding.fetch(edit self, reader: TestClient) {
  reply = reader.get(@next_request())
  for each in json.decode<List<Replacement>>(reply.json_at("districts")) {
    @binder[each.district] = each.pages
  }

  (@since, @mark) = (reply.int_at("release"), reply.text_at("mark"))
}

pub fn Holding.cards_at(self, district: Id, at: Moment) -> List<Card> {
  editions.cards_at(@binder, district, at)
}
