// Reads back what the server answers, and describes what several subjects' scenes expect of it.
import json
import server/scenarios { TestClient }
import ../../card { Card }
import ../../editions { Page }
import ../../plan { Id, Section }
import ../../problems { Problem }
import ../../report { Report, Shortage }
import ../../riverton { may }
import ./holding { holding_of }
import ./steps { draft }

pub fn served_page(reader: TestClient, district: Id, at: Moment) -> Page {
  json.decode<Page>(reader.get("/districts/{district}/card?at={at}").json_at("page"))
}

// The card at 06:00 on that day of May.
pub fn card_on(reader: TestClient, district: Id, day: Int) -> Card {
  served_page(reader, district, may(day)).card
}

// Describes a card's engines, as in "E1 120, E2 300".
pub fn engines_of(card: Card) -> Text {
  card.engines.vehicles.map(entry => "{entry.vehicle} {entry.seconds}").join(", ")
}

// E2's exception gives it the harbor's second place, both during the bridge's closure and after it.
pub fn expect_foam_engine_second(reader: TestClient) {
  for (day, engines, is_short) in [(1, "E1 500, E2 300", true), (8, "E1 120, E2 300", false)] {
    card = card_on(reader, "harbor", day)
    expect engines_of(card) == engines and card.is_short == is_short
    expect card.engines.vehicles[1].exception == "Carries foam"
    expect card.engines.suspended_exceptions == []
    expect holding_of(reader, "S2").cards_at("harbor", may(day)) == [card]
  }
}

// What the review of a new draft with these edits lists as lost.
pub fn lost_coverage(planner: TestClient, edits: Str) -> List<Shortage> {
  review = planner.get("{draft(planner, edits)}/review")
  json.decode<Report>(review.json_at("report")).lost_coverage
}

pub fn harbor_engine_lost(from: Int, until: Int) -> Shortage {
  Shortage { district: "harbor", kind: :engine, from: may(from), until: may(until), short_by: 1 }
}

pub fn hill_engine_lost(from: Int, until: Int) -> Shortage {
  Shortage { ..harbor_engine_lost(from, until), district: "hill" }
}

pub fn problems_of(planner: TestClient, path: Str) -> List<Problem> {
  json.decode<List<Problem>>(planner.get(path).json_at("problems"))
}

pub fn conflict(section: Section, id: Id) -> Problem {
  Problem { section, id, fault: :changed_by_later_release }
}

pub fn is_told_to_start_over(reader: TestClient, path: Str) -> Bool {
  reply = reader.get(path)
  reply.status() == 409 and reply.text_at("error") == "start_over"
}
