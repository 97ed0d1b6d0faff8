// The spec's rules, in the terms that claims use. These call none of the program's functions, so
// that a slip in one of those can't change what's claimed.
import ./binders { Holder, Replacement }
import ./card { Card, Entry, Lineup }
import ./editions { Page }
import ./plan {
  District, Exception, Id, Kind, Limits, Move, Need, Outage, Plan, Reason, Road, Vehicle,
}
import ./report { Shortage }

// ## Safe routes

pub spec fn is_during(at: Moment, from: Moment, until: Moment?) -> Bool {
  from <= at and if until is some(end) { at < end }
}

pub spec fn is_closed(plan: Plan, road: Id, kind: Kind, at: Moment) -> Bool {
  any _, closure in plan.closures {
    closure.road == road
      and closure.closed_to.has(kind)
      and is_during(at, closure.from, closure.until)
  }
}

pub spec fn can_carry(limits: Limits, vehicle: Vehicle) -> Bool {
  vehicle.weight_kg <= (limits.weight_kg else vehicle.weight_kg)
    and vehicle.height_cm <= (limits.height_cm else vehicle.height_cm)
}

pub spec fn may_use(plan: Plan, vehicle: Vehicle, id: Id, at: Moment) -> Bool {
  plan.roads.get(id) is some(road)
    and can_carry(road.limits, vehicle)
    and not is_closed(plan, id, vehicle.kind, at)
}

pub spec fn can_drive(plan: Plan, entry: Entry, at: Moment) -> Bool {
  plan.vehicles.get(entry.vehicle) is some(vehicle)
    and every road in entry.route.roads() { may_use(plan, vehicle, road, at) }
}

pub spec fn can_all_drive(plan: Plan, card: Card, at: Moment) -> Bool {
  (every entry in card.engines.vehicles { can_drive(plan, entry, at) })
    and (every entry in card.ladders.vehicles { can_drive(plan, entry, at) })
}

// "A vehicle is never listed by a route that is closed to it or can't carry it."
pub spec fn has_safe_routes(plan: Plan, page: Page) -> Bool {
  every at: Moment {
    if is_during(at, page.from, page.until) { can_all_drive(plan, page.card, at) }
  }
}

// Each closure, outage and move is in force for all of this period, or for none of it.
pub spec fn is_steady(plan: Plan, from: Moment, until: Moment?) -> Bool {
  (every _, each in plan.closures { is_all_or_none(each.from, each.until, from, until) })
    and (every _, each in plan.outages { is_all_or_none(each.from, each.until, from, until) })
    and (every _, each in plan.moves { is_all_or_none(each.from, each.until, from, until) })
}

pub spec fn is_all_or_none(start: Moment, end: Moment?, from: Moment, until: Moment?) -> Bool {
  every at: Moment {
    if is_during(at, from, until) { is_during(at, start, end) == is_during(from, start, end) }
  }
}

pub proof fn same_roads_are_closed(plan: Plan, from: Moment, until: Moment?, at: Moment) {
  require is_steady(plan, from, until) and is_during(at, from, until)
  claim every road: Id, kind: Kind {
    is_closed(plan, road, kind, at) == is_closed(plan, road, kind, from)
  }
}

// ## Outages and moves

pub spec fn takes_out(outage: Outage, vehicle: Id, at: Moment) -> Bool {
  outage.vehicle == vehicle and is_during(at, outage.from, outage.until)
}

pub spec fn is_out(plan: Plan, vehicle: Id, at: Moment) -> Bool {
  any _, outage in plan.outages { takes_out(outage, vehicle, at) }
}

// Of the vehicle's outages that are in force, the one with the lowest id has this reason.
pub spec fn is_out_for(plan: Plan, vehicle: Id, reason: Reason, at: Moment) -> Bool {
  any id, outage in plan.outages {
    takes_out(outage, vehicle, at)
      and outage.reason == reason
      and every other, each in plan.outages {
        if takes_out(each, vehicle, at) { id <= other }
      }
  }
}

pub spec fn sends(move: Move, vehicle: Id, at: Moment) -> Bool {
  move.vehicle == vehicle and is_during(at, move.from, move.until)
}

pub spec fn overlap(a: Move, b: Move) -> Bool {
  opaque

  claim result
    == (sends(a, a.vehicle, max(a.from, b.from)) and sends(b, a.vehicle, max(a.from, b.from)))

  any at: Moment { sends(a, a.vehicle, at) and sends(b, a.vehicle, at) }
}

// No vehicle has two moves at once.
pub spec fn moves_fit(plan: Plan) -> Bool {
  every id, move in plan.moves {
    every other, each in plan.moves { other == id or not overlap(move, each) }
  }
}

// The station where a vehicle is.
pub spec fn station_at(plan: Plan, vehicle: Id, at: Moment) -> Id? {
  opaque

  claim if any _, move in plan.moves { sends(move, vehicle, at) } {
    any _, move in plan.moves { sends(move, vehicle, at) and result == move.station }
  } else {
    result == plan.vehicles.get(vehicle)?.station
  }

  if plan.moves.values().first_where(move => sends(move, vehicle, at)) is some(move) {
    move.station
  } else {
    plan.vehicles.get(vehicle)?.station
  }
}

// "A vehicle is never listed while it's out of service, or from any station but the one where it is
// at that time." If that isn't its own, the entry says which is.
pub spec fn is_on_duty(plan: Plan, entry: Entry, at: Moment) -> Bool {
  not is_out(plan, entry.vehicle, at)
    and station_at(plan, entry.vehicle, at) == entry.station
    and (every _, move in plan.moves {
      if sends(move, entry.vehicle, at) { move.station == entry.station }
    })
    and plan.vehicles.get(entry.vehicle)?.station == (entry.moved_from else entry.station)
    and entry.moved_from != entry.station
}

// Only vehicles that are out are named as out of service, under their own kind.
pub spec fn names_only_absent(plan: Plan, kind: Kind, lineup: Lineup, at: Moment) -> Bool {
  every absence in lineup.out_of_service {
    is_of_kind(plan, absence.vehicle, kind)
      and is_out_for(plan, absence.vehicle, absence.reason, at)
  }
}

// ## Travel times, and the order that they give

// Where a road takes a vehicle that's at `here`, if it can be entered there.
pub spec fn far_end(road: Road, here: Id) -> Id? {
  if road.from == here { return road.to }
  if road.to == here and not road.one_way { road.from } else { none }
}

// Each road goes on from where the one before it ended, and none is driven the wrong way.
pub spec fn leads(plan: Plan, from: Id, route: [Id], to: Id) -> Bool {
  first = route.first() else return from == to
  plan.roads.get(first) is some(road)
    and far_end(road, from) is some(next)
    and leads(plan, next, route[1..], to)
}

pub spec fn seconds_along(plan: Plan, route: [Id]) -> Int {
  route.sum(id => plan.roads.get(id)?.seconds else 0)
}

// The entry's route leads from its station to `end`, in the time that's listed.
pub spec fn arrives_as_listed(plan: Plan, entry: Entry, end: Id) -> Bool {
  plan.stations.get(entry.station) is some(station)
    and leads(plan, station.junction, entry.route.roads(), end)
    and seconds_along(plan, entry.route.roads()) == entry.seconds
}

// The vehicle could take this route from the station where it is to `end`.
pub spec fn is_usable(plan: Plan, vehicle_id: Id, route: [Id], end: Id, at: Moment) -> Bool {
  plan.vehicles.get(vehicle_id) is some(vehicle)
    and station_at(plan, vehicle_id, at) is some(start)
    and plan.stations.get(start) is some(station)
    and leads(plan, station.junction, route, end)
    and every road in route { may_use(plan, vehicle, road, at) }
}

// No route would get the entry's vehicle to `end` sooner than is listed.
pub spec fn is_fastest(plan: Plan, entry: Entry, end: Id, at: Moment) -> Bool {
  plan.vehicles.has(entry.vehicle) and every route: List<Id> {
    if is_usable(plan, entry.vehicle, route, end, at) {
      entry.seconds <= seconds_along(plan, route)
    }
  }
}

// "Cards follow whole-second travel times with a fixed tie order, unless an exception is shown."
pub spec fn is_in_order(entries: [Entry]) -> Bool {
  every later in 0..entries.size {
    every earlier in 0..later {
      (a, b) = (entries[earlier], entries[later])
      if a.exception is none and b.exception is none {
        a.seconds <= b.seconds and not (a.seconds == b.seconds and b.vehicle < a.vehicle)
      }
    }
  }
}

pub spec fn need_of(district: District, kind: Kind) -> Need {
  if kind is :engine { district.engines } else { district.ladders }
}

// How many vehicles of a kind the district's card has room for.
pub spec fn room(district: District, kind: Kind) -> Int {
  need_of(district, kind).required + need_of(district, kind).backups
}

// A vehicle that takes this long is too far off to be a backup.
pub spec fn is_distant(need: Need, seconds: Int) -> Bool {
  need.backups_within_seconds is some(limit) and seconds > limit
}

// "A backup that would take longer than this is left off the card", unless it has an exception.
pub spec fn has_no_distant_backup(need: Need, entries: [Entry]) -> Bool {
  every place in need.required..entries.size {
    entries[place].exception is not none or not is_distant(need, entries[place].seconds)
  }
}

// The card has no place left for a vehicle that takes this long. The limit on backups is no reason
// to leave a required place empty.
pub spec fn has_no_place_for(
  district: District,
  kind: Kind,
  entries: [Entry],
  seconds: Int,
) -> Bool {
  need = need_of(district, kind)
  entries.size == room(district, kind)
    or (entries.size >= need.required and is_distant(need, seconds))
}

// A vehicle that's in service and could get there is only left off if there's no place for it. It
// would have come after all that are listed for their times.
pub spec fn leaves_none_off(
  plan: Plan,
  district: District,
  kind: Kind,
  lineup: Lineup,
  at: Moment,
) -> Bool {
  entries = lineup.vehicles
  entries.size <= room(district, kind) and every id, vehicle in plan.vehicles {
    every route: List<Id> {
      if vehicle.kind == kind
          and not is_listed(id, entries)
          and not is_out(plan, id, at)
          and is_usable(plan, id, route, district.junction, at) {
        has_no_place_for(district, kind, entries, seconds_along(plan, route))
          and are_all_ahead(entries, seconds_along(plan, route), id)
      }
    }
  }
}

pub spec fn is_listed(vehicle: Id, entries: [Entry]) -> Bool {
  any entry in entries { entry.vehicle == vehicle }
}

pub spec fn are_all_ahead(entries: [Entry], seconds: Int, vehicle: Id) -> Bool {
  every entry in entries {
    if entry.exception is none {
      entry.seconds < seconds or (entry.seconds == seconds and entry.vehicle < vehicle)
    }
  }
}

// ## Exceptions

// Each exception names a vehicle and a place on its district's card, and no two compete for either.
pub spec fn exceptions_fit(plan: Plan) -> Bool {
  every _, exception in plan.exceptions {
    is_on_card(plan, exception) and every _, other in plan.exceptions {
      other == exception or not compete(plan, exception, other)
    }
  }
}

pub spec fn is_on_card(plan: Plan, exception: Exception) -> Bool {
  plan.districts.get(exception.district) is some(district)
    and plan.vehicles.get(exception.vehicle) is some(vehicle)
    and exception.place <= room(district, vehicle.kind)
}

pub spec fn compete(plan: Plan, a: Exception, b: Exception) -> Bool {
  is_same_kind = plan.vehicles.get(a.vehicle)?.kind == plan.vehicles.get(b.vehicle)?.kind
  a.district == b.district and (a.vehicle == b.vehicle or (a.place == b.place and is_same_kind))
}

pub spec fn has_exception(plan: Plan, district_id: Id, exception: Exception) -> Bool {
  exception.district == district_id and any _, each in plan.exceptions { each == exception }
}

pub spec fn is_of_kind(plan: Plan, vehicle: Id, kind: Kind) -> Bool {
  plan.vehicles.get(vehicle)?.kind == kind
}

// A card shows no exception that the plan doesn't have.
pub spec fn invents_no_exception(plan: Plan, district_id: Id, entries: [Entry]) -> Bool {
  every entry in entries {
    entry.exception is none or any _, exception in plan.exceptions {
      exception.district == district_id and shows(entry, exception)
    }
  }
}

pub spec fn shows(entry: Entry, exception: Exception) -> Bool {
  entry.vehicle == exception.vehicle and entry.exception == exception.reason
}

// Its vehicle is listed with its reason, in its place. It's only higher up if all that follow it
// have exceptions for later places, so that none of them could go ahead of it.
pub spec fn is_applied(plan: Plan, exception: Exception, entries: [Entry]) -> Bool {
  any index, entry in entries {
    shows(entry, exception)
      and index < exception.place
      and (index + 1 == exception.place or every later in index + 1..entries.size {
        is_placed_after(plan, entries[later], exception)
      })
  }
}

pub spec fn is_placed_after(plan: Plan, entry: Entry, exception: Exception) -> Bool {
  any _, other in plan.exceptions {
    other.district == exception.district and shows(entry, other) and other.place > exception.place
  }
}

pub spec fn is_cut_off(plan: Plan, vehicle_id: Id, end: Id, at: Moment) -> Bool {
  plan.vehicles.has(vehicle_id)
    and every route: List<Id> { not is_usable(plan, vehicle_id, route, end, at) }
}

// "An exception is never lost silently." It's applied, or the card shows it as suspended.
pub spec fn loses_no_exception(plan: Plan, district_id: Id, kind: Kind, lineup: Lineup) -> Bool {
  every _, exception in plan.exceptions {
    if exception.district == district_id and is_of_kind(plan, exception.vehicle, kind) {
      is_applied(plan, exception, lineup.vehicles) or lineup.suspended_exceptions.has(exception)
    }
  }
}

// "An exception's vehicle is on its card whenever it's in service and can get there."
pub spec fn hides_no_excepted_vehicle(
  plan: Plan,
  district_id: Id,
  kind: Kind,
  entries: [Entry],
  at: Moment,
) -> Bool {
  plan.districts.get(district_id) is some(district) and every _, exception in plan.exceptions {
    if exception.district == district_id and is_of_kind(plan, exception.vehicle, kind) {
      is_listed(exception.vehicle, entries)
        or is_out(plan, exception.vehicle, at)
        or is_cut_off(plan, exception.vehicle, district.junction, at)
    }
  }
}

// Only the district's own exceptions are suspended, and only while their vehicles are out or cut
// off.
pub spec fn suspends_rightly(
  plan: Plan,
  district_id: Id,
  kind: Kind,
  lineup: Lineup,
  at: Moment,
) -> Bool {
  plan.districts.get(district_id) is some(district)
    and every exception in lineup.suspended_exceptions {
      has_exception(plan, district_id, exception)
        and is_of_kind(plan, exception.vehicle, kind)
        and (is_out(plan, exception.vehicle, at)
          or is_cut_off(plan, exception.vehicle, district.junction, at))
    }
}

pub spec fn keeps_exceptions(
  plan: Plan,
  district_id: Id,
  kind: Kind,
  lineup: Lineup,
  at: Moment,
) -> Bool {
  invents_no_exception(plan, district_id, lineup.vehicles)
    and loses_no_exception(plan, district_id, kind, lineup)
    and hides_no_excepted_vehicle(plan, district_id, kind, lineup.vehicles, at)
    and suspends_rightly(plan, district_id, kind, lineup, at)
}

// ## Shortages

// "A district left short of required vehicles is always flagged", and no other is.
pub spec fn is_rightly_flagged(district: District, card: Card) -> Bool {
  is_covered = meets(district.engines, card.engines.vehicles)
    and meets(district.ladders, card.ladders.vehicles)
  card.is_short == not is_covered
}

pub spec fn meets(need: Need, entries: [Entry]) -> Bool {
  entries.size >= need.required
    and every place in 0..need.required { entries[place].seconds <= need.within_seconds }
}

// A district mustn't look covered because a vehicle is counted twice, or as the other kind.
pub spec fn counts_honestly(plan: Plan, kind: Kind, entries: [Entry]) -> Bool {
  entries.all_distinct(entry => entry.vehicle)
    and every entry in entries { is_of_kind(plan, entry.vehicle, kind) }
}

// ## Lost coverage

// How many of the first `sent` vehicles on a card have arrived after that many seconds.
pub spec fn arrived(entries: [Entry], sent: Size, seconds: Int) -> Int {
  entries.first_items(sent).count(entry => entry.seconds <= seconds)
}

// A caller who has waited for the released limit, or longer, has fewer of the vehicles that were
// required than the released card would have brought by then.
pub spec fn keeps_waiting(released: Lineup, proposed: Lineup) -> Bool {
  any seconds: Int {
    seconds >= released.need.within_seconds
      and arrived(proposed.vehicles, released.need.required, seconds)
        < arrived(released.vehicles, released.need.required, seconds)
  }
}

pub spec fn lineup_of(page: Page, kind: Kind) -> Lineup {
  if kind is :engine { page.card.engines } else { page.card.ladders }
}

pub spec fn is_reported(listed: [Shortage], district: Id, kind: Kind, at: Moment) -> Bool {
  any each in listed {
    each.district == district and each.kind == kind and is_during(at, each.from, each.until)
  }
}

// "A district whose required vehicles become late, or later still, is in lost coverage, even if the
// draft relaxes its requirement." So is one that's short by more than it was.
pub spec fn is_loss(released: [Page], proposed: [Page], kind: Kind, at: Moment) -> Bool {
  any page in proposed {
    is_during(at, page.from, page.until) and any was in released {
      is_during(at, was.from, was.until) and is_worse(lineup_of(was, kind), lineup_of(page, kind))
    }
  }
}

pub spec fn is_worse(released: Lineup, proposed: Lineup) -> Bool {
  proposed.short_by > released.short_by or keeps_waiting(released, proposed)
}

// ## Whole pages

// The lineup is right for the closures, outages and moves that are in force at one time.
pub spec fn is_right_at(
  plan: Plan,
  district_id: Id,
  kind: Kind,
  lineup: Lineup,
  at: Moment,
) -> Bool {
  plan.districts.get(district_id) is some(district)
    and lineup.need == need_of(district, kind)
    and (every entry in lineup.vehicles {
      is_on_duty(plan, entry, at)
        and arrives_as_listed(plan, entry, district.junction)
        and is_fastest(plan, entry, district.junction, at)
    })
    and has_no_distant_backup(lineup.need, lineup.vehicles)
    and leaves_none_off(plan, district, kind, lineup, at)
    and keeps_exceptions(plan, district_id, kind, lineup, at)
    and names_only_absent(plan, kind, lineup, at)
}

pub spec fn keeps_all(plan: Plan, district_id: Id, page: Page) -> Bool {
  has_safe_routes(plan, page)
    and is_in_order(page.card.engines.vehicles)
    and is_in_order(page.card.ladders.vehicles)
    and counts_honestly(plan, :engine, page.card.engines.vehicles)
    and counts_honestly(plan, :ladder, page.card.ladders.vehicles)
    and plan.districts.get(district_id) is some(district)
    and page.card.name == district.name
    and is_rightly_flagged(district, page.card)
    and every at: Moment {
      if is_during(at, page.from, page.until) {
        is_right_at(plan, district_id, :engine, page.card.engines, at)
          and is_right_at(plan, district_id, :ladder, page.card.ladders, at)
      }
    }
}

// The pages run from `from` to `until`, with no gap and no overlap.
pub spec fn span(pages: [Page], from: Moment, until: Moment?) -> Bool {
  if pages.size == 0 { return until == from }
  pages[0].from == from
    and pages[pages.size - 1].until == until
    and (every page in pages { is_during(page.from, page.from, page.until) })
    and (every next in 1..pages.size { pages[next - 1].until == pages[next].from })
}

// These are a district's pages under its plan, for all of the time from `from` onward.
pub spec fn are_pages_of(plan: Plan, district_id: Id, pages: [Page], from: Moment) -> Bool {
  opaque
  pages.size > 0
    and pages[0].from <= from
    and span(pages, pages[0].from, none)
    and every page in pages { keeps_all(plan, district_id, page) }
}

// "Every district has exactly one page in force at every time from a release onward."
pub proof fn one_page_is_in_force(pages: [Page], at: Moment) {
  claim if pages.size > 0 and span(pages, pages[0].from, none) {
    pages.count(page => is_during(at, page.from, page.until))
      == if pages[0].from <= at { 1 } else { 0 }
  }

  if pages.size > 0 { one_page_is_in_force(pages[1..], at) }
}

// ## What stations hold

pub spec fn concerns(holder: Holder, card: Card) -> Bool {
  match holder {
    :dispatch => true
    :station(id) => any entry in card.engines.vehicles + card.ladders.vehicles {
      entry.station == id or entry.moved_from == id
    }
  }
}

// "A moved vehicle's own station, and the one where it is, both get every page that lists it
// there." No other station does.
pub proof fn both_stations_get_the_page(
  plan: Plan,
  district: Id,
  page: Page,
  at: Moment,
  station: Id,
) {
  require keeps_all(plan, district, page) and is_during(at, page.from, page.until)
  claim concerns(:station(station), page.card)
    == any entry in page.card.engines.vehicles + page.card.ladders.vehicles {
      plan.vehicles.get(entry.vehicle)?.station == station
        or station_at(plan, entry.vehicle, at) == station
    }
}

pub spec fn cards_at(pages: [Page], at: Moment) -> [Card] {
  pages.filter(page => is_during(at, page.from, page.until)).map(page => page.card)
}

// For every time from now on, the pages that are held give just the released card, if that
// concerns their holder, and otherwise nothing.
pub spec fn is_up_to_date(holder: Holder, held: [Page], released: [Page], now: Moment) -> Bool {
  every at: Moment {
    if now <= at {
      cards_at(held, at) == cards_at(released, at).filter(card => concerns(holder, card))
    }
  }
}

// The holder has a release's pages for one district, from that release's time onward, whatever the
// clock says. If the release doesn't have that district, it has no pages for it at all.
pub spec fn has_filed(holder: Holder, held: [Page], released: List<Page>?, from: Moment) -> Bool {
  if released is some(pages) { is_up_to_date(holder, held, pages, from) } else { held.size == 0 }
}

// A holder's pages for one district, once it has filed what it was sent.
pub spec fn after_filing(held: [Page], district: Id, sent: [Replacement]) -> [Page] {
  if sent.last_where(each => each.district == district) is some(found) { found.pages } else { held }
}
