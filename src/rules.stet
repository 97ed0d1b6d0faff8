// The spec's rules, in the terms that claims use. These call none of the program's functions, so
// that a slip in one of those can't change what's claimed.
import ./card { Card, Entry, Lineup }
import ./editions { Page }
import ./plan { District, Exception, Id, Kind, Limits, Need, Plan, Road, Vehicle }

pub spec fn is_during(at: Moment, from: Moment, until: Moment?) -> Bool {
  from <= at and if until is some(end) { at < end }
}

pub spec fn is_closed(plan: Plan, road: Id, kind: Kind, at: Moment) -> Bool {
  any _, closure in plan.closures {
    closure.road == road
      and closure.closed_to.has(kind)
      and is_during(at, closure.from, closure.until)
  }
}

pub spec fn can_carry(limits: Limits, vehicle: Vehicle) -> Bool {
  vehicle.weight_kg <= (limits.weight_kg else vehicle.weight_kg)
    and vehicle.height_cm <= (limits.height_cm else vehicle.height_cm)
}

pub spec fn may_use(plan: Plan, vehicle: Vehicle, id: Id, at: Moment) -> Bool {
  plan.roads.get(id) is some(road)
    and can_carry(road.limits, vehicle)
    and not is_closed(plan, id, vehicle.kind, at)
}

pub spec fn can_drive(plan: Plan, entry: Entry, at: Moment) -> Bool {
  plan.vehicles.get(entry.vehicle) is some(vehicle)
    and every road in entry.route { may_use(plan, vehicle, road, at) }
}

pub spec fn can_all_drive(plan: Plan, card: Card, at: Moment) -> Bool {
  (every entry in card.engines.vehicles { can_drive(plan, entry, at) })
    and (every entry in card.ladders.vehicles { can_drive(plan, entry, at) })
}

// "A vehicle is never listed by a route that is closed to it or can't carry it."
pub spec fn has_safe_routes(plan: Plan, page: Page) -> Bool {
  every at: Moment {
    if is_during(at, page.from, page.until) { can_all_drive(plan, page.card, at) }
  }
}

// Each closure is in force for all of this period, or for none of it.
pub spec fn is_steady(plan: Plan, from: Moment, until: Moment?) -> Bool {
  every _, closure in plan.closures {
    every at: Moment {
      if is_during(at, from, until) {
        is_during(at, closure.from, closure.until) == is_during(from, closure.from, closure.until)
      }
    }
  }
}

pub proof fn same_roads_are_closed(plan: Plan, from: Moment, until: Moment?, at: Moment) {
  require is_steady(plan, from, until) and is_during(at, from, until)
  claim every road: Id, kind: Kind {
    is_closed(plan, road, kind, at) == is_closed(plan, road, kind, from)
  }
}

// Where a road takes a vehicle that's at `here`, if it can be entered there.
pub spec fn far_end(road: Road, here: Id) -> Id? {
  if road.from == here { return road.to }
  if road.to == here and not road.one_way { road.from } else { none }
}

// Each road goes on from where the one before it ended, and none is driven the wrong way.
pub spec fn leads(plan: Plan, from: Id, route: [Id], to: Id) -> Bool {
  first = route.first() else return from == to
  plan.roads.get(first) is some(road)
    and far_end(road, from) is some(next)
    and leads(plan, next, route[1..], to)
}

pub spec fn seconds_along(plan: Plan, route: [Id]) -> Int {
  route.sum(id => plan.roads.get(id)?.seconds else 0)
}

// The entry's route leads from its vehicle's own station to `end`, in the time that's listed.
pub spec fn arrives_as_listed(plan: Plan, entry: Entry, end: Id) -> Bool {
  plan.vehicles.get(entry.vehicle)?.station == entry.station
    and plan.stations.get(entry.station) is some(station)
    and leads(plan, station.junction, entry.route, end)
    and seconds_along(plan, entry.route) == entry.seconds
}

pub spec fn has_real_routes(plan: Plan, district: District, card: Card) -> Bool {
  (every entry in card.engines.vehicles { arrives_as_listed(plan, entry, district.junction) })
    and (every entry in card.ladders.vehicles { arrives_as_listed(plan, entry, district.junction) })
}

// The vehicle could take this route from its station to `end`.
pub spec fn is_usable(plan: Plan, vehicle: Vehicle, route: [Id], end: Id, at: Moment) -> Bool {
  plan.stations.get(vehicle.station) is some(station)
    and leads(plan, station.junction, route, end)
    and every road in route { may_use(plan, vehicle, road, at) }
}

// No route would get the entry's vehicle to `end` sooner than is listed.
pub spec fn is_fastest(plan: Plan, entry: Entry, end: Id, at: Moment) -> Bool {
  plan.vehicles.get(entry.vehicle) is some(vehicle) and every route: List<Id> {
    if is_usable(plan, vehicle, route, end, at) { entry.seconds <= seconds_along(plan, route) }
  }
}

pub spec fn has_fastest_routes(plan: Plan, district: District, page: Page) -> Bool {
  every at: Moment {
    if is_during(at, page.from, page.until) {
      (every entry in page.card.engines.vehicles { is_fastest(plan, entry, district.junction, at) })
        and (every entry in page.card.ladders.vehicles {
          is_fastest(plan, entry, district.junction, at)
        })
    }
  }
}

// "Cards follow whole-second travel times with a fixed tie order, unless an exception is shown."
pub spec fn is_in_order(entries: [Entry]) -> Bool {
  every later in 0..entries.size {
    every earlier in 0..later {
      (a, b) = (entries[earlier], entries[later])
      if a.exception is none and b.exception is none {
        a.seconds <= b.seconds and not (a.seconds == b.seconds and b.vehicle < a.vehicle)
      }
    }
  }
}

pub spec fn need_of(district: District, kind: Kind) -> Need {
  if kind is :engine { district.engines } else { district.ladders }
}

// How many vehicles of a kind the district's card has room for.
pub spec fn room(district: District, kind: Kind) -> Int {
  need_of(district, kind).required + need_of(district, kind).backups
}

// Each exception names a vehicle and a place on its district's card, and no two compete for either.
pub spec fn exceptions_fit(plan: Plan) -> Bool {
  every _, exception in plan.exceptions {
    is_on_card(plan, exception) and every _, other in plan.exceptions {
      other == exception or not compete(plan, exception, other)
    }
  }
}

pub spec fn is_on_card(plan: Plan, exception: Exception) -> Bool {
  plan.districts.get(exception.district) is some(district)
    and plan.vehicles.get(exception.vehicle) is some(vehicle)
    and exception.place <= room(district, vehicle.kind)
}

pub spec fn compete(plan: Plan, a: Exception, b: Exception) -> Bool {
  is_same_kind = plan.vehicles.get(a.vehicle)?.kind == plan.vehicles.get(b.vehicle)?.kind
  a.district == b.district and (a.vehicle == b.vehicle or (a.place == b.place and is_same_kind))
}

// "A district left short of required vehicles is always flagged", and no other is.
pub spec fn is_rightly_flagged(district: District, card: Card) -> Bool {
  is_covered = meets(district.engines, card.engines.vehicles)
    and meets(district.ladders, card.ladders.vehicles)
  card.is_short == not is_covered
}

pub spec fn meets(need: Need, entries: [Entry]) -> Bool {
  entries.size >= need.required
    and every place in 0..need.required { entries[place].seconds <= need.within_seconds }
}

// A district mustn't look covered because a vehicle is counted twice, or as the other kind.
pub spec fn counts_honestly(plan: Plan, kind: Kind, entries: [Entry]) -> Bool {
  entries.all_distinct(entry => entry.vehicle)
    and every entry in entries { plan.vehicles.get(entry.vehicle)?.kind == kind }
}

pub spec fn keeps_all(plan: Plan, district_id: Id, page: Page) -> Bool {
  has_safe_routes(plan, page)
    and is_in_order(page.card.engines.vehicles)
    and is_in_order(page.card.ladders.vehicles)
    and counts_honestly(plan, :engine, page.card.engines.vehicles)
    and counts_honestly(plan, :ladder, page.card.ladders.vehicles)
    and plan.districts.get(district_id) is some(district)
    and has_real_routes(plan, district, page.card)
    and has_fastest_routes(plan, district, page)
    and is_rightly_flagged(district, page.card)
}

// The pages run from `from` to `until`, with no gap and no overlap.
pub spec fn span(pages: [Page], from: Moment, until: Moment?) -> Bool {
  if pages.size == 0 { return until == from }
  pages[0].from == from
    and pages[pages.size - 1].until == until
    and (every page in pages { is_during(page.from, page.from, page.until) })
    and (every next in 1..pages.size { pages[next - 1].until == pages[next].from })
}
