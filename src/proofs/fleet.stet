// Why a lineup keeps the rules that are stated in terms of its plan.
part of fleet

// A vehicle that has a usable route is within reach, in no more time than that route takes.
proof fn finds_every_route(fleet: Fleet, end: Id) {
  claim every plan: Plan, at: Moment, route: List<Id> {
    every id, reach in fleet.reaches {
      if fleet.is_from(plan, at) and rules.is_usable(plan, id, route, end, at) {
        fleet.streets.seconds_to(reach, end) is some(seconds)
          and seconds <= rules.seconds_along(plan, route)
      }
    }
  } by {
    if plan.stations.get(fleet.moved.get(id) else reach.vehicle.station) is some(station) {
      streets.no_route_is_faster(fleet.streets, reach, plan, at, station.junction, route, end)
    }
  }
}

// The vehicles that are in service and can get to that junction.
spec fn Fleet.in_service(self, junction: Id, exceptions: [Exception]) -> [Arrival] {
  @arrivals(@streets.junction(junction), exceptions).filter(each => not @out.has(each.vehicle))
}

// The plan's exceptions don't compete, so nor do those of the arrivals.
proof fn have_own_places(
  fleet: Fleet,
  arrivals: [Arrival],
  end: Junction,
  district: District,
  exceptions: [Exception],
  plan: Plan,
  at: Moment,
  id: Id,
) {
  require fleet.is_from(plan, at) and is_district_of(plan, id, district, exceptions)
  require fleet.are_arrivals(arrivals, end, exceptions, fleet.out)
  claim order.have_own_places(arrivals)
}

// The values that `Fleet.lineup` works with.
spec data Working {
  district: District,
  exceptions: [Exception],
  end: Junction,
  arrivals: [Arrival],
  ranked: [Arrival],
  lineup: Lineup,
}

spec fn Working.is_done_by(self, fleet: Fleet) -> Bool {
  fleet.streets.is_named(@end, @district.junction)
    and fleet.are_arrivals(@arrivals, @end, @exceptions, fleet.out)
    and (every arrival in @ranked { @arrivals.has(arrival) })
    and (if order.have_own_places(@arrivals) {
      order.follows_places(@ranked)
        and order.drops_just_distant_backups(@ranked, @arrivals, @lineup.need)
    })
    and order.follows_times(@ranked)
    and (every absence in @lineup.out_of_service {
      fleet.reaches.has(absence.vehicle) and fleet.out.get(absence.vehicle) == absence.reason
    })
    and @lineup.need == rules.need_of(@district, fleet.kind)
    and are_first(@lineup.vehicles, @ranked, rules.room(@district, fleet.kind))
    and every exception: Exception {
      @lineup.suspended_exceptions.has(exception)
        == (@exceptions.has(exception)
          and fleet.reaches.has(exception.vehicle)
          and not rules.is_listed(exception.vehicle, @lineup.vehicles))
    }
}

spec fn Working.is_for(self, fleet: Fleet, plan: Plan, at: Moment, id: Id) -> Bool {
  (every entry in @lineup.vehicles {
    rules.is_on_duty(plan, entry, at) and rules.arrives_as_listed(plan, entry, @district.junction)
  })
    and @is_done_by(fleet)
    and fleet.is_from(plan, at)
    and is_district_of(plan, id, @district, @exceptions)
}

// The entries are the first of those that are ranked, as many as there's room for.
spec fn are_first(entries: [Entry], ranked: [Arrival], room: Int) -> Bool {
  entries.size == min(room, ranked.size) and every index, entry in entries {
    entry.vehicle == ranked[index].vehicle
      and entry.seconds == ranked[index].seconds
      and entry.exception == ranked[index].exception?.reason
  }
}

proof fn is_right(fleet: Fleet, working: Working, plan: Plan, at: Moment, id: Id) {
  require working.is_for(fleet, plan, at, id)
  claim rules.is_right_at(plan, id, fleet.kind, working.lineup, at)

  (district, entries) = (working.district, working.lineup.vehicles)
  prove every entry in entries { rules.is_fastest(plan, entry, district.junction, at) } by {
    finds_every_route(fleet, district.junction)
  }

  prove every vehicle, reach in fleet.reaches {
    if reach.seconds_to(working.end) is some(seconds)
        and not fleet.out.has(vehicle)
        and not rules.is_listed(vehicle, entries) {
      rules.has_no_place_for(district, fleet.kind, entries, seconds)
        and rules.are_all_ahead(entries, seconds, vehicle)
    }
  } by {
    is_behind(fleet, working, plan, at, id, vehicle)
  }

  prove rules.leaves_none_off(plan, district, fleet.kind, working.lineup, at)
  prove order.have_own_places(working.arrivals)

  keeps_exceptions(fleet, working, plan, at, id)
}

// A vehicle that's in service and within reach, and isn't listed, has no exception. It's either a
// distant backup, or is ranked below the card's end.
proof fn is_behind(fleet: Fleet, working: Working, plan: Plan, at: Moment, id: Id, vehicle: Id) {
  require working.is_for(fleet, plan, at, id)
    and not fleet.out.has(vehicle)
    and not rules.is_listed(vehicle, working.lineup.vehicles)
  claim if fleet.reaches.get(vehicle) is some(reach)
      and reach.seconds_to(working.end) is some(seconds) {
    rules.has_no_place_for(working.district, fleet.kind, working.lineup.vehicles, seconds)
      and rules.are_all_ahead(working.lineup.vehicles, seconds, vehicle)
  }

  prove order.have_own_places(working.arrivals)

  if working.arrivals.first_where(each => each.vehicle == vehicle) is some(arrival) {
    if working.ranked.find(arrival) is some(index) {
      prove index >= working.lineup.vehicles.size
      if arrival.exception is some(exception) { applies(fleet, working, plan, at, id, exception) }
    } else {
      prove order.may_be_left_off(arrival, working.ranked, working.lineup.need)
      prove rules.are_all_ahead(working.lineup.vehicles, arrival.seconds, vehicle)
    }
  }
}

proof fn keeps_exceptions(fleet: Fleet, working: Working, plan: Plan, at: Moment, id: Id) {
  require working.is_for(fleet, plan, at, id)
  claim rules.keeps_exceptions(plan, id, fleet.kind, working.lineup, at)

  lineup = working.lineup
  prove rules.invents_no_exception(plan, id, lineup.vehicles)
  prove every exception in working.exceptions {
    if fleet.reaches.has(exception.vehicle) and not lineup.suspended_exceptions.has(exception) {
      rules.is_applied(plan, exception, lineup.vehicles)
    }
  } by {
    applies(fleet, working, plan, at, id, exception)
  }

  prove rules.loses_no_exception(plan, id, fleet.kind, lineup)
  prove every exception in lineup.suspended_exceptions {
    if not fleet.out.has(exception.vehicle) {
      rules.is_cut_off(plan, exception.vehicle, working.district.junction, at)
    }
  } by {
    is_cut_off(fleet, working, plan, at, id, exception)
  }
}

proof fn applies(
  fleet: Fleet,
  working: Working,
  plan: Plan,
  at: Moment,
  id: Id,
  exception: Exception,
) {
  require working.is_for(fleet, plan, at, id) and working.exceptions.has(exception)
  require any arrival in working.ranked { arrival.vehicle == exception.vehicle }
  claim rules.is_applied(plan, exception, working.lineup.vehicles)

  (ranked, entries) = (working.ranked, working.lineup.vehicles)
  prove order.have_own_places(working.arrivals)
  if ranked.find_where(arrival => arrival.vehicle == exception.vehicle) is some(index) {
    prove ranked[index].exception == exception
    prove index < exception.place <= rules.room(working.district, fleet.kind)
    prove index + 1 == exception.place or every later in index + 1..entries.size {
      rules.is_placed_after(plan, entries[later], exception)
    }
  }
}

proof fn is_cut_off(
  fleet: Fleet,
  working: Working,
  plan: Plan,
  at: Moment,
  id: Id,
  exception: Exception,
) {
  require working.is_for(fleet, plan, at, id)
    and working.lineup.suspended_exceptions.has(exception)
    and not fleet.out.has(exception.vehicle)
  claim rules.is_cut_off(plan, exception.vehicle, working.district.junction, at)

  finds_every_route(fleet, working.district.junction)
  prove order.have_own_places(working.arrivals)
  if working.arrivals.first_where(each => each.vehicle == exception.vehicle) is some(arrival) {
    applies(fleet, working, plan, at, id, exception)
  }
}
