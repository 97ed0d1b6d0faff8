// Works out districts' lineups for one moment.
part proofs/fleet

import ./card { Absence, Entry, Lineup }
import ./order { Arrival }
import ./plan { District, Exception, Id, Kind, Need, Plan, Reason }
import ./route { Route }
import ./rules
import ./streets { Junction, Reach, Streets }

// Where the vehicles of one kind can get to at one moment.
pub type Fleet {
  pub readonly kind: Kind,
  streets: Streets,
  reaches: Map<Id, Reach>,  // Even for those that are out, since a card says who's missing from it.
  out: Map<Id, Reason>,
  moved: Map<Id, Id>,  // The stations that moves have sent vehicles to.
}

pub spec fn Fleet.is_from(self, plan: Plan, at: Moment) -> Bool {
  @streets.are_open(plan, @kind, at)
    and plan.has_out(@out, at)
    and plan.has_moved(@moved, at)
    and (every id, vehicle in plan.vehicles { vehicle.kind != @kind or @reaches.has(id) })
    and every id, reach in @reaches {
      reach.vehicle.kind == @kind and is_reach_of(plan, id, @moved, @streets, reach)
    }
}

spec fn is_reach_of(
  plan: Plan,
  vehicle: Id,
  moved: Map<Id, Id>,
  open: Streets,
  reach: Reach,
) -> Bool {
  plan.vehicles.get(vehicle) == reach.vehicle
    and plan.stations.get(moved.get(vehicle) else reach.vehicle.station) is some(station)
    and open.is_named(reach.start, station.junction)
    and open.have_no_shortcut(reach)
}

pub fn survey(plan: Plan, kind: Kind, at: Moment) -> Fleet {
  proved require rules.moves_fit(plan)
  claim result.is_from(plan, at)

  open = streets.open_to(plan, kind, at)
  moved = plan.vehicles_moved(at)
  var reaches = Map<Id, Reach>()
  for id, vehicle in plan.vehicles {
    invariant every each, reach in reaches {
      reach.vehicle.kind == kind and is_reach_of(plan, each, moved, open, reach)
    }

    invariant every each, done in plan.vehicles {
      _rest.has(each) or done.kind != kind or reaches.has(each)
    }

    if vehicle.kind != kind { continue }
    station = plan.stations.get(moved.get(id) else vehicle.station)
      else panic("a plan is only calculated if its vehicles and moves have stations")
    reaches[id] = open.reach(vehicle, open.junction(station.junction))
  }

  Fleet { kind, streets: open, reaches, out: plan.vehicles_out(at), moved }
}

// The plan has this district under `id`, with just these exceptions, which fit on its card.
pub spec fn is_district_of(
  plan: Plan,
  id: Id,
  district: District,
  exceptions: [Exception],
) -> Bool {
  plan.districts.get(id) == district and rules.exceptions_fit(plan) and every exception: Exception {
    exceptions.has(exception) == rules.has_exception(plan, id, exception)
  }
}

// `exceptions` are the district's own, for vehicles of any kind.
pub fn Fleet.lineup(self, district: District, exceptions: [Exception]) -> Lineup {
  claim every plan: Plan, at: Moment {
    if @is_from(plan, at) {
      every entry in result.vehicles { rules.can_drive(plan, entry, at) }
    }
  }

  claim every plan: Plan, at: Moment {
    if @is_from(plan, at) { rules.counts_honestly(plan, @kind, result.vehicles) }
  }

  claim every plan: Plan, at: Moment, id: Id {
    if @is_from(plan, at) and is_district_of(plan, id, district, exceptions) {
      rules.is_right_at(plan, id, @kind, result, at)
    }
  }

  claim rules.is_in_order(result.vehicles)
  claim (result.short_by > 0) == not rules.meets(district.need(@kind), result.vehicles)

  // "This limit never empties a required place, or changes whether a card is flagged." Those places
  // go by a ranking that isn't given the limit, and the flag goes by those places.
  claim every plan: Plan, at: Moment, id: Id {
    if @is_from(plan, at) and is_district_of(plan, id, district, exceptions) {
      required = rules.need_of(district, @kind).required
      unlimited = order.rank(@in_service(district.junction, exceptions))
      are_first(result.vehicles.first_items(required), unlimited, required)
    }
  }

  (need, end) = (district.need(@kind), @streets.junction(district.junction))
  var arrivals = @arrivals(end, exceptions)
  absences = @absences(arrivals, need)
  arrivals.retain(arrival => not @out.has(arrival.vehicle))
  prove arrivals == @in_service(district.junction, exceptions)
  prove every plan: Plan, at: Moment, id: Id {
    if @is_from(plan, at) and is_district_of(plan, id, district, exceptions) {
      order.have_own_places(arrivals)
    }
  } by {
    have_own_places(self, arrivals, end, district, exceptions, plan, at, id)
  }

  ranked = order.shortlist(arrivals, need)
  vehicles = ranked.first_items(need.places()).map(arrival => @entry(arrival, end))
  suspended = exceptions.filter(exception => {
    @reaches.has(exception.vehicle)
      and not vehicles.any(entry => entry.vehicle == exception.vehicle)
  })

  lineup = Lineup(need, vehicles, suspended, absences)
  spec working = Working { district, exceptions, end, arrivals, ranked, lineup }
  prove working.is_done_by(self)
  prove every plan: Plan, at: Moment, id: Id {
    if @is_from(plan, at) and is_district_of(plan, id, district, exceptions) {
      rules.is_right_at(plan, id, @kind, lineup, at)
    }
  } by {
    is_right(self, working, plan, at, id)
  }

  lineup
}

// Each vehicle that can get to `end` is there once, with its time and any exception that it has,
// unless it's one of those that are `out`.
spec fn Fleet.are_arrivals(
  self,
  arrivals: [Arrival],
  end: Junction,
  exceptions: [Exception],
  out: Map<Id, Reason>,
) -> Bool {
  arrivals.all_distinct(arrival => arrival.vehicle)
    and (every id, reach in @reaches {
      out.has(id)
        or reach.seconds_to(end) is none
        or any arrival in arrivals { arrival.vehicle == id }
    })
    and every arrival in arrivals {
      @reaches.get(arrival.vehicle) is some(reach)
        and not out.has(arrival.vehicle)
        and reach.seconds_to(end) == arrival.seconds
        and if arrival.exception is some(found) {
          exceptions.has(found) and found.vehicle == arrival.vehicle
        } else {
          every each in exceptions { each.vehicle != arrival.vehicle }
        }
    }
}

fn Fleet.arrivals(self, end: Junction, exceptions: [Exception]) -> List<Arrival> {
  claim @are_arrivals(result, end, exceptions, Map())

  @reaches.filter_map((vehicle, reach) => Arrival {
    vehicle,
    seconds: try reach.seconds_to(end),
    exception: exceptions.first_where(exception => exception.vehicle == vehicle),
  })
}

// Those that are out, of the vehicles that the card would list if all of `arrivals` were in
// service.
fn Fleet.absences(self, arrivals: [Arrival], need: Need) -> List<Absence> {
  claim every absence in result {
    @out.get(absence.vehicle) == absence.reason
      and any arrival in arrivals { arrival.vehicle == absence.vehicle }
  }

  if @out.is_empty() { return [] }  // This saves ranking them twice.

  order.shortlist(arrivals, need).first_items(need.places()).filter_map(arrival => Absence {
    vehicle: arrival.vehicle,
    reason: try @out.get(arrival.vehicle),
  })
}

fn Fleet.entry(self, arrival: Arrival, end: Junction) -> Entry {
  claim result.seconds == arrival.seconds and result.exception == arrival.exception?.reason
  claim result.vehicle == arrival.vehicle and @reaches.has(arrival.vehicle)
  claim every plan: Plan, at: Moment {
    if @is_from(plan, at) { rules.can_drive(plan, result, at) }
  }

  claim every plan: Plan, at: Moment {
    if @is_from(plan, at) and not @out.has(arrival.vehicle) { rules.is_on_duty(plan, result, at) }
  }

  claim every plan: Plan, at: Moment, junction: Id {
    if @is_from(plan, at)
        and @streets.is_named(end, junction)
        and @reaches.get(arrival.vehicle) is some(reach)
        and reach.seconds_to(end) == arrival.seconds {
      rules.arrives_as_listed(plan, result, junction)
    }
  }

  reach = @reaches.get(arrival.vehicle) else panic("every arrival is one of the fleet's")
  own = reach.vehicle.station
  station = @moved.get(arrival.vehicle) else own
  Entry {
    vehicle: arrival.vehicle,
    station,
    moved_from: if station == own { none } else { own },
    seconds: arrival.seconds,
    route: Route(@streets.route(reach, end)),
    exception: arrival.exception?.reason,
  }
}
