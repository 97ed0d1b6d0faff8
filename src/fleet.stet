// Works out districts' lineups for one moment.
import ./card { Entry, Lineup }
import ./order { Arrival }
import ./plan { District, Exception, Id, Kind, Plan }
import ./rules
import ./streets { Junction, Reach, Streets }

// Where the vehicles of one kind can get to at one moment.
pub type Fleet { pub readonly kind: Kind, streets: Streets, reaches: Map<Id, Reach> }

pub spec fn Fleet.is_from(self, plan: Plan, at: Moment) -> Bool {
  @streets.are_open(plan, @kind, at) and every id, reach in @reaches {
    plan.vehicles.get(id) == reach.vehicle
      and reach.vehicle.kind == @kind
      and plan.stations.get(reach.vehicle.station) is some(station)
      and @streets.is_named(reach.start, station.junction)
      and @streets.have_no_shortcut(reach)
  }
}

// A vehicle that has a usable route is within reach, in no more time than that route takes.
proof fn finds_every_route(fleet: Fleet, end: Id) {
  claim every plan: Plan, at: Moment, route: List<Id> {
    every _, reach in fleet.reaches {
      if fleet.is_from(plan, at) and rules.is_usable(plan, reach.vehicle, route, end, at) {
        fleet.streets.seconds_to(reach, end) is some(seconds)
          and seconds <= rules.seconds_along(plan, route)
      }
    }
  } by {
    if plan.stations.get(reach.vehicle.station) is some(station) {
      streets.no_route_is_faster(fleet.streets, reach, plan, at, station.junction, route, end)
    }
  }
}

pub fn survey(plan: Plan, kind: Kind, at: Moment) -> Fleet {
  claim result.is_from(plan, at)

  open = streets.open_to(plan, kind, at)
  var reaches = Map<Id, Reach>()
  for id, vehicle in plan.vehicles {
    if vehicle.kind != kind { continue }
    station = plan.stations.get(vehicle.station)
      else panic("a plan is only calculated if its vehicles have stations")
    reaches[id] = open.reach(vehicle, open.junction(station.junction))
  }

  Fleet { kind, streets: open, reaches }
}

// `exceptions` are the district's own, for vehicles of any kind.
pub fn Fleet.lineup(self, district: District, exceptions: [Exception]) -> Lineup {
  claim every plan: Plan, at: Moment {
    if @is_from(plan, at) {
      every entry in result.vehicles {
        rules.can_drive(plan, entry, at) and rules.arrives_as_listed(plan, entry, district.junction)
      }
    }
  }

  claim every plan: Plan, at: Moment {
    if @is_from(plan, at) { rules.counts_honestly(plan, @kind, result.vehicles) }
  }

  claim every plan: Plan, at: Moment {
    if @is_from(plan, at) {
      every entry in result.vehicles { rules.is_fastest(plan, entry, district.junction, at) }
    }
  }

  claim rules.is_in_order(result.vehicles)
  claim (result.short_by > 0) == not rules.meets(district.need(@kind), result.vehicles)

  (need, end) = (district.need(@kind), @streets.junction(district.junction))
  ranked = order.rank(@arrivals(end, exceptions))
  vehicles = ranked.first_items(need.places()).map(arrival => @entry(arrival, end))
  suspended = exceptions.filter(exception => {
    @reaches.get(exception.vehicle) is some(reach) and reach.seconds_to(end) is none
  })

  proof finds_every_route(self, district.junction)
  Lineup(need, vehicles, suspended)
}

fn Fleet.arrivals(self, end: Junction, exceptions: [Exception]) -> List<Arrival> {
  claim result.all_distinct(arrival => arrival.vehicle)
  claim every arrival in result {
    @reaches.get(arrival.vehicle) is some(reach) and reach.seconds_to(end) == arrival.seconds
  }

  @reaches.filter_map((vehicle, reach) => Arrival {
    vehicle,
    seconds: try reach.seconds_to(end),
    exception: exceptions.first_where(exception => exception.vehicle == vehicle),
  })
}

fn Fleet.entry(self, arrival: Arrival, end: Junction) -> Entry {
  claim result.vehicle == arrival.vehicle and @reaches.has(arrival.vehicle)
  claim every plan: Plan, at: Moment {
    if @is_from(plan, at) { rules.can_drive(plan, result, at) }
  }

  claim every plan: Plan, at: Moment, junction: Id {
    if @is_from(plan, at)
        and @streets.is_named(end, junction)
        and @reaches.get(arrival.vehicle) is some(reach)
        and reach.seconds_to(end) == arrival.seconds {
      rules.arrives_as_listed(plan, result, junction)
    }
  }

  reach = @reaches.get(arrival.vehicle) else panic("every arrival is one of the fleet's")
  Entry {
    vehicle: arrival.vehicle,
    station: reach.vehicle.station,
    seconds: arrival.seconds,
    route: @streets.route(reach, end),
    exception: arrival.exception?.reason,
  }
}
