// A slow, plain reading of the spec, which checks a card for one moment. It calls none of the
// program's functions.
import ./card { Absence, Card, Entry, Lineup }
import ./plan { Exception, Id, Kind, Need, Plan, Reason, Road, Vehicle }

pub fn check_card(plan: Plan, district_id: Id, at: Moment, card: Card) {
  district = plan.districts.get(district_id) else panic("the card's district is in the plan")
  exceptions = plan.exceptions.values().filter(exception => exception.district == district_id)
  call = Call { plan, at, junction: district.junction, exceptions }
  call.check_lineup(:engine, district.engines, card.engines)
  call.check_lineup(:ladder, district.ladders, card.ladders)
  expect card.name == district.name
  expect card.is_short == (card.engines.short_by + card.ladders.short_by > 0)
}

// Whether the card lists one of the station's own vehicles, or one that's there at that time.
pub fn is_for_station(plan: Plan, station: Id, at: Moment, card: Card) -> Bool {
  (card.engines.vehicles + card.ladders.vehicles).any(entry => {
    [plan.vehicles[entry.vehicle].station, station_of(plan, entry.vehicle, at)].has(station)
  })
}

// A call for help from one district.
type Call { plan: Plan, at: Moment, junction: Id, exceptions: List<Exception> }

fn Call.check_lineup(self, kind: Kind, need: Need, lineup: Lineup) {
  of_kind = @plan.vehicles.keys().filter(id => @vehicle(id).kind == kind)
  able = of_kind.filter(id => @fastest(id) is not none)
  in_service = able.filter(id => @why_out(id) is none)
  listed = @listed(in_service, need)
  expect lineup.vehicles.map(entry => entry.vehicle) == listed
  expect lineup.out_of_service
    == @listed(able, need).filter_map(vehicle => Absence { vehicle, reason: try @why_out(vehicle) })

  var in_time = 0
  for index, entry in lineup.vehicles {
    expect entry.seconds == @fastest(entry.vehicle)
    expect entry.exception == @exception_for(entry.vehicle)?.reason
    (own, station) = (@vehicle(entry.vehicle).station, station_of(@plan, entry.vehicle, @at))
    expect entry.station == station
    if station == own { expect entry.moved_from is none } else { expect entry.moved_from == own }
    @drive(entry)
    if index < need.required and entry.seconds <= need.within_seconds { in_time += 1 }
  }

  expect lineup.need == need and lineup.short_by == need.required - in_time

  unmet = @exceptions.filter(each => of_kind.has(each.vehicle) and not in_service.has(each.vehicle))
  expect lineup.suspended_exceptions == unmet.sorted_by(each => each.place)
}

// Fills the card from the top, with these vehicles to choose from.
fn Call.listed(self, available: [Id], need: Need) -> List<Id> {
  var sent = List<Id>()
  for place in 1..=need.required + need.backups {
    is_backup = place > need.required
    waiting = available.filter(id => not sent.has(id) and not (is_backup and @is_distant(id, need)))
    sent.push(@next_to_send(waiting, place) else break)
  }

  sent
}

// An exception outranks the limit on backups.
fn Call.is_distant(self, vehicle_id: Id, need: Need) -> Bool {
  need.backups_within_seconds is some(limit)
    and @exception_for(vehicle_id) is none
    and @fastest(vehicle_id) is some(seconds)
    and seconds > limit
}

fn Call.next_to_send(self, waiting: [Id], place: Int) -> Id? {
  excepted = @exceptions.filter(exception => waiting.has(exception.vehicle))
  if excepted.first_where(exception => exception.place == place) is some(due) { return due.vehicle }

  others = waiting.filter(id => @exception_for(id) is none)
  if others.is_empty() {
    return excepted.min_by(exception => exception.place)?.vehicle
  }

  others.min_by(id => (@fastest(id) else panic("it can get there"), id))
}

// Follows the entry's route from its station, a road at a time. No road with a lower id would have
// got the vehicle to any of its junctions as soon.
fn Call.drive(self, entry: Entry) {
  vehicle = @vehicle(entry.vehicle)
  var junction = @start(entry.vehicle), seconds = 0
  for id in entry.route.list() {
    road = @plan.roads.get(id) else panic("the route's road is in the plan")
    expect @may_use(vehicle, id, road)
    junction = far_end(road, junction) else panic("the road leads on from here")
    seconds += road.seconds
    expect id == @fastest_roads_into(junction, entry.vehicle, seconds).min()
  }

  expect junction == @junction and seconds == entry.seconds
}

fn Call.fastest_roads_into(self, junction: Id, vehicle_id: Id, seconds: Int) -> List<Id> {
  @plan.roads.filter_map((id, road) => {
    from = try [road.from, road.to].first_where(end => far_end(road, end) == junction)
    if not @may_use(@vehicle(vehicle_id), id, road) { return none }
    before = Call { ..self, junction: from }.fastest(vehicle_id)
    if before == seconds - road.seconds { id } else { none }
  })
}

// Tries every route that visits no junction twice.
fn Call.fastest(self, vehicle_id: Id) -> Int? {
  @fastest_from(@vehicle(vehicle_id), @start(vehicle_id), visited: [])
}

fn Call.fastest_from(self, vehicle: Vehicle, here: Id, visited: List<Id>) -> Int? {
  if here == @junction { return 0 }
  if visited.has(here) { return none }
  times = @plan.roads.filter_map((id, road) => {
    next = try far_end(road, here)
    if not @may_use(vehicle, id, road) { return none }
    road.seconds + (try @fastest_from(vehicle, next, visited + [here]))
  })

  times.min()
}

fn far_end(road: Road, here: Id) -> Id? {
  if road.from == here { return road.to }
  if road.to == here and not road.one_way { road.from } else { none }
}

fn Call.may_use(self, vehicle: Vehicle, id: Id, road: Road) -> Bool {
  is_closed = @plan.closures.values().any(closure => {
    is_under_way = is_between(@at, closure.from, closure.until)
    closure.road == id and closure.closed_to.has(vehicle.kind) and is_under_way
  })

  not is_closed
    and vehicle.weight_kg <= (road.limits.weight_kg else vehicle.weight_kg)
    and vehicle.height_cm <= (road.limits.height_cm else vehicle.height_cm)
}

fn is_between(at: Moment, from: Moment, until: Moment?) -> Bool {
  from <= at and at < (until else (at + 1h))
}

fn Call.why_out(self, vehicle_id: Id) -> Reason? {
  for id in @plan.outages.keys().sorted() {
    outage = @plan.outages[id]
    if outage.vehicle == vehicle_id and is_between(@at, outage.from, outage.until) {
      return outage.reason
    }
  }

  none
}

fn Call.vehicle(self, id: Id) -> Vehicle {
  @plan.vehicles.get(id) else panic("the vehicle is in the plan")
}

fn station_of(plan: Plan, vehicle_id: Id, at: Moment) -> Id {
  for _, move in plan.moves {
    if move.vehicle == vehicle_id and is_between(at, move.from, move.until) { return move.station }
  }

  plan.vehicles[vehicle_id].station
}

fn Call.start(self, vehicle_id: Id) -> Id {
  @plan.stations.get(station_of(@plan, vehicle_id, @at))?.junction
    else panic("the station is in the plan")
}

fn Call.exception_for(self, vehicle_id: Id) -> Exception? {
  @exceptions.first_where(exception => exception.vehicle == vehicle_id)
}
