// A plan is all that cards are calculated from: the city's roads, stations, vehicles and districts,
// its closures, outages and moves, and its local exceptions.
import json { Json }
import ./interval { Interval }
import ./rules

const id_characters = ascii_set_where(c => c is 'a'..='z' | 'A'..='Z' | '0'..='9' | '-' | '_')

// Planners choose the ids. A junction is just an id that roads share.
pub type Id = Text
  where 1 <= it.size <= 32 and it.bytes.all(c => id_characters.has(c)),
    "must be 1 to 32 letters, digits, hyphens or underscores"

pub type Name = Text
  where not it.is_blank() and it.size <= 200, "must have text, of up to 200 bytes"

pub type Reason = Text
  where not it.is_blank() and it.size <= 500, "must have text, of up to 500 bytes"

// A day. No road takes longer, and no district's limit is higher.
pub const max_seconds = 86_400

pub type Seconds = Int where 1 <= it <= max_seconds
pub type Kilograms = Int where 1 <= it <= 1_000_000
pub type Centimeters = Int where 1 <= it <= 10_000
pub type VehicleCount = Int where 0 <= it <= 20
pub type Place = Int where 1 <= it <= 40

pub type Kind = engine | ladder
pub type Kinds = List<Kind> where 1 <= it.size <= 2, "must name one or both kinds of vehicle"

pub data Station { name: Name, junction: Id }
pub data Vehicle { station: Id, kind: Kind, weight_kg: Kilograms, height_cm: Centimeters }

// What a bridge can bear, and what fits under an overpass.
pub data Limits { weight_kg: Kilograms? = none, height_cm: Centimeters? = none }

pub fn Limits.carry(self, vehicle: Vehicle) -> Bool {
  is_too_heavy = @weight_kg is some(weight_kg) and vehicle.weight_kg > weight_kg
  is_too_tall = @height_cm is some(height_cm) and vehicle.height_cm > height_cm
  not is_too_heavy and not is_too_tall
}

pub data Road {
  from: Id,
  to: Id,
  seconds: Seconds,
  one_way: Bool = false,
  limits: Limits = Limits {},
}

// Closes a road in both directions.
pub data Closure {
  road: Id,
  from: Moment,
  until: Moment? = none,
  closed_to: Kinds = [:engine, :ladder],
  reason: Reason,
}

pub fn Closure.interval(self) -> Interval { Interval { from: @from, until: @until } }

pub fn Closure.stops(self, kind: Kind, at: Moment) -> Bool {
  @interval().includes(at) and @closed_to.has(kind)
}

// Takes a vehicle out of service.
pub data Outage { vehicle: Id, from: Moment, until: Moment? = none, reason: Reason }

pub fn Outage.interval(self) -> Interval { Interval { from: @from, until: @until } }

// Has a vehicle start from another station.
pub data Move { vehicle: Id, station: Id, from: Moment, until: Moment? = none, reason: Reason }

pub fn Move.interval(self) -> Interval { Interval { from: @from, until: @until } }

// What a district needs of one kind of vehicle. Its card lists the backups after the required ones,
// and leaves off any backup that would take longer than `backups_within_seconds`, unless it has an
// exception.
pub data Need {
  required: VehicleCount,
  within_seconds: Seconds,
  backups: VehicleCount = 3,
  backups_within_seconds: Seconds? = none,
}

pub fn Need.places(self) -> Size { @required + @backups }

// Travel times to a district are measured to its junction.
pub data District { name: Name, junction: Id, engines: Need, ladders: Need }

pub fn District.need(self, kind: Kind) -> Need {
  match kind {
    :engine => @engines
    :ladder => @ladders
  }
}

// Gives a vehicle a fixed place among those of its kind on a district's card. The first place is 1.
pub data Exception { district: Id, vehicle: Id, place: Place, reason: Reason }

pub data Plan {
  roads: Map<Id, Road> = Map(),
  stations: Map<Id, Station> = Map(),
  vehicles: Map<Id, Vehicle> = Map(),
  districts: Map<Id, District> = Map(),
  closures: Map<Id, Closure> = Map(),
  exceptions: Map<Id, Exception> = Map(),
  outages: Map<Id, Outage> = Map(),
  moves: Map<Id, Move> = Map(),
}

pub Plan is Json

pub type Section = roads | stations | vehicles | districts | closures | exceptions | outages | moves

pub fn Plan.closed_roads(self, kind: Kind, at: Moment) -> Set<Id> {
  claim every road: Id { result.has(road) == rules.is_closed(self, road, kind, at) }

  var closed = Set<Id>()
  for _, closure in @closures {
    if closure.stops(kind, at) { closed.add(closure.road) }
  }

  closed
}

pub spec fn Plan.has_out(self, reasons: Map<Id, Reason>, at: Moment) -> Bool {
  (every _, outage in @outages {
    if rules.is_during(at, outage.from, outage.until) { reasons.has(outage.vehicle) }
  }) and every vehicle, reason in reasons { rules.is_out_for(self, vehicle, reason, at) }
}

// The vehicles that are out of service, each with the reason of its outage that has the lowest id.
pub fn Plan.vehicles_out(self, at: Moment) -> Map<Id, Reason> {
  claim @has_out(result, at)

  in_force = @outages.keys().filter(id => @outages[id].interval().includes(at)).sorted()
  var reasons = Map<Id, Reason>()
  for done, id in in_force {
    invariant every each in in_force[..done] { reasons.has(@outages[each].vehicle) }
    invariant every vehicle, reason in reasons { rules.is_out_for(self, vehicle, reason, at) }

    outage = @outages[id]
    if not reasons.has(outage.vehicle) { reasons[outage.vehicle] = outage.reason }
  }

  reasons
}

pub spec fn Plan.has_moved(self, stations: Map<Id, Id>, at: Moment) -> Bool {
  (every _, move in @moves {
    if rules.is_during(at, move.from, move.until) { stations.get(move.vehicle) == move.station }
  })
    and every vehicle, _ in stations {
      any _, move in @moves { rules.sends(move, vehicle, at) }
    }
}

// The vehicles that a move is in force for, each with the station that it's sent to.
pub fn Plan.vehicles_moved(self, at: Moment) -> Map<Id, Id> {
  claim if rules.moves_fit(self) { @has_moved(result, at) }

  var stations = Map<Id, Id>()
  for _, move in @moves {
    if move.interval().includes(at) { stations[move.vehicle] = move.station }
  }

  stations
}

// The sections whose items have dates, and when each of their items is in force.
pub fn Plan.dated_sections(self) -> List<(Section, List<Interval>)> {
  [
    (:closures, @closures.map((_, closure) => closure.interval())),
    (:outages, @outages.map((_, outage) => outage.interval())),
    (:moves, @moves.map((_, move) => move.interval())),
  ]
}

fn Plan.intervals(self) -> List<Interval> {
  claim every _, closure in @closures { result.has(closure.interval()) }
  claim every _, outage in @outages { result.has(outage.interval()) }
  claim every _, move in @moves { result.has(move.interval()) }

  @dated_sections().flat_map(((_, intervals)) => intervals)
}

// The first time after `after` at which a closure, an outage or a move starts or ends.
pub fn Plan.next_change(self, after: Moment) -> Moment? {
  claim if result is some(time) { after < time }
  claim rules.is_steady(self, after, result)

  var next: Moment? = none
  intervals = @intervals()
  for done, interval in intervals {
    invariant every each in intervals[..done] {
      rules.is_all_or_none(each.from, each.until, after, next)
    }

    change = if interval.from > after { interval.from } else { interval.until else continue }
    if change > after { next = min(change, next else change) }
  }

  next
}

pub fn Plan.exceptions_in(self, district: Id) -> List<Exception> {
  claim every exception: Exception {
    result.has(exception) == rules.has_exception(self, district, exception)
  }

  var found = List<Exception>()
  for _, exception in @exceptions {
    if exception.district == district { found.push(exception) }
  }

  // Removing an exception reorders the others, and that mustn't change a card.
  found.sorted_by(exception => exception.place)
}
