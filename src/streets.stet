// Finds each vehicle's fastest route over the roads that it may use.
import graph
import ./plan { Id, Kind, Limits, Plan, Road, Seconds, Vehicle }
import ./rules

// A junction's number, from `Streets.junction`.
pub type Junction = Size

// One direction of a road.
data Link { road: Id, from: Junction, to: Junction, seconds: Seconds, limits: Limits }

// The roads that are open to one kind of vehicle at one time.
pub type Streets {
  junctions: Map<Id, Junction>,
  links: List<Link>,
  arriving: List<List<Size>>,  // For each junction, the positions of the links that end there.
}
  claim is_numbering(@junctions)
  claim every junction, positions in @arriving {
    every position in positions { position < @links.size and @links[position].to == junction }
  }

// No two junctions have the same number.
spec fn is_numbering(junctions: Map<Id, Junction>) -> Bool {
  every id, junction in junctions {
    junction < junctions.size and every other, same in junctions { same != junction or other == id }
  }
}

spec fn Link.joins(self, junctions: Map<Id, Junction>, from: Id, to: Id) -> Bool {
  junctions.get(from) == @from and junctions.get(to) == @to
}

// The link is a direction in which one of the plan's roads may be driven, with its time and limits.
spec fn Link.is_from(self, plan: Plan, junctions: Map<Id, Junction>) -> Bool {
  plan.roads.get(@road) is some(road)
    and road.seconds == @seconds
    and road.limits == @limits
    and (@joins(junctions, road.from, road.to)
      or (@joins(junctions, road.to, road.from) and not road.one_way))
}

pub spec fn Streets.are_from(self, plan: Plan) -> Bool {
  every link in @links { link.is_from(plan, @junctions) }
}

// Every link is one of the plan's roads, and isn't closed.
pub spec fn Streets.are_open(self, plan: Plan, kind: Kind, at: Moment) -> Bool {
  @are_from(plan) and every link in @links { not rules.is_closed(plan, link.road, kind, at) }
}

pub spec fn Streets.is_named(self, junction: Junction, id: Id) -> Bool {
  @junctions.get(id) == junction
}

pub spec fn Streets.admit(self, vehicle: Vehicle, road: Id) -> Bool {
  any link in @links { link.road == road and rules.can_carry(link.limits, vehicle) }
}

pub fn open_to(plan: Plan, kind: Kind, at: Moment) -> Streets {
  claim result.are_open(plan, kind, at)

  closed = plan.closed_roads(kind, at)
  var junctions = Map<Id, Junction>(), links = List<Link>()
  for id, road in plan.roads {
    invariant is_numbering(junctions)
    invariant every link in links { link.is_from(plan, junctions) and not closed.has(link.road) }

    (from, to) = (number(edit junctions, road.from), number(edit junctions, road.to))
    if closed.has(id) { continue }

    link = Link { road: id, from, to, seconds: road.seconds, limits: road.limits }
    links.push(link)
    if not road.one_way { links.push(Link { ..link, from: to, to: from }) }
  }

  var arriving = List.filled(junctions.size, List<Size>())
  for position, link in links { arriving[link.to].push(position) }

  Streets { junctions, links, arriving }
}

fn number(edit junctions: Map<Id, Junction>, id: Id) -> Junction {
  claim if is_numbering(old junctions) { is_numbering(junctions) }
  claim junctions.get(id) == result
  claim every other, junction in old junctions { junctions.get(other) == junction }

  next = junctions.size
  junctions.get_or_insert(id, next)
}

pub fn Streets.junction(self, id: Id) -> Junction {
  @junctions.get(id) else panic("a plan is only calculated if each of its junctions is on a road")
}

// How long one vehicle takes from its station to each junction.
pub type Reach {
  pub readonly vehicle: Vehicle,
  pub readonly start: Junction,
  paths: graph.ShortestPaths,
}
  claim @paths.cost(@start) == 0

pub fn Reach.seconds_to(self, junction: Junction) -> Int? { @paths.cost(junction) }

pub fn Streets.reach(self, vehicle: Vehicle, start: Junction) -> Reach {
  claim result.vehicle == vehicle and result.start == start

  var edges = List<(Int, Int)>(), costs = List<u32>()
  for link in @links {
    if not link.limits.carry(vehicle) { continue }
    edges.push((link.from, link.to))
    costs.push(u32(link.seconds))
  }

  network =
    graph.Network.from_edges(@junctions.size, edges) else panic("links join numbered junctions")

  // allow(slow-guard): there is only one start to check.
  Reach { vehicle, start, paths: network.shortest_paths([start], costs) }
}

pub spec fn Streets.leads(self, plan: Plan, start: Junction, route: [Id], end: Junction) -> Bool {
  every from: Id, to: Id {
    if @is_named(start, from) and @is_named(end, to) { rules.leads(plan, from, route, to) }
  }
}

// Returns the roads to take, in order, to a junction that's within reach.
//
// This walks back from the end, and takes the lowest id wherever two roads are equally fast. The
// search's own path would depend on the order of its work, so closing a road far away could change
// a route, and send stations a page for nothing.
pub fn Streets.route(self, reach: Reach, end: Junction) -> List<Id> {
  claim every road in result { @admit(reach.vehicle, road) }
  claim every plan: Plan {
    if @are_from(plan) {
      @leads(plan, reach.start, result, end)
        and rules.seconds_along(plan, result) == reach.seconds_to(end)
    }
  }

  var roads = List<Id>(), at = end
  var left = reach.seconds_to(end) else panic("the end is within reach")
  spec total = left
  while at != reach.start {
    invariant reach.seconds_to(at) == left
    invariant every plan: Plan {
      if @are_from(plan) {
        @leads(plan, at, roads.reversed(), end) and left + rules.seconds_along(plan, roads) == total
      }
    }

    link = @links[@last_link(reach, at, left)]
    roads.push(link.road)
    at = link.from
    left -= link.seconds
  }

  roads.reverse()
  roads
}

// The position of the link by which the vehicle arrives at a junction after `seconds`.
fn Streets.last_link(self, reach: Reach, junction: Junction, seconds: Int) -> Size {
  claim result < @links.size and rules.can_carry(@links[result].limits, reach.vehicle)
  claim @links[result].to == junction
  claim reach.seconds_to(@links[result].from) == seconds - @links[result].seconds

  var best: Size? = none
  for position in @arriving[junction] {
    link = @links[position]
    is_fastest = reach.seconds_to(link.from) == seconds - link.seconds
    if not is_fastest or not link.limits.carry(reach.vehicle) { continue }
    if best is some(other) and @links[other].road < link.road { continue }
    best = position
  }

  best else panic("the search got here by some link")
}
