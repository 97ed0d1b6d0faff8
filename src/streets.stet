// Finds each vehicle's fastest route over the roads that it may use.
import graph
import ./plan { Id, Kind, Limits, Plan, Seconds, Vehicle }
import ./rules

// A junction's number, from `Streets.junction`.
pub type Junction = Size

// One direction of a road.
data Link { road: Id, from: Junction, to: Junction, seconds: Seconds, limits: Limits }

// The roads that are open to one kind of vehicle at one time.
pub type Streets {
  junctions: Map<Id, Junction>,
  links: List<Link>,
  arriving: List<List<Size>>,  // For each junction, the positions of the links that end there.
}

// Every link is one of the plan's roads, with that road's limits, and isn't closed.
pub spec fn Streets.are_open(self, plan: Plan, kind: Kind, at: Moment) -> Bool {
  every link in @links {
    plan.roads.get(link.road) is some(road)
      and road.limits == link.limits
      and not rules.is_closed(plan, link.road, kind, at)
  }
}

pub spec fn Streets.admit(self, vehicle: Vehicle, road: Id) -> Bool {
  any link in @links { link.road == road and rules.can_carry(link.limits, vehicle) }
}

pub fn open_to(plan: Plan, kind: Kind, at: Moment) -> Streets {
  claim result.are_open(plan, kind, at)

  closed = plan.closed_roads(kind, at)
  var junctions = Map<Id, Junction>(), links = List<Link>()
  for id, road in plan.roads {
    (from, to) = (number(edit junctions, road.from), number(edit junctions, road.to))
    if closed.has(id) { continue }

    link = Link { road: id, from, to, seconds: road.seconds, limits: road.limits }
    links.push(link)
    if not road.one_way { links.push(Link { ..link, from: to, to: from }) }
  }

  var arriving = List.filled(junctions.size, List<Size>())
  for position, link in links { arriving[link.to].push(position) }

  Streets { junctions, links, arriving }
}

fn number(edit junctions: Map<Id, Junction>, id: Id) -> Junction {
  next = junctions.size
  junctions.get_or_insert(id, next)
}

pub fn Streets.junction(self, id: Id) -> Junction {
  @junctions.get(id) else panic("a plan is only calculated if each of its junctions is on a road")
}

// How long one vehicle takes from its station to each junction.
pub type Reach { pub readonly vehicle: Vehicle, paths: graph.ShortestPaths }

pub fn Reach.seconds_to(self, junction: Junction) -> Int? { @paths.cost(junction) }

pub fn Streets.reach(self, vehicle: Vehicle, start: Junction) -> Reach {
  claim result.vehicle == vehicle

  var edges = List<(Int, Int)>(), costs = List<u32>()
  for link in @links {
    if not link.limits.carry(vehicle) { continue }
    edges.push((link.from, link.to))
    costs.push(u32(link.seconds))
  }

  network =
    graph.Network.from_edges(@junctions.size, edges) else panic("links join numbered junctions")

  // allow(slow-guard): there is only one start to check.
  Reach { vehicle, paths: network.shortest_paths([start], costs) }
}

// Returns the roads to take, in order, to a junction that's within reach.
//
// This walks back from the end, and takes the lowest id wherever two roads are equally fast. The
// search's own path would depend on the order of its work, so closing a road far away could change
// a route, and send stations a page for nothing.
pub fn Streets.route(self, reach: Reach, end: Junction) -> List<Id> {
  claim every road in result { @admit(reach.vehicle, road) }

  var roads = List<Id>(), at = end
  var left = reach.seconds_to(end) else panic("the end is within reach")
  while left > 0 {
    link = @links[@last_link(reach, at, left)]
    roads.push(link.road)
    at = link.from
    left -= link.seconds
  }

  roads.reverse()
  roads
}

// The position of the link by which the vehicle arrives at a junction after `seconds`.
fn Streets.last_link(self, reach: Reach, junction: Junction, seconds: Int) -> Size {
  claim result < @links.size and rules.can_carry(@links[result].limits, reach.vehicle)

  var best: Size? = none
  for position in @arriving[junction] {
    link = @links[position]
    is_fastest = reach.seconds_to(link.from) == seconds - link.seconds
    if not is_fastest or not link.limits.carry(reach.vehicle) { continue }
    if best is some(other) and @links[other].road < link.road { continue }
    best = position
  }

  best else panic("the search got here by some link")
}
