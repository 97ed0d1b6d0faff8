// Finds each vehicle's fastest route over the roads that it may use.
import graph
import ./plan { Id, Kind, Limits, Plan, Road, Seconds, Vehicle }
import ./rules
import ./search

// A junction's number, from `Streets.junction`.
pub type Junction = Size

// One direction of a road.
data Link { road: Id, from: Junction, to: Junction, seconds: Seconds, limits: Limits }

// The roads that are open to one kind of vehicle at one time.
pub type Streets {
  junctions: Map<Id, Junction>,
  links: List<Link>,
  arriving: List<List<Size>>,  // For each junction, the positions of the links that end there.
}
  claim is_numbering(@junctions)
  claim every junction, positions in @arriving {
    every position in positions { position < @links.size and @links[position].to == junction }
  }

// No two junctions have the same number.
spec fn is_numbering(junctions: Map<Id, Junction>) -> Bool {
  every id, junction in junctions {
    junction < junctions.size and every other, same in junctions { same != junction or other == id }
  }
}

spec fn Link.joins(self, junctions: Map<Id, Junction>, from: Id, to: Id) -> Bool {
  junctions.get(from) == @from and junctions.get(to) == @to
}

// The link is a direction in which one of the plan's roads may be driven, with its time and limits.
spec fn Link.is_from(self, plan: Plan, junctions: Map<Id, Junction>) -> Bool {
  plan.roads.get(@road) is some(road)
    and road.seconds == @seconds
    and road.limits == @limits
    and (@joins(junctions, road.from, road.to)
      or (@joins(junctions, road.to, road.from) and not road.one_way))
}

pub spec fn Streets.are_from(self, plan: Plan) -> Bool {
  every link in @links { link.is_from(plan, @junctions) }
}

// There's a link for each direction in which the road may be driven.
spec fn is_linked(id: Id, road: Road, links: [Link], junctions: Map<Id, Junction>) -> Bool {
  (any link in links {
    link.road == id and link.joins(junctions, road.from, road.to)
  })
    and (road.one_way or any link in links {
      link.road == id and link.joins(junctions, road.to, road.from)
    })
}

// The links are just the plan's roads that aren't closed.
pub spec fn Streets.are_open(self, plan: Plan, kind: Kind, at: Moment) -> Bool {
  @are_from(plan)
    and (every link in @links { not rules.is_closed(plan, link.road, kind, at) })
    and every id, road in plan.roads {
      rules.is_closed(plan, id, kind, at) or is_linked(id, road, @links, @junctions)
    }
}

pub spec fn Streets.is_named(self, junction: Junction, id: Id) -> Bool {
  @junctions.get(id) == junction
}

pub spec fn Streets.admit(self, vehicle: Vehicle, road: Id) -> Bool {
  any link in @links { link.road == road and rules.can_carry(link.limits, vehicle) }
}

pub fn open_to(plan: Plan, kind: Kind, at: Moment) -> Streets {
  claim result.are_open(plan, kind, at)

  closed = plan.closed_roads(kind, at)
  var junctions = Map<Id, Junction>(), links = List<Link>()
  for id, road in plan.roads {
    invariant is_numbering(junctions)
    invariant every link in links { link.is_from(plan, junctions) and not closed.has(link.road) }
    invariant every done, each in plan.roads {
      _rest.has(done) or closed.has(done) or is_linked(done, each, links, junctions)
    }

    (from, to) = (number(edit junctions, road.from), number(edit junctions, road.to))
    if closed.has(id) { continue }

    link = Link { road: id, from, to, seconds: road.seconds, limits: road.limits }
    links.push(link)
    if not road.one_way { links.push(Link { ..link, from: to, to: from }) }
  }

  var arriving = List.filled(junctions.size, List<Size>())
  for position, link in links { arriving[link.to].push(position) }

  Streets { junctions, links, arriving }
}

fn number(edit junctions: Map<Id, Junction>, id: Id) -> Junction {
  claim if is_numbering(old junctions) { is_numbering(junctions) }
  claim junctions.get(id) == result
  claim every other, junction in old junctions { junctions.get(other) == junction }

  next = junctions.size
  junctions.get_or_insert(id, next)
}

pub fn Streets.junction(self, id: Id) -> Junction {
  @junctions.get(id) else panic("a plan is only calculated if each of its junctions is on a road")
}

// How long one vehicle takes from the station where it is to each junction.
pub type Reach {
  pub readonly vehicle: Vehicle,
  pub readonly start: Junction,
  paths: graph.ShortestPaths,
}
  claim @paths.cost(@start) == 0

pub fn Reach.seconds_to(self, junction: Junction) -> Int? { @paths.cost(junction) }

spec fn Reach.is_no_faster_by(self, link: Link) -> Bool {
  if @seconds_to(link.from) is some(before) {
    @seconds_to(link.to) is some(after) and after <= before + link.seconds
  }
}

// No link that can carry the vehicle would get it anywhere sooner.
pub spec fn Streets.have_no_shortcut(self, reach: Reach) -> Bool {
  every link in @links {
    if rules.can_carry(link.limits, reach.vehicle) { reach.is_no_faster_by(link) }
  }
}

// If no one link is a shortcut, no route is.
pub proof fn no_route_is_faster(
  streets: Streets,
  reach: Reach,
  plan: Plan,
  at: Moment,
  from: Id,
  route: [Id],
  to: Id,
) {
  require streets.are_open(plan, reach.vehicle.kind, at) and streets.have_no_shortcut(reach)
  require rules.leads(plan, from, route, to)
  require every road in route { rules.may_use(plan, reach.vehicle, road, at) }
  claim if streets.seconds_to(reach, from) is some(before) {
    streets.seconds_to(reach, to) is some(after)
      and after <= before + rules.seconds_along(plan, route)
  }

  if route.first() is some(first)
      and plan.roads.get(first) is some(road)
      and rules.far_end(road, from) is some(next) {
    no_route_is_faster(streets, reach, plan, at, next, route[1..], to)
  }
}

pub spec fn Streets.seconds_to(self, reach: Reach, id: Id) -> Int? {
  reach.seconds_to(try @junctions.get(id))
}

pub fn Streets.reach(self, vehicle: Vehicle, start: Junction) -> Reach {
  claim result.vehicle == vehicle and result.start == start
  claim @have_no_shortcut(result)

  var edges = List<(Int, Int)>(), costs = List<u32>()
  for done, link in @links {
    invariant costs.size == edges.size and search.are_seconds(costs)
    invariant every each in @links[..done] {
      if rules.can_carry(each.limits, vehicle) {
        any edge in 0..edges.size {
          edges[edge].0 == each.from and edges[edge].1 == each.to and costs[edge] == each.seconds
        }
      }
    }

    if not link.limits.carry(vehicle) { continue }
    edges.push((link.from, link.to))
    costs.push(u32(link.seconds))
  }

  Reach { vehicle, start, paths: search.fastest(@junctions.size, edges, costs, start) }
}

// `rules.leads`, for junctions that are given by number.
pub spec fn Streets.leads(self, plan: Plan, start: Junction, route: [Id], end: Junction) -> Bool {
  every from: Id, to: Id {
    if @is_named(start, from) and @is_named(end, to) { rules.leads(plan, from, route, to) }
  }
}

// Returns the roads to take, in order, to a junction that's within reach.
//
// This walks back from the end, and takes the lowest id wherever two roads are equally fast. The
// search's own path would depend on the order of its work, so closing a road far away could change
// a route, and send stations a page for nothing.
pub fn Streets.route(self, reach: Reach, end: Junction) -> List<Id> {
  claim every road in result { @admit(reach.vehicle, road) }
  claim every plan: Plan {
    if @are_from(plan) {
      @leads(plan, reach.start, result, end)
        and rules.seconds_along(plan, result) == reach.seconds_to(end)
    }
  }

  var roads = List<Id>(), at = end
  var left = reach.seconds_to(end) else panic("the end is within reach")
  spec total = left
  while at != reach.start {
    invariant reach.seconds_to(at) == left
    invariant every plan: Plan {
      if @are_from(plan) {
        @leads(plan, at, roads.reversed(), end) and left + rules.seconds_along(plan, roads) == total
      }
    }

    link = @links[@last_link(reach, at, left)]
    roads.push(link.road)
    at = link.from
    left -= link.seconds
  }

  roads.reverse()
  roads
}

// The position of the link by which the vehicle arrives at a junction after `seconds`.
fn Streets.last_link(self, reach: Reach, junction: Junction, seconds: Int) -> Size {
  claim result < @links.size and rules.can_carry(@links[result].limits, reach.vehicle)
  claim @links[result].to == junction
  claim reach.seconds_to(@links[result].from) == seconds - @links[result].seconds

  var best: Size? = none
  for position in @arriving[junction] {
    link = @links[position]
    is_fastest = reach.seconds_to(link.from) == seconds - link.seconds
    if not is_fastest or not link.limits.carry(reach.vehicle) { continue }
    if best is some(other) and @links[other].road < link.road { continue }
    best = position
  }

  best else panic("the search got here by some link")
}
