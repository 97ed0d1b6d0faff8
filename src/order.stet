// Puts the vehicles that can reach a district in the order in which they're sent.
import ./plan { Exception, Id }

// A vehicle that can reach the district, and its exception there if it has one.
pub data Arrival { vehicle: Id, seconds: Int, exception: Exception? }

fn is_ahead(a: Arrival, b: Arrival) -> Bool {
  a.seconds < b.seconds or (a.seconds == b.seconds and a.vehicle < b.vehicle)
}

// Those that have no exception are in order of time, and then of id.
pub spec fn follows_times(order: [Arrival]) -> Bool {
  every later in 0..order.size {
    every earlier in 0..later {
      (a, b) = (order[earlier], order[later])
      if a.exception is none and b.exception is none { not is_ahead(b, a) }
    }
  }
}

// A vehicle with an exception takes its place, or moves up if there are too few to go ahead of it.
// The others fill the rest, fastest first.
pub fn rank(arrivals: [Arrival]) -> List<Arrival> {
  claim follows_times(result)
  claim is_permutation(result, arrivals)

  var order = arrivals.filter(arrival => arrival.exception is none)
  order.sort_with(is_ahead)

  // The earliest place goes in first, so that no exception pushes another out of its place.
  var excepted = arrivals.filter(arrival => arrival.exception is not none)
  excepted.sort_with((a, b) => a.place() < b.place())
  spec others = order
  prove is_permutation(others + excepted, arrivals)
  for done, arrival in excepted {
    invariant is_permutation(order, others + excepted[..done])

    order.insert(min(arrival.place() - 1, order.size), arrival)
  }

  order
}

fn Arrival.place(self) -> Int {
  @exception?.place else panic("only an exception has a place")
}
