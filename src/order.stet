// Puts the vehicles that can reach a district in the order in which they're sent.
import ./plan { Exception, Id, Need }
import ./rules

// A vehicle that can reach the district, and its exception there if it has one.
pub data Arrival { vehicle: Id, seconds: Int, exception: Exception? }

fn is_ahead(a: Arrival, b: Arrival) -> Bool {
  a.seconds < b.seconds or (a.seconds == b.seconds and a.vehicle < b.vehicle)
}

// Those that have no exception are in order of time, and then of id.
pub spec fn follows_times(order: [Arrival]) -> Bool {
  every later in 0..order.size {
    every earlier in 0..later {
      (a, b) = (order[earlier], order[later])
      if a.exception is none and b.exception is none { not is_ahead(b, a) }
    }
  }
}

// No two have an exception for the same place.
pub spec fn have_own_places(arrivals: [Arrival]) -> Bool {
  every later in 0..arrivals.size {
    every earlier in 0..later {
      arrivals[later].exception is none
        or arrivals[later].exception?.place != arrivals[earlier].exception?.place
    }
  }
}

// One that has an exception is in its place, or is higher up and followed only by later places.
pub spec fn follows_places(order: [Arrival]) -> Bool {
  every index, arrival in order {
    if arrival.exception is some(exception) {
      index < exception.place
        and (index + 1 == exception.place or every later in index + 1..order.size {
          order[later].exception is some(other) and other.place > exception.place
        })
    }
  }
}

// A vehicle with an exception takes its place, or moves up if there are too few to go ahead of it.
// The others fill the rest, fastest first.
pub fn rank(arrivals: [Arrival]) -> List<Arrival> {
  claim follows_times(result)
  claim if have_own_places(arrivals) { follows_places(result) }
  claim is_permutation(result, arrivals)

  var order = arrivals.filter(arrival => arrival.exception is none)
  order.sort_with(is_ahead)

  // The earliest place goes in first, so that no exception pushes another out of its place.
  var excepted = arrivals.filter(arrival => arrival.exception is not none)
  excepted.sort_with((a, b) => a.place() < b.place())
  spec others = order
  prove is_permutation(others + excepted, arrivals)
  prove if have_own_places(arrivals) { have_own_places(excepted) }
  for done, arrival in excepted {
    invariant if have_own_places(arrivals) { follows_places(order) }
    invariant if have_own_places(arrivals) {
      every each in order {
        if each.exception is some(placed) {
          every next in done..excepted.size {
            excepted[next].exception is some(x) and placed.place < x.place
          }
        }
      }
    }

    invariant is_permutation(order, others + excepted[..done])

    order.insert(min(arrival.place() - 1, order.size), arrival)
  }

  order
}

// It's too far off to be a backup, and has no exception and no claim to a required place.
pub spec fn may_be_left_off(arrival: Arrival, kept: [Arrival], need: Need) -> Bool {
  rules.is_distant(need, arrival.seconds)
    and arrival.exception is none
    and kept.size >= need.required
    and every each in kept { each.exception is not none or not is_ahead(arrival, each) }
}

pub spec fn drops_just_distant_backups(kept: [Arrival], arrivals: [Arrival], need: Need) -> Bool {
  (every place in need.required..kept.size {
    kept[place].exception is not none or not rules.is_distant(need, kept[place].seconds)
  }) and every arrival in arrivals { kept.has(arrival) or may_be_left_off(arrival, kept, need) }
}

// No vehicle is there twice, and no two exceptions compete for a place.
pub spec fn can_be_ranked(arrivals: [Arrival]) -> Bool {
  arrivals.all_distinct(arrival => arrival.vehicle) and have_own_places(arrivals)
}

// The same order, without the backups that are too far off and have no exception. Those that are
// left are ranked again, so that an exception keeps its place when one ahead of it has gone.
pub fn shortlist(arrivals: [Arrival], need: Need) -> List<Arrival> {
  claim follows_times(result)
  claim every arrival in result { arrivals.has(arrival) }
  claim if arrivals.all_distinct(each => each.vehicle) { result.all_distinct(each => each.vehicle) }
  claim if need.backups_within_seconds is none { result == rank(arrivals) }
  claim if can_be_ranked(arrivals) {
    follows_places(result)
      and drops_just_distant_backups(result, arrivals, need)
      and result.first_items(need.required) == rank(arrivals).first_items(need.required)
  }

  ranked = rank(arrivals)
  limit = need.backups_within_seconds else return ranked
  required = ranked.first_items(need.required)
  left = ranked.filter(arrival => {
    arrival.seconds <= limit or arrival.exception is not none or required.has(arrival)
  })

  kept = rank(left)
  prove every arrival in kept { ranked.has(arrival) }
  prove if arrivals.all_distinct(each => each.vehicle) { kept.all_distinct(each => each.vehicle) }
  prove if can_be_ranked(arrivals) { kept.first_items(need.required) == required } by {
    begin_alike(ranked, kept, required.size)
  }

  kept
}

spec fn is_ranked(order: [Arrival]) -> Bool {
  order.all_distinct(arrival => arrival.vehicle) and follows_times(order) and follows_places(order)
}

// Leaving out vehicles from further down doesn't change who has the first places.
proof fn begin_alike(all: [Arrival], kept: [Arrival], count: Size) {
  require is_ranked(all) and is_ranked(kept) and count <= all.size
  require every arrival in kept { all.has(arrival) }
  require every place in 0..count { kept.has(all[place]) }
  decreases count
  claim count <= kept.size and every place in 0..count { kept[place] == all[place] }

  if count > 0 { begin_alike(all, kept, count - 1) }
}

fn Arrival.place(self) -> Int {
  @exception?.place else panic("only an exception has a place")
}
