// The graph library's search, with what the proofs about routes need to know of its answer.
import graph { Network, ShortestPaths }
import ./plan { max_seconds }

pub spec fn are_seconds(costs: [u32]) -> Bool {
  every cost in costs { 1 <= cost <= max_seconds }
}

pub fn fastest(node_count: Size, edges: [(Int, Int)], costs: [u32], start: Size) -> ShortestPaths {
  proved require costs.size == edges.size and are_seconds(costs)
  claim result.cost(start) == 0

  // No edge is a shortcut.
  claim every edge, (from, to) in edges {
    0 <= from < node_count
      and 0 <= to < node_count
      and if result.cost(from) is some(before) {
        result.cost(to) is some(after) and after <= before + costs[edge]
      }
  }

  network = Network.from_edges(node_count, edges) else panic("links join numbered junctions")

  // allow(slow-guard): there is only one start to check.
  paths = network.shortest_paths([start], costs)

  // The library gives a huge cost to a node that it doesn't reach. No real cost comes near that.
  prove is_stepwise(paths, node_count, start)
  prove every node in 0..node_count {
    if paths.cost(node) is some(cost) { cost <= max_seconds * node_count }
  } by {
    is_within_bound(paths, node_count, start, node)
  }

  paths
}

// Each node that's reached, other than the start, is one road beyond a nearer one.
spec fn is_stepwise(paths: ShortestPaths, node_count: Size, start: Size) -> Bool {
  paths.cost(start) == 0 and every node in 0..node_count {
    if node != start and paths.cost(node) is some(cost) {
      any previous in 0..node_count {
        paths.cost(previous) is some(before) and before < cost <= before + max_seconds
      }
    }
  }
}

spec fn count_nearer(paths: ShortestPaths, node_count: Size, cost: Int) -> Int {
  claim 0 <= result <= node_count

  range_list(0, node_count)
    .count(node => 0 <= node < node_count and paths.cost(node) is some(other) and other < cost)
}

// A node's path has at most one road for each node that's nearer.
proof fn is_within_bound(paths: ShortestPaths, node_count: Size, start: Size, node: Size) {
  require is_stepwise(paths, node_count, start) and node < node_count
  decreases count_nearer(paths, node_count, paths.cost(node) else 0)
  claim if paths.cost(node) is some(cost) {
    cost <= max_seconds * count_nearer(paths, node_count, cost)
  }

  if paths.cost(node) is some(cost) {
    prove every previous in 0..node_count {
      if paths.cost(previous) is some(before) and before < cost {
        nearer = count_nearer(paths, node_count, before)
        nearer < count_nearer(paths, node_count, cost) and before <= max_seconds * nearer
      }
    } by {
      is_within_bound(paths, node_count, start, previous)
    }
  }
}
