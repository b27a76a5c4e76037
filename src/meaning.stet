// What an export does, said as plainly as possible, for the claims. None of this is ever run.
import ./bulk { Bulk, Measure }
import ./link_graph { Link, LinkGraph, Node, top }

// Whether an export that starts at a node ever gets this many steps below it.
pub spec fn can_descend(nodes: [Node], at: Int, steps: Int) -> Bool {
  decreases max(steps, 0)

  if not 0 <= at < nodes.size { return false }
  steps <= 0 or any edge in nodes[at].edges { can_descend(nodes, edge.to, steps - 1) }
}

pub spec fn is_endless(nodes: [Node], at: Int) -> Bool {
  every steps: Int { can_descend(nodes, at, steps) }
}

pub spec fn all_end(nodes: [Node]) -> Bool {
  every at in 0..nodes.size { not is_endless(nodes, at) }
}

// What an export copies from its first few levels, by walking every branch.
pub spec fn copied(nodes: [Node], at: Int, levels: Int, measure: Measure) -> Int {
  decreases max(levels, 0)

  if levels <= 0 or not 0 <= at < nodes.size { return 0 }
  nodes[at].own.amount(measure)
    + nodes[at].edges.sum(edge => copied(nodes, edge.to, levels - 1, measure))
}

// Whether this total is what an export copies, once it has been through all the levels there are.
pub spec fn is_exact(nodes: [Node], at: Int, total: Bulk) -> Bool {
  every levels: Int {
    every measure: Measure {
      if not can_descend(nodes, at, levels) {
        total.amount(measure) == copied(nodes, at, levels, measure)
      }
    }
  }
}

// The same walk as `copied`, except that it skips one link wherever it meets it.
pub spec fn copied_skipping(
  nodes: [Node],
  at: Int,
  levels: Int,
  measure: Measure,
  link: Int,
) -> Int {
  decreases max(levels, 0)

  if levels <= 0 or not 0 <= at < nodes.size { return 0 }
  nodes[at].own.amount(measure) + nodes[at].edges.sum(edge => {
    if edge.link == link { 0 } else { copied_skipping(nodes, edge.to, levels - 1, measure, link) }
  })
}

// How many times a walk of every branch follows one link, in its first few levels.
pub spec fn follows(nodes: [Node], at: Int, levels: Int, link: Int) -> Int {
  claim result >= 0
  decreases max(levels, 0)

  if levels <= 0 or not 0 <= at < nodes.size { return 0 }
  nodes[at].edges.sum(
    edge => (if edge.link == link { 1 } else { 0 }) + follows(nodes, edge.to, levels - 1, link)
  )
}

// How many times a walk of every branch comes to `goal`, in its first few levels.
pub spec fn arrivals(nodes: [Node], at: Int, levels: Int, goal: Int) -> Int {
  claim result >= 0
  decreases max(levels, 0)

  if levels <= 0 or not 0 <= at < nodes.size { return 0 }
  (if at == goal { 1 } else { 0 })
    + nodes[at].edges.sum(edge => arrivals(nodes, edge.to, levels - 1, goal))
}

// Whether an export of the top, which has to end, ever comes to a node.
pub spec fn is_reached(nodes: [Node], goal: Int) -> Bool {
  any levels: Int {
    not can_descend(nodes, top, levels) and arrivals(nodes, top, levels, goal) > 0
  }
}

pub spec fn reaches_all(nodes: [Node]) -> Bool {
  every at in 0..nodes.size { is_reached(nodes, at) }
}

// Whether this is `whole` with no cycle, for want of these links, none of which is kept.
pub spec fn is_a_plan(
  left: LinkGraph,
  whole: LinkGraph,
  kept: Set<Size>,
  left_out: Set<Size>,
) -> Bool {
  left.is_all_but(whole, left_out)
    and (every number in kept { not left_out.has(number) })
    and all_end(left.nodes)
}

// Whether an export of the top follows a link this many times, and would copy this much less if it
// skipped that link.
pub spec fn is_exact_for_link(nodes: [Node], link: Int, times: Int, saved: Bulk) -> Bool {
  every levels: Int {
    every measure: Measure {
      if not can_descend(nodes, top, levels) {
        times == follows(nodes, top, levels, link)
          and saved.amount(measure)
            == copied(nodes, top, levels, measure)
              - copied_skipping(nodes, top, levels, measure, link)
      }
    }
  }
}

// The same walk as `copied`, except that it also follows one more link wherever it meets it.
pub spec fn copied_restoring(
  nodes: [Node],
  at: Int,
  levels: Int,
  measure: Measure,
  link: Link,
) -> Int {
  decreases max(levels, 0)

  if levels <= 0 or not 0 <= at < nodes.size { return 0 }
  nodes[at].own.amount(measure)
    + nodes[at].edges.sum(edge => copied_restoring(nodes, edge.to, levels - 1, measure, link))
    + if at == link.from { copied_restoring(nodes, link.to, levels - 1, measure, link) } else { 0 }
}

// Whether an export of `left` comes this many times to the folder of a link that's only in `whole`,
// and would copy this much more if that link were put back.
pub spec fn is_exact_if_restored(
  whole: [Node],
  left: [Node],
  link: Link,
  times: Int,
  added: Bulk,
) -> Bool {
  every levels: Int {
    every measure: Measure {
      if not can_descend(whole, top, levels) {
        times == arrivals(left, top, levels, link.from)
          and added.amount(measure)
            == copied_restoring(left, top, levels, measure, link)
              - copied(left, top, levels, measure)
      }
    }
  }
}

// Whether an export can go from each of these nodes straight to the next.
pub spec fn is_route(nodes: [Node], route: [Int]) -> Bool {
  (every at in route { 0 <= at < nodes.size }) and every i in 0..route.size - 1 {
    any edge in nodes[route[i]].edges { edge.to == route[i + 1] }
  }
}

// Any list of nodes at all, however long.
pub spec data Trip { stops: List<Int> }

pub spec fn is_round_trip(stops: [Int]) -> Bool {
  stops.size > 1 and stops[0] == stops[stops.size - 1]
}

pub spec fn has_no_cycle(nodes: [Node]) -> Bool {
  every trip: Trip {
    not (is_round_trip(trip.stops) and is_route(nodes, trip.stops))
  }
}

// No folder is inside itself.
pub spec fn subfolders_nest(nodes: [Node]) -> Bool {
  every trip: Trip {
    not (is_round_trip(trip.stops) and every i in 0..trip.stops.size - 1 {
      has_subfolder(nodes, trip.stops[i], trip.stops[i + 1])
    })
  }
}

pub spec fn has_subfolder(nodes: [Node], from: Int, to: Int) -> Bool {
  0 <= from < nodes.size and any edge in nodes[from].edges { edge.to == to and edge.link is none }
}

// Whether there's a cycle that has no link on it but those that are kept.
pub spec fn keeps_a_cycle(nodes: [Node], kept: Set<Size>) -> Bool {
  any trip: Trip {
    is_round_trip(trip.stops) and every i in 0..trip.stops.size - 1 {
      has_to_lead(nodes, kept, trip.stops[i], trip.stops[i + 1])
    }
  }
}

// Whether a real subfolder or a kept link leads straight from one node to the other.
pub spec fn has_to_lead(nodes: [Node], kept: Set<Size>, from: Int, to: Int) -> Bool {
  0 <= from < nodes.size and any edge in nodes[from].edges {
    edge.to == to and if edge.link is some(number) { kept.has(number) }
  }
}

// A round trip that never climbs can't descend either.
pub proof fn stays_level(stops: [Int], height: fn(Int) -> Int) {
  require is_round_trip(stops)
  require every i in 0..stops.size - 1 { height(stops[i + 1]) <= height(stops[i]) }
  claim every i in 0..stops.size { height(stops[i]) == height(stops[0]) }
}

// These two lemmas show that a node is endless just if it can reach a cycle.
pub proof fn a_cycle_is_endless(nodes: [Node], route: [Int], repeated: Int) {
  require is_route(nodes, route), 0 <= repeated < route.size - 1
  require route[repeated] == route[route.size - 1]
  claim is_endless(nodes, route[0])

  prove every steps: Int { can_descend(nodes, route[0], steps) } by {
    go_round(nodes, route, repeated, 0, steps)
  }
}

pub proof fn the_endless_reach_a_cycle(nodes: [Node], at: Int) {
  require is_endless(nodes, at)
  claim is_route(nodes, descent(nodes, at, nodes.size)), descent(nodes, at, nodes.size)[0] == at
  claim not descent(nodes, at, nodes.size).all_distinct(node => node)

  // A route of this many steps has more stops than there are nodes, so it repeats one.
  prove can_descend(nodes, at, nodes.size)

  spec route = descent(nodes, at, nodes.size)
  if route.all_distinct(node => node) { pigeonhole_in_range(route, node => node, 0, nodes.size) }
}

pub proof fn without_a_cycle_all_end(nodes: [Node], at: Size) {
  require has_no_cycle(nodes), nodes.size <= Size.max_items()
  claim not is_endless(nodes, at)

  if is_endless(nodes, at) {
    the_endless_reach_a_cycle(nodes, at)
    spec route = descent(nodes, at, nodes.size)
    prove every last in 0..route.size {
      every first in 0..last { route[first] != route[last] }
    } by {
      spec trip = Trip { stops: route[first..last + 1] }
      prove is_route(nodes, trip.stops)
    }
  }
}

pub proof fn ends_within_its_size(nodes: [Node], at: Size) {
  require all_end(nodes)
  claim not can_descend(nodes, at, nodes.size)

  if can_descend(nodes, at, nodes.size) {
    spec route = descent(nodes, at, nodes.size)
    prove every last in 0..route.size {
      every first in 0..last { route[first] != route[last] }
    } by {
      if route[first] == route[last] { a_cycle_is_endless(nodes, route[..last + 1], first) }
    }

    pigeonhole_in_range(route, node => node, 0, nodes.size)
  }
}

proof fn go_round(nodes: [Node], route: [Int], repeated: Int, i: Int, steps: Int) {
  require is_route(nodes, route), 0 <= repeated < route.size - 1, 0 <= i < route.size - 1
  require route[repeated] == route[route.size - 1]
  claim can_descend(nodes, route[i], steps)
  decreases max(steps, 0)

  if steps > 0 {
    go_round(nodes, route, repeated, if i + 2 == route.size { repeated } else { i + 1 }, steps - 1)
  }
}

// A route of this many steps, if there is one.
pub spec fn descent(nodes: [Node], at: Int, steps: Int) -> [Int] {
  claim result.size > 0 and result[0] == at
  claim if steps >= 0 and can_descend(nodes, at, steps) {
    result.size == steps + 1 and is_route(nodes, result)
  }

  decreases max(steps, 0)

  if steps <= 0 or not 0 <= at < nodes.size { return [at] }
  edges = nodes[at].edges
  k = edges.find_where(edge => can_descend(nodes, edge.to, steps - 1)) else return [at]
  [at] + descent(nodes, edges[k].to, steps - 1)
}
