// Why no export is smaller than the one with the cheapest ways: it would visit each node as often.
part of smallest

// How many times an export comes to a node. One that ends has no more levels than there are nodes.
spec fn visits_to(nodes: [Node], goal: Int) -> Int { arrivals(nodes, top, nodes.size, goal) }

spec fn edges_between(nodes: [Node], from: Int, to: Int) -> Int {
  if 0 <= from < nodes.size { nodes[from].edges.count(edge => edge.to == to) } else { 0 }
}

spec fn own_bytes(nodes: [Node], at: Int) -> Int {
  if 0 <= at < nodes.size { nodes[at].own.amount(:bytes) } else { 0 }
}

spec fn is_target(nodes: [Node], links: Set<Size>, to: Int) -> Bool {
  any node in nodes {
    any edge in node.edges { edge.to == to and edge.is_among(links) }
  }
}

spec fn reach_alike(a: [Node], b: [Node]) -> Bool {
  every at in 0..a.size { is_reached(a, at) == is_reached(b, at) }
}

spec fn are_cheapest(nodes: [Node], smallest: [Node], ways: Set<Size>) -> Bool {
  not is_target(nodes, ways, top) and every from, node in nodes {
    every edge in node.edges {
      if is_target(nodes, ways, edge.to) and visits_to(smallest, from) > 0 {
        visits_to(smallest, edge.to) <= visits_to(smallest, from)
      }
    }
  }
}

proof fn none_is_smaller(
  graph: LinkGraph,
  kept: Set<Size>,
  ways: Set<Size>,
  reached: [Bool],
  smallest: LinkGraph,
  total: Bulk,
) {
  require all_end(smallest.nodes), smallest.has_only(graph, kept.union(ways))
  require are_cheapest(graph.nodes, smallest.nodes, ways), marks_reached(smallest.nodes, reached)
  require is_exact(smallest.nodes, top, total)
  claim always_copies(graph, kept, reached, total.amount(:bytes))

  ends_within_its_size(smallest.nodes, top)
  prove every left: LinkGraph {
    every left_out: Set<Size> {
      every levels: Int {
        if is_a_plan(left, graph, kept, left_out)
            and marks_reached(left.nodes, reached)
            and not can_descend(left.nodes, top, levels) {
          copied(left.nodes, top, levels, :bytes) >= total.amount(:bytes)
        }
      }
    }
  } by {
    prove every at in 0..graph.nodes.size {
      visits_to(smallest.nodes, at) <= visits_to(left.nodes, at)
    } by {
      visits_as_often(graph, kept, ways, smallest, left, left_out, at, 0)
    }

    more_visits_copy_more(smallest, left, levels)
  }
}

// The induction goes up from `at`, and can't go on for ever, since `steps` lie below it.
proof fn visits_as_often(
  graph: LinkGraph,
  kept: Set<Size>,
  ways: Set<Size>,
  smallest: LinkGraph,
  left: LinkGraph,
  left_out: Set<Size>,
  at: Size,
  steps: Int,
) {
  require all_end(smallest.nodes), smallest.has_only(graph, kept.union(ways))
  require is_a_plan(left, graph, kept, left_out), reach_alike(left.nodes, smallest.nodes)
  require are_cheapest(graph.nodes, smallest.nodes, ways)
  require 0 <= steps <= graph.nodes.size, can_descend(left.nodes, at, steps)
  claim visits_to(smallest.nodes, at) <= visits_to(left.nodes, at)
  decreases graph.nodes.size - steps

  spec size = graph.nodes.size
  ends_within_its_size(left.nodes, at)
  prove every from in 0..size {
    if edges_between(left.nodes, from, at) > 0 {
      visits_to(smallest.nodes, from) <= visits_to(left.nodes, from)
    }
  } by {
    visits_as_often(graph, kept, ways, smallest, left, left_out, from, steps + 1)
  }

  prove every node in 0..size {
    (visits_to(smallest.nodes, node) > 0) == (visits_to(left.nodes, node) > 0)
  } by {
    reached_if_visited(smallest, node)
    reached_if_visited(left, node)
  }

  visits_come_by_edges(left, at)
  if is_target(graph.nodes, ways, at) {
    // Some folder still leads there, and that alone brings enough visits.
    prove every from in 0..size {
      if visits_by(left.nodes, from, at) > 0 {
        visits_by(left.nodes, from, at) >= visits_to(smallest.nodes, at)
      }
    } by {
      leaving_out_adds_no_edge(graph, left, left_out, from, at)
      prove edges_between(left.nodes, from, at) > 0 and visits_to(left.nodes, from) > 0
      prove visits_to(smallest.nodes, at) <= visits_to(smallest.nodes, from)
      prove visits_to(left.nodes, from) <= visits_by(left.nodes, from, at)
    }

    one_term_is_enough(size, from => visits_by(left.nodes, from, at), visits_to(smallest.nodes, at))
  } else {
    // Only subfolders and kept links lead there in the smallest export, and those all stay.
    visits_come_by_edges(smallest, at)
    prove every from in 0..size {
      visits_by(smallest.nodes, from, at) <= visits_by(left.nodes, from, at)
    } by {
      leaving_out_adds_no_edge(graph, left, left_out, from, at)
      count_of_filters(
        graph.nodes[from].edges,
        edge => edge.link is none or edge.is_among(kept.union(ways)),
        edge => not (edge.link is some(number) and left_out.has(number)),
        at,
      )
      prove edges_between(smallest.nodes, from, at) <= edges_between(left.nodes, from, at)
    }
  }
}

proof fn one_term_is_enough(size: Int, term: fn(Int) -> Int, least: Int) {
  require least >= 0, every at in 0..size { term(at) == 0 or term(at) >= least }
  claim range_list(0, size).sum(term) == 0 or range_list(0, size).sum(term) >= least
  decreases max(size, 0)

  if size > 0 { one_term_is_enough(size - 1, term, least) }
}

proof fn count_of_filters(edges: [Edge], few: fn(Edge) -> Bool, many: fn(Edge) -> Bool, to: Int) {
  require every edge in edges {
    if edge.to == to and few(edge) { many(edge) }
  }

  claim edges.filter(few).count(edge => edge.to == to)
    <= edges.filter(many).count(edge => edge.to == to)
}

proof fn leaving_out_adds_no_edge(
  graph: LinkGraph,
  left: LinkGraph,
  left_out: Set<Size>,
  from: Int,
  to: Int,
) {
  require left.is_all_but(graph, left_out)
  claim edges_between(left.nodes, from, to) <= edges_between(graph.nodes, from, to)
}

// The visits to `to` that come straight from `from`.
spec fn visits_by(nodes: [Node], from: Int, to: Int) -> Int {
  claim result >= 0

  visits_to(nodes, from) * edges_between(nodes, from, to)
}

proof fn visits_come_by_edges(graph: LinkGraph, to: Size) {
  require all_end(graph.nodes)
  claim visits_to(graph.nodes, to)
    == (if to == top { 1 } else { 0 })
      + range_list(0, graph.nodes.size).sum(from => visits_by(graph.nodes, from, to))

  spec size = graph.nodes.size
  ends_within_its_size(graph.nodes, top)
  arrivals_settle(graph.nodes, top, size, size + 1, to)
  arrivals_come_by_edges(graph, top, size, to)
}

proof fn arrivals_come_by_edges(graph: LinkGraph, at: Size, levels: Int, to: Size) {
  require at < graph.nodes.size, levels >= 0
  claim arrivals(graph.nodes, at, levels + 1, to)
    == (if at == to { 1 } else { 0 }) + range_list(0, graph.nodes.size)
      .sum(from => arrivals(graph.nodes, at, levels, from) * edges_between(graph.nodes, from, to))
  decreases levels

  if levels > 0 {
    weighed_arrivals_split(graph, at, levels, from => edges_between(graph.nodes, from, to))
    prove every edge in graph.nodes[at].edges {
      arrivals(graph.nodes, edge.to, levels, to)
        == (if edge.to == to { 1 } else { 0 }) + range_list(0, graph.nodes.size).sum(
          from => arrivals(graph.nodes, edge.to, levels - 1, from)
            * edges_between(graph.nodes, from, to)
        )
    } by {
      arrivals_come_by_edges(graph, edge.to, levels - 1, to)
    }
  }
}

proof fn more_visits_copy_more(smallest: LinkGraph, left: LinkGraph, levels: Int) {
  require all_end(left.nodes), not can_descend(left.nodes, top, levels)
  require left.nodes.size == smallest.nodes.size,
    every at, node in left.nodes {
      node.own == smallest.nodes[at].own
        and visits_to(smallest.nodes, at) <= visits_to(left.nodes, at)
    }

  claim copied(smallest.nodes, top, smallest.nodes.size, :bytes)
    <= copied(left.nodes, top, levels, :bytes)

  spec size = left.nodes.size
  ends_within_its_size(left.nodes, top)
  each_arrival_copies(smallest, top, size)
  each_arrival_copies(left, top, levels)
  prove every at in 0..size {
    arrivals(smallest.nodes, top, size, at) * own_bytes(smallest.nodes, at)
      <= arrivals(left.nodes, top, levels, at) * own_bytes(left.nodes, at)
  } by {
    arrivals_settle(left.nodes, top, size, levels, at)
  }
}

proof fn each_arrival_copies(graph: LinkGraph, at: Size, levels: Int) {
  require at < graph.nodes.size
  claim copied(graph.nodes, at, levels, :bytes) == range_list(0, graph.nodes.size)
    .sum(node => arrivals(graph.nodes, at, levels, node) * own_bytes(graph.nodes, node))
  decreases max(levels, 0)

  if levels > 0 {
    weighed_arrivals_split(graph, at, levels, node => own_bytes(graph.nodes, node))
    prove every edge in graph.nodes[at].edges {
      copied(graph.nodes, edge.to, levels - 1, :bytes) == range_list(0, graph.nodes.size).sum(
        node => arrivals(graph.nodes, edge.to, levels - 1, node) * own_bytes(graph.nodes, node)
      )
    } by {
      each_arrival_copies(graph, edge.to, levels - 1)
    }
  }
}

// A walk's arrivals, each with a weight, are its start and the arrivals of the walks by each edge.
proof fn weighed_arrivals_split(graph: LinkGraph, at: Size, levels: Int, weight: fn(Int) -> Int) {
  require at < graph.nodes.size, levels > 0
  claim range_list(0, graph.nodes.size)
      .sum(node => arrivals(graph.nodes, at, levels, node) * weight(node))
    == weight(at) + graph.nodes[at].edges.sum(
      edge => range_list(0, graph.nodes.size)
        .sum(node => arrivals(graph.nodes, edge.to, levels - 1, node) * weight(node))
    )

  spec nodes = graph.nodes
  spec edges = nodes[at].edges
  spec all = range_list(0, nodes.size)
  prove every node in all {
    arrivals(nodes, at, levels, node) * weight(node)
      == (if node == at { weight(at) } else { 0 })
        + edges.sum(edge => arrivals(nodes, edge.to, levels - 1, node) * weight(node))
  } by {
    sum_scaled(
      edges,
      weight(node),
      edge => arrivals(nodes, edge.to, levels - 1, node),
      edge => arrivals(nodes, edge.to, levels - 1, node) * weight(node),
    )
  }

  sum_by_rows_or_columns(
    all,
    edges,
    (node, edge) => arrivals(nodes, edge.to, levels - 1, node) * weight(node),
    node => edges.sum(edge => arrivals(nodes, edge.to, levels - 1, node) * weight(node)),
    edge => all.sum(node => arrivals(nodes, edge.to, levels - 1, node) * weight(node)),
  )
  sum_differs_at(all, at, node => if node == at { weight(at) } else { 0 }, _ => 0)
  prove all.sum(node => arrivals(nodes, at, levels, node) * weight(node))
    == all.sum(node => if node == at { weight(at) } else { 0 }) + all.sum(
      node => edges.sum(edge => arrivals(nodes, edge.to, levels - 1, node) * weight(node))
    )
}

proof fn visits_are_arrivals(graph: LinkGraph, visits: [Nat]) {
  require all_end(graph.nodes)
  require every goal, count in visits { is_visit_count(graph.nodes, goal, count.value()) }
  claim every goal, count in visits { count.value() == visits_to(graph.nodes, goal) }

  ends_within_its_size(graph.nodes, top)
}

proof fn reached_if_visited(graph: LinkGraph, goal: Int) {
  require all_end(graph.nodes)
  claim is_reached(graph.nodes, goal) == (visits_to(graph.nodes, goal) > 0)

  ends_within_its_size(graph.nodes, top)
  prove every levels: Int {
    if not can_descend(graph.nodes, top, levels) {
      arrivals(graph.nodes, top, levels, goal) == visits_to(graph.nodes, goal)
    }
  } by {
    arrivals_settle(graph.nodes, top, levels, graph.nodes.size, goal)
  }
}
