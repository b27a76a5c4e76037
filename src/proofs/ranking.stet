// Why a link's bulk is its target's total, times the number of routes to its folder.
part of ranking

proof fn visits_measure_a_link(nodes: [Node], link: Link, times: Int, target: Bulk, added: Bulk) {
  require has_distinct_links(nodes),
    has_link(nodes, link),
    not is_endless(nodes, link.from),
    link.to < nodes.size
  require is_visit_count(nodes, link.from, times), is_exact(nodes, link.to, target)
  require every measure: Measure { added.amount(measure) == target.amount(measure) * times }
  claim is_exact_for_link(nodes, link.number, times, added)

  prove every levels: Int {
    every measure: Measure {
      if not can_descend(nodes, top, levels) {
        times == follows(nodes, top, levels, link.number)
          and added.amount(measure)
            == copied(nodes, top, levels, measure)
              - copied_skipping(nodes, top, levels, measure, link.number)
      }
    }
  } by {
    each_arrival_follows(nodes, top, levels, link)
    each_arrival_adds(nodes, top, levels, measure, link, target)
  }
}

proof fn each_arrival_follows(nodes: [Node], at: Int, levels: Int, link: Link) {
  require has_distinct_links(nodes), has_link(nodes, link)
  claim follows(nodes, at, levels, link.number) == arrivals(nodes, at, levels, link.from)
  decreases max(levels, 0)

  if levels > 0 and 0 <= at < nodes.size {
    spec edges = nodes[at].edges
    prove every edge in edges {
      follows(nodes, edge.to, levels - 1, link.number)
        == arrivals(nodes, edge.to, levels - 1, link.from)
    } by {
      each_arrival_follows(nodes, edge.to, levels - 1, link)
    }
  }
}

proof fn one_edge_is_the_link(nodes: [Node], at: Int, link: Link, amount: Int) {
  require has_distinct_links(nodes), has_link(nodes, link), 0 <= at < nodes.size
  claim nodes[at].edges.sum(edge => if edge.link == link.number { amount } else { 0 })
    == if at == link.from { amount } else { 0 }
  claim every edge in nodes[at].edges {
    if edge.link == link.number { at == link.from and edge.to == link.to }
  }
}

proof fn each_arrival_adds(
  nodes: [Node],
  at: Int,
  levels: Int,
  measure: Measure,
  link: Link,
  target: Bulk,
) {
  require has_distinct_links(nodes),
    has_link(nodes, link),
    not is_endless(nodes, link.from),
    link.to < nodes.size
  require levels <= Int.max_value(),
    is_exact(nodes, link.to, target),
    not can_descend(nodes, at, levels)
  claim copied(nodes, at, levels, measure)
      - copied_skipping(nodes, at, levels, measure, link.number)
    == target.amount(measure) * arrivals(nodes, at, levels, link.from)
  decreases max(levels, 0)

  if levels > 0 and 0 <= at < nodes.size {
    spec edges = nodes[at].edges
    spec amount = target.amount(measure)
    one_edge_is_the_link(nodes, at, link, amount)
    no_route_follows_a_link_twice(nodes, link, levels - 1)
    prove every edge in edges {
      copied(nodes, edge.to, levels - 1, measure)
        == (if edge.link == link.number {
          0
        } else {
          copied_skipping(nodes, edge.to, levels - 1, measure, link.number)
        })
          + (if edge.link == link.number { amount } else { 0 })
          + amount * arrivals(nodes, edge.to, levels - 1, link.from)
    } by {
      each_arrival_adds(nodes, edge.to, levels - 1, measure, link, target)
    }

    sum_splits(
      edges,
      edge => copied(nodes, edge.to, levels - 1, measure),
      edge => if edge.link == link.number {
        0
      } else {
        copied_skipping(nodes, edge.to, levels - 1, measure, link.number)
      },
      edge => if edge.link == link.number { amount } else { 0 },
      edge => amount * arrivals(nodes, edge.to, levels - 1, link.from),
    )
    prove copied(nodes, at, levels, measure)
      == nodes[at].own.amount(measure)
        + edges.sum(edge => copied(nodes, edge.to, levels - 1, measure))
  }
}

proof fn sum_splits(
  edges: [Edge],
  whole: fn(Edge) -> Int,
  a: fn(Edge) -> Int,
  b: fn(Edge) -> Int,
  c: fn(Edge) -> Int,
) {
  require every edge in edges { whole(edge) == a(edge) + b(edge) + c(edge) }
  claim edges.sum(whole) == edges.sum(a) + edges.sum(b) + edges.sum(c)
}

proof fn no_route_follows_a_link_twice(nodes: [Node], link: Link, levels: Int) {
  require has_link(nodes, link), not is_endless(nodes, link.from)
  claim arrivals(nodes, link.to, levels, link.from) == 0

  if arrivals(nodes, link.to, levels, link.from) > 0 {
    prove every steps: Int { can_descend(nodes, link.from, steps) } by {
      comes_round(nodes, link, levels, link.from, 1, steps)
    }
  }
}

// If a link's target leads back to its folder, all that arrives at that folder is endless.
proof fn comes_round(nodes: [Node], link: Link, round: Int, at: Int, levels: Int, steps: Int) {
  require has_link(nodes, link), arrivals(nodes, at, levels, link.from) > 0
  require arrivals(nodes, link.to, round, link.from) > 0
  claim can_descend(nodes, at, steps)
  decreases max(steps, 0)

  if steps > 0 {
    if at == link.from {
      comes_round(nodes, link, round, link.to, round, steps - 1)
    } else if nodes[at].edges.first_where(
      edge => arrivals(nodes, edge.to, levels - 1, link.from) > 0
    ) is some(edge) {
      comes_round(nodes, link, round, edge.to, levels - 1, steps - 1)
    }
  }
}
