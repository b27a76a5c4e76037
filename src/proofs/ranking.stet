// Why a link's bulk is its target's total, times the number of routes to its folder.
part of ranking

pub spec fn is_visit_count(nodes: [Node], goal: Int, count: Int) -> Bool {
  every levels: Int {
    if not can_descend(nodes, top, levels) { count == arrivals(nodes, top, levels, goal) }
  }
}

pub proof fn arrivals_settle(nodes: [Node], at: Int, levels: Int, other_levels: Int, goal: Int) {
  require not can_descend(nodes, at, levels), not can_descend(nodes, at, other_levels)
  claim arrivals(nodes, at, levels, goal) == arrivals(nodes, at, other_levels, goal)
  decreases max(levels, 0)

  if 0 <= at < nodes.size {
    prove every edge in nodes[at].edges {
      arrivals(nodes, edge.to, levels - 1, goal) == arrivals(nodes, edge.to, other_levels - 1, goal)
    } by {
      arrivals_settle(nodes, edge.to, levels - 1, other_levels - 1, goal)
    }
  }
}

// The order has every node once, and none is as many levels deep as the order is long.
spec fn is_full_order(nodes: [Node], order: [Size]) -> Bool {
  is_bottom_up(nodes, order)
    and order.all_distinct(node => node)
    and every at in 0..nodes.size { order.has(at) and not can_descend(nodes, at, order.size) }
}

proof fn order_has_every_node(nodes: [Node], order: [Size]) {
  require all_end(nodes),
    is_bottom_up(nodes, order),
    has_no_way_out(nodes, order),
    order.all_distinct(node => node)
  require every node in nodes {
    every edge in node.edges { edge.to < nodes.size }
  }

  claim is_full_order(nodes, order)

  ordered_nodes_end(nodes, order, order.size)
  prove every at in 0..nodes.size { order.has(at) } by {
    prove every steps: Int { order.has(at) or can_descend(nodes, at, steps) } by {
      other_nodes_never_end(nodes, order, steps)
    }
  }
}

// The arrivals at `goal` that will come of the visits which the first `left` nodes of the order
// have yet to pass on.
spec fn owed(nodes: [Node], order: [Size], left: Int, visits: [Nat], goal: Int) -> Int {
  order[..left.clamp(0, order.size)].sum(
    node => value_at(visits, node) * arrivals(nodes, node, order.size, goal)
  )
}

spec fn value_at(visits: [Nat], node: Size) -> Int {
  if node < visits.size { visits[node].value() } else { 0 }
}

// Every arrival at `goal` has either been counted, or is still owed.
spec fn is_on_course(nodes: [Node], order: [Size], left: Int, visits: [Nat], goal: Size) -> Bool {
  0 <= left <= order.size
    and arrivals(nodes, top, order.size, goal)
      == owed(nodes, order, left, visits, goal)
        + if order[..left].has(goal) { 0 } else { value_at(visits, goal) }
}

spec fn is_passed_on(node: Node, at: Size, before: [Nat], after: [Nat]) -> Bool {
  after.size == before.size and at < before.size and every to in 0..after.size {
    after[to].value()
      == before[to].value()
        + node.edges.sum(edge => if edge.to == to { before[at].value() } else { 0 })
  }
}

proof fn stays_on_course(
  nodes: [Node],
  order: [Size],
  left: Int,
  before: [Nat],
  after: [Nat],
  goal: Size,
) {
  require is_full_order(nodes, order),
    0 <= left < order.size,
    goal < before.size,
    before.size == nodes.size
  require is_passed_on(nodes[order[left]], order[left], before, after)
  require is_on_course(nodes, order, left + 1, before, goal)
  claim is_on_course(nodes, order, left, after, goal)

  spec at = order[left]
  spec edges = nodes[at].edges
  spec times = before[at].value()
  spec rest = order[..left]
  spec depth = order.size

  // The node's own arrivals are those of its edges' targets, and itself if it's the goal.
  prove every edge in edges { rest.has(edge.to) }
  prove not can_descend(nodes, at, depth)
  prove every edge in edges {
    arrivals(nodes, edge.to, depth - 1, goal) == arrivals(nodes, edge.to, depth, goal)
  } by {
    arrivals_settle(nodes, edge.to, depth - 1, depth, goal)
  }

  spec below = edges.sum(edge => arrivals(nodes, edge.to, depth, goal))
  prove arrivals(nodes, at, depth, goal) == (if at == goal { 1 } else { 0 }) + below

  // Those targets now owe just that much more.
  passing_on_moves_the_debt(rest, edges, times, node => arrivals(nodes, node, depth, goal))
  prove every node in rest {
    value_at(after, node) * arrivals(nodes, node, depth, goal)
      == value_at(before, node) * arrivals(nodes, node, depth, goal)
        + edges.sum(edge => if edge.to == node { times } else { 0 }) * arrivals(
          nodes, node, depth, goal,
        )
  }

  prove owed(nodes, order, left, after, goal)
    == owed(nodes, order, left, before, goal) + times * below
  prove owed(nodes, order, left + 1, before, goal)
    == owed(nodes, order, left, before, goal) + times * arrivals(nodes, at, depth, goal)
  prove if not rest.has(goal) { value_at(after, goal) == value_at(before, goal) }
}

proof fn passing_on_moves_the_debt(
  rest: [Size],
  edges: [Edge],
  times: Int,
  weight: fn(Size) -> Int,
) {
  require rest.all_distinct(node => node), every edge in edges { rest.has(edge.to) }
  claim rest.sum(node => edges.sum(edge => if edge.to == node { times } else { 0 }) * weight(node))
    == times * edges.sum(edge => weight(edge.to))

  prove every node in rest {
    edges.sum(edge => if edge.to == node { times } else { 0 }) * weight(node)
      == edges.sum(edge => if node == edge.to { times * weight(edge.to) } else { 0 })
  } by {
    sum_scaled(
      edges,
      weight(node),
      edge => if edge.to == node { times } else { 0 },
      edge => if node == edge.to { times * weight(edge.to) } else { 0 },
    )
  }

  sum_by_rows_or_columns(
    rest,
    edges,
    (node, edge) => if node == edge.to { times * weight(edge.to) } else { 0 },
    node => edges.sum(edge => if edge.to == node { times } else { 0 }) * weight(node),
    edge => times * weight(edge.to),
  )
}

proof fn visits_measure_a_link(nodes: [Node], link: Link, times: Int, target: Bulk, added: Bulk) {
  require has_distinct_links(nodes),
    has_link(nodes, link),
    not is_endless(nodes, link.from),
    link.to < nodes.size
  require is_visit_count(nodes, link.from, times), is_exact(nodes, link.to, target)
  require every measure: Measure { added.amount(measure) == target.amount(measure) * times }
  claim is_exact_for_link(nodes, link.number, times, added)

  prove every levels: Int {
    every measure: Measure {
      if not can_descend(nodes, top, levels) {
        times == follows(nodes, top, levels, link.number)
          and added.amount(measure)
            == copied(nodes, top, levels, measure)
              - copied_skipping(nodes, top, levels, measure, link.number)
      }
    }
  } by {
    each_arrival_follows(nodes, top, levels, link)
    each_arrival_adds(nodes, top, levels, measure, link, target)
  }
}

proof fn each_arrival_follows(nodes: [Node], at: Int, levels: Int, link: Link) {
  require has_distinct_links(nodes), has_link(nodes, link)
  claim follows(nodes, at, levels, link.number) == arrivals(nodes, at, levels, link.from)
  decreases max(levels, 0)

  if levels > 0 and 0 <= at < nodes.size {
    spec edges = nodes[at].edges
    prove every edge in edges {
      follows(nodes, edge.to, levels - 1, link.number)
        == arrivals(nodes, edge.to, levels - 1, link.from)
    } by {
      each_arrival_follows(nodes, edge.to, levels - 1, link)
    }
  }
}

proof fn one_edge_is_the_link(nodes: [Node], at: Int, link: Link, amount: Int) {
  require has_distinct_links(nodes), has_link(nodes, link), 0 <= at < nodes.size
  claim nodes[at].edges.sum(edge => if edge.link == link.number { amount } else { 0 })
    == if at == link.from { amount } else { 0 }
  claim every edge in nodes[at].edges {
    if edge.link == link.number { at == link.from and edge.to == link.to }
  }
}

proof fn each_arrival_adds(
  nodes: [Node],
  at: Int,
  levels: Int,
  measure: Measure,
  link: Link,
  target: Bulk,
) {
  require has_distinct_links(nodes),
    has_link(nodes, link),
    not is_endless(nodes, link.from),
    link.to < nodes.size
  require levels <= Int.max_value(),
    is_exact(nodes, link.to, target),
    not can_descend(nodes, at, levels)
  claim copied(nodes, at, levels, measure)
      - copied_skipping(nodes, at, levels, measure, link.number)
    == target.amount(measure) * arrivals(nodes, at, levels, link.from)
  decreases max(levels, 0)

  if levels > 0 and 0 <= at < nodes.size {
    spec edges = nodes[at].edges
    spec amount = target.amount(measure)
    one_edge_is_the_link(nodes, at, link, amount)
    no_route_follows_a_link_twice(nodes, link, levels - 1)
    prove every edge in edges {
      copied(nodes, edge.to, levels - 1, measure)
        == (if edge.link == link.number {
          0
        } else {
          copied_skipping(nodes, edge.to, levels - 1, measure, link.number)
        })
          + (if edge.link == link.number { amount } else { 0 })
          + amount * arrivals(nodes, edge.to, levels - 1, link.from)
    } by {
      each_arrival_adds(nodes, edge.to, levels - 1, measure, link, target)
    }

    sum_splits(
      edges,
      edge => copied(nodes, edge.to, levels - 1, measure),
      edge => if edge.link == link.number {
        0
      } else {
        copied_skipping(nodes, edge.to, levels - 1, measure, link.number)
      },
      edge => if edge.link == link.number { amount } else { 0 },
      edge => amount * arrivals(nodes, edge.to, levels - 1, link.from),
    )
    prove copied(nodes, at, levels, measure)
      == nodes[at].own.amount(measure)
        + edges.sum(edge => copied(nodes, edge.to, levels - 1, measure))
  }
}

proof fn sum_splits(
  edges: [Edge],
  whole: fn(Edge) -> Int,
  a: fn(Edge) -> Int,
  b: fn(Edge) -> Int,
  c: fn(Edge) -> Int,
) {
  require every edge in edges { whole(edge) == a(edge) + b(edge) + c(edge) }
  claim edges.sum(whole) == edges.sum(a) + edges.sum(b) + edges.sum(c)
}

proof fn no_route_follows_a_link_twice(nodes: [Node], link: Link, levels: Int) {
  require has_link(nodes, link), not is_endless(nodes, link.from)
  claim arrivals(nodes, link.to, levels, link.from) == 0

  if arrivals(nodes, link.to, levels, link.from) > 0 {
    prove every steps: Int { can_descend(nodes, link.from, steps) } by {
      comes_round(nodes, link, levels, link.from, 1, steps)
    }
  }
}

// If a link's target leads back to its folder, all that arrives at that folder is endless.
proof fn comes_round(nodes: [Node], link: Link, round: Int, at: Int, levels: Int, steps: Int) {
  require has_link(nodes, link), arrivals(nodes, at, levels, link.from) > 0
  require arrivals(nodes, link.to, round, link.from) > 0
  claim can_descend(nodes, at, steps)
  decreases max(steps, 0)

  if steps > 0 {
    if at == link.from {
      comes_round(nodes, link, round, link.to, round, steps - 1)
    } else if nodes[at].edges.first_where(
      edge => arrivals(nodes, edge.to, levels - 1, link.from) > 0
    ) is some(edge) {
      comes_round(nodes, link, round, edge.to, levels - 1, steps - 1)
    }
  }
}
