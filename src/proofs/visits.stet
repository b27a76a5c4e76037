// Why passing the visits on from the top down counts every route once.
part of visits

pub proof fn arrivals_settle(nodes: [Node], at: Int, levels: Int, other_levels: Int, goal: Int) {
  require not can_descend(nodes, at, levels), not can_descend(nodes, at, other_levels)
  claim arrivals(nodes, at, levels, goal) == arrivals(nodes, at, other_levels, goal)
  decreases max(levels, 0)

  if 0 <= at < nodes.size {
    prove every edge in nodes[at].edges {
      arrivals(nodes, edge.to, levels - 1, goal) == arrivals(nodes, edge.to, other_levels - 1, goal)
    } by {
      arrivals_settle(nodes, edge.to, levels - 1, other_levels - 1, goal)
    }
  }
}

// The order has every node once, and none is as many levels deep as the order is long.
spec fn is_full_order(nodes: [Node], order: [Size]) -> Bool {
  is_bottom_up(nodes, order)
    and order.all_distinct(node => node)
    and every at in 0..nodes.size { order.has(at) and not can_descend(nodes, at, order.size) }
}

proof fn order_has_every_node(nodes: [Node], order: [Size]) {
  require all_end(nodes),
    is_bottom_up(nodes, order),
    has_no_way_out(nodes, order),
    order.all_distinct(node => node)
  require every node in nodes {
    every edge in node.edges { edge.to < nodes.size }
  }

  claim is_full_order(nodes, order)

  ordered_nodes_end(nodes, order, order.size)
  prove every at in 0..nodes.size { order.has(at) } by {
    prove every steps: Int { order.has(at) or can_descend(nodes, at, steps) } by {
      other_nodes_never_end(nodes, order, steps)
    }
  }
}

// The arrivals at `goal` that will come of the visits which the first `left` nodes of the order
// have yet to pass on.
spec fn owed(nodes: [Node], order: [Size], left: Int, visits: [Nat], goal: Int) -> Int {
  order[..left.clamp(0, order.size)].sum(
    node => value_at(visits, node) * arrivals(nodes, node, order.size, goal)
  )
}

spec fn value_at(visits: [Nat], node: Size) -> Int {
  if node < visits.size { visits[node].value() } else { 0 }
}

// Every arrival at `goal` has either been counted, or is still owed.
spec fn is_on_course(nodes: [Node], order: [Size], left: Int, visits: [Nat], goal: Size) -> Bool {
  0 <= left <= order.size
    and arrivals(nodes, top, order.size, goal)
      == owed(nodes, order, left, visits, goal)
        + if order[..left].has(goal) { 0 } else { value_at(visits, goal) }
}

spec fn is_passed_on(node: Node, at: Size, before: [Nat], after: [Nat]) -> Bool {
  after.size == before.size and at < before.size and every to in 0..after.size {
    after[to].value()
      == before[to].value()
        + node.edges.sum(edge => if edge.to == to { before[at].value() } else { 0 })
  }
}

proof fn stays_on_course(
  nodes: [Node],
  order: [Size],
  left: Int,
  before: [Nat],
  after: [Nat],
  goal: Size,
) {
  require is_full_order(nodes, order),
    0 <= left < order.size,
    goal < before.size,
    before.size == nodes.size
  require is_passed_on(nodes[order[left]], order[left], before, after)
  require is_on_course(nodes, order, left + 1, before, goal)
  claim is_on_course(nodes, order, left, after, goal)

  spec at = order[left]
  spec edges = nodes[at].edges
  spec times = before[at].value()
  spec rest = order[..left]
  spec depth = order.size

  // The node's own arrivals are those of its edges' targets, and itself if it's the goal.
  prove every edge in edges { rest.has(edge.to) }
  prove not can_descend(nodes, at, depth)
  prove every edge in edges {
    arrivals(nodes, edge.to, depth - 1, goal) == arrivals(nodes, edge.to, depth, goal)
  } by {
    arrivals_settle(nodes, edge.to, depth - 1, depth, goal)
  }

  spec below = edges.sum(edge => arrivals(nodes, edge.to, depth, goal))
  prove arrivals(nodes, at, depth, goal) == (if at == goal { 1 } else { 0 }) + below

  // Those targets now owe just that much more.
  passing_on_moves_the_debt(rest, edges, times, node => arrivals(nodes, node, depth, goal))
  prove every node in rest {
    value_at(after, node) * arrivals(nodes, node, depth, goal)
      == value_at(before, node) * arrivals(nodes, node, depth, goal)
        + edges.sum(edge => if edge.to == node { times } else { 0 }) * arrivals(
          nodes, node, depth, goal,
        )
  }

  prove owed(nodes, order, left, after, goal)
    == owed(nodes, order, left, before, goal) + times * below
  prove owed(nodes, order, left + 1, before, goal)
    == owed(nodes, order, left, before, goal) + times * arrivals(nodes, at, depth, goal)
  prove if not rest.has(goal) { value_at(after, goal) == value_at(before, goal) }
}

proof fn passing_on_moves_the_debt(
  rest: [Size],
  edges: [Edge],
  times: Int,
  weight: fn(Size) -> Int,
) {
  require rest.all_distinct(node => node), every edge in edges { rest.has(edge.to) }
  claim rest.sum(node => edges.sum(edge => if edge.to == node { times } else { 0 }) * weight(node))
    == times * edges.sum(edge => weight(edge.to))

  prove every node in rest {
    edges.sum(edge => if edge.to == node { times } else { 0 }) * weight(node)
      == edges.sum(edge => if node == edge.to { times * weight(edge.to) } else { 0 })
  } by {
    sum_scaled(
      edges,
      weight(node),
      edge => if edge.to == node { times } else { 0 },
      edge => if node == edge.to { times * weight(edge.to) } else { 0 },
    )
  }

  sum_by_rows_or_columns(
    rest,
    edges,
    (node, edge) => if node == edge.to { times * weight(edge.to) } else { 0 },
    node => edges.sum(edge => if edge.to == node { times } else { 0 }) * weight(node),
    edge => times * weight(edge.to),
  )
}
