// Why a link that's put back adds its target's total, times the number of routes to its folder.
part of ranking

// Whether `whole` leads everywhere that `left` does.
pub spec fn is_within(left: [Node], whole: [Node]) -> Bool {
  left.size == whole.size and every at, node in left {
    every edge in node.edges {
      any other in whole[at].edges { other.to == edge.to }
    }
  }
}

pub proof fn fewer_links_still_end(whole: LinkGraph, left: LinkGraph) {
  require is_within(left.nodes, whole.nodes), all_end(whole.nodes)
  claim all_end(left.nodes)

  prove every at in 0..left.nodes.size { not is_endless(left.nodes, at) } by {
    prove every steps: Int {
      if can_descend(left.nodes, at, steps) { can_descend(whole.nodes, at, steps) }
    } by {
      goes_no_deeper(whole.nodes, left.nodes, at, steps)
    }
  }
}

proof fn goes_no_deeper(whole: [Node], left: [Node], at: Int, steps: Int) {
  require is_within(left, whole)
  claim if can_descend(left, at, steps) { can_descend(whole, at, steps) }
  decreases max(steps, 0)

  if steps > 0 and 0 <= at < left.size {
    prove every edge in left[at].edges {
      if can_descend(left, edge.to, steps - 1) { can_descend(whole, edge.to, steps - 1) }
    } by {
      goes_no_deeper(whole, left, edge.to, steps - 1)
    }
  }
}

proof fn arrives_nowhere_new(whole: [Node], left: [Node], at: Int, levels: Int, goal: Int) {
  require is_within(left, whole), arrivals(whole, at, levels, goal) == 0
  claim arrivals(left, at, levels, goal) == 0
  decreases max(levels, 0)

  if levels > 0 and 0 <= at < left.size {
    prove every edge in left[at].edges { arrivals(left, edge.to, levels - 1, goal) == 0 } by {
      arrives_nowhere_new(whole, left, edge.to, levels - 1, goal)
    }
  }
}

proof fn visits_measure_a_restored_link(
  whole: [Node],
  left: [Node],
  link: Link,
  times: Int,
  target: Bulk,
  added: Bulk,
) {
  require is_within(left, whole), has_link(whole, link), not is_endless(whole, link.from)
  require is_visit_count(left, link.from, times), is_exact(left, link.to, target)
  require every measure: Measure { added.amount(measure) == target.amount(measure) * times }
  claim is_exact_if_restored(whole, left, link, times, added)

  prove every levels: Int {
    every measure: Measure {
      if not can_descend(whole, top, levels) {
        times == arrivals(left, top, levels, link.from)
          and added.amount(measure)
            == copied_restoring(left, top, levels, measure, link)
              - copied(left, top, levels, measure)
      }
    }
  } by {
    goes_no_deeper(whole, left, top, levels)
    each_arrival_restores(whole, left, top, levels, measure, link, target)
  }
}

proof fn each_arrival_restores(
  whole: [Node],
  left: [Node],
  at: Int,
  levels: Int,
  measure: Measure,
  link: Link,
  target: Bulk,
) {
  require is_within(left, whole), has_link(whole, link), not is_endless(whole, link.from)
  require levels <= Int.max_value(),
    is_exact(left, link.to, target),
    not can_descend(whole, at, levels)
  claim copied_restoring(left, at, levels, measure, link)
    == copied(left, at, levels, measure)
      + target.amount(measure) * arrivals(left, at, levels, link.from)
  decreases max(levels, 0)

  if levels > 0 and 0 <= at < left.size {
    spec edges = left[at].edges
    spec amount = target.amount(measure)
    prove every edge in edges {
      copied_restoring(left, edge.to, levels - 1, measure, link)
        == copied(left, edge.to, levels - 1, measure)
          + amount * arrivals(left, edge.to, levels - 1, link.from)
    } by {
      each_arrival_restores(whole, left, edge.to, levels - 1, measure, link, target)
    }

    // The link's target can't lead back to the link, so it adds just its own total.
    if at == link.from {
      no_route_follows_a_link_twice(whole, link, levels - 1)
      arrives_nowhere_new(whole, left, link.to, levels - 1, link.from)
      goes_no_deeper(whole, left, link.to, levels - 1)
      each_arrival_restores(whole, left, link.to, levels - 1, measure, link, target)
      prove copied_restoring(left, link.to, levels - 1, measure, link) == amount
    }

    sum_splits(
      edges,
      edge => copied_restoring(left, edge.to, levels - 1, measure, link),
      edge => copied(left, edge.to, levels - 1, measure),
      edge => amount * arrivals(left, edge.to, levels - 1, link.from),
      _ => 0,
    )
  }
}
