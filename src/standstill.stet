// Shows that every plan would cut something off.
//
// The ways in aren't proved to reach all that could be reached. So if they don't, the nodes that
// were left waiting are checked, by code that is proved: each of them has to come after another.
import ./link_graph { LinkGraph, Node, top }
import ./meaning {
  arrivals, can_descend, ends_within_its_size, has_to_lead, is_a_plan, reaches_all,
}
import ./ways_in { left_waiting }

// Whether there's no way to end every cycle, keep the kept links, and still reach every node.
pub spec fn always_cuts_off(graph: LinkGraph, kept: Set<Size>) -> Bool {
  every left: LinkGraph {
    every left_out: Set<Size> {
      if is_a_plan(left, graph, kept, left_out) { not reaches_all(left.nodes) }
    }
  }
}

pub fn confirm_cutting_off(graph: LinkGraph, kept: Set<Size>) {
  claim always_cuts_off(graph, kept)

  waiting = left_waiting(graph.pinning(kept))
  if not is_standstill(graph, kept, waiting) { panic("a shelf was cut off needlessly") }
  prove every left: LinkGraph {
    every left_out: Set<Size> {
      if is_a_plan(left, graph, kept, left_out) { not reaches_all(left.nodes) }
    }
  } by {
    prove every at in waiting { not reaches_all(left.nodes) } by {
      waiting_never_ends(graph, kept, waiting, left, left_out, at, 0)
    }
  }
}

// Each of these nodes is held by another of them, or else can only be entered from them.
spec fn wait_for_each_other(nodes: [Node], kept: Set<Size>, waiting: Set<Size>) -> Bool {
  every at in waiting {
    at < nodes.size
      and ((any from in waiting { has_to_lead(nodes, kept, from, at) })
        or (at != top and every from, node in nodes {
          if any edge in node.edges { edge.to == at } { waiting.has(from) }
        }))
  }
}

fn is_standstill(graph: LinkGraph, kept: Set<Size>, waiting: Set<Size>) -> Bool {
  claim if result {
    not waiting.is_empty() and wait_for_each_other(graph.nodes, kept, waiting)
  }

  var held = Set<Size>(), open = Set.of([top])
  for from, node in graph.nodes {
    for done, edge in node.edges {
      invariant every at in held {
        any holder in waiting { has_to_lead(graph.nodes, kept, holder, at) }
      }

      invariant open.has(top) and every source in 0..=from {
        every i, other in graph.nodes[source].edges {
          if (source < from or i < done) and not waiting.has(source) { open.has(other.to) }
        }
      }

      if not waiting.has(from) {
        open.add(edge.to)
      } else if edge.link is none or edge.is_among(kept) {
        held.add(edge.to)
      }
    }
  }

  not waiting.is_empty()
    and waiting.all(at => at < graph.nodes.size and (held.has(at) or not open.has(at)))
}

// If a plan reached them all, each would have another above it, and so on for ever.
proof fn waiting_never_ends(
  graph: LinkGraph,
  kept: Set<Size>,
  waiting: Set<Size>,
  left: LinkGraph,
  left_out: Set<Size>,
  at: Size,
  steps: Int,
) {
  require wait_for_each_other(graph.nodes, kept, waiting), is_a_plan(left, graph, kept, left_out)
  require waiting.has(at), 0 <= steps <= left.nodes.size, can_descend(left.nodes, at, steps)
  claim not reaches_all(left.nodes)
  decreases left.nodes.size - steps

  ends_within_its_size(left.nodes, at)
  if reaches_all(left.nodes) {
    prove every levels: Int {
      if at != top and arrivals(left.nodes, top, levels, at) > 0 { has_edge_to(left.nodes, at) }
    } by {
      arrivals_need_an_edge(left.nodes, top, levels, at)
    }

    prove any from in waiting {
      from < left.nodes.size and any edge in left.nodes[from].edges { edge.to == at }
    }

    prove every from in waiting {
      not (from < left.nodes.size and any edge in left.nodes[from].edges { edge.to == at })
    } by {
      if from < left.nodes.size and any edge in left.nodes[from].edges { edge.to == at } {
        waiting_never_ends(graph, kept, waiting, left, left_out, from, steps + 1)
      }
    }
  }
}

spec fn has_edge_to(nodes: [Node], to: Int) -> Bool {
  any node in nodes {
    any edge in node.edges { edge.to == to }
  }
}

proof fn arrivals_need_an_edge(nodes: [Node], at: Int, levels: Int, goal: Int) {
  claim if at != goal and not has_edge_to(nodes, goal) { arrivals(nodes, at, levels, goal) == 0 }
  decreases max(levels, 0)

  if levels > 0 and 0 <= at < nodes.size and not has_edge_to(nodes, goal) {
    prove every edge in nodes[at].edges { arrivals(nodes, edge.to, levels - 1, goal) == 0 } by {
      arrivals_need_an_edge(nodes, edge.to, levels - 1, goal)
    }
  }
}
