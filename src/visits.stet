// Counts how many times an export comes to each node.
part proofs/visits

import big { Nat }
import ./finite_order { finite_order, has_no_way_out, is_bottom_up }
import ./link_graph { Edge, LinkGraph, Node, top }
import ./meaning { all_end, arrivals, can_descend }
import ./totals { ordered_nodes_end, other_nodes_never_end }

pub spec fn is_visit_count(nodes: [Node], goal: Int, count: Int) -> Bool {
  every levels: Int {
    if not can_descend(nodes, top, levels) { count == arrivals(nodes, top, levels, goal) }
  }
}

// How many routes lead from the top to each node.
pub fn visit_counts(graph: LinkGraph) -> List<Nat> {
  proved require all_end(graph.nodes)
  claim result.size == graph.nodes.size
  claim every goal, count in result { is_visit_count(graph.nodes, goal, count.value()) }

  order = finite_order(graph)
  proof order_has_every_node(graph.nodes, order)
  var visits = List.filled(graph.nodes.size, Nat.zero())
  visits[top] = Nat.from_u64(1)
  prove every goal in 0..visits.size { is_on_course(graph.nodes, order, order.size, visits, goal) }

  for left in reverse 0..order.size {
    invariant every goal in 0..visits.size { is_on_course(graph.nodes, order, left, visits, goal) }

    spec before = visits
    pass_on(graph.nodes[order[left]], order[left], edit visits)
    prove every goal in 0..visits.size { is_on_course(graph.nodes, order, left, visits, goal) } by {
      stays_on_course(graph.nodes, order, left, before, visits, goal)
    }
  }

  prove every goal, count in visits { is_visit_count(graph.nodes, goal, count.value()) } by {
    prove every levels: Int {
      if not can_descend(graph.nodes, top, levels) {
        count.value() == arrivals(graph.nodes, top, levels, goal)
      }
    } by {
      arrivals_settle(graph.nodes, top, levels, order.size, goal)
    }
  }

  visits
}

// Each visit to a node makes one visit by each of its edges.
fn pass_on(node: Node, at: Size, edit visits: List<Nat>) {
  proved require at < visits.size, every edge in node.edges { edge.to < visits.size }
  claim is_passed_on(node, at, old visits, visits)

  times = copy visits[at]
  for edge in node.edges { visits[edge.to] = visits[edge.to].add(times) }
}
