// Works out what an export of each node would copy, following each edge only once.
import ./bulk { Bulk, Measure }
import ./finite_order { finite_order, has_no_way_out, is_bottom_up }
import ./link_graph { LinkGraph, Node, top }
import ./meaning { can_descend, copied, is_endless, is_exact }

pub spec fn are_totals(nodes: [Node], found: [Bulk?]) -> Bool {
  found.size == nodes.size and every at in 0..found.size {
    (found[at] is none) == is_endless(nodes, at)
      and if found[at] is some(total) { is_exact(nodes, at, total) }
  }
}

// Returns each node's total, or none for a node that can reach a cycle.
pub fn totals(graph: LinkGraph) -> List<Bulk?> {
  claim are_totals(graph.nodes, result)

  order = finite_order(graph)
  var known = List<Bulk?>.filled(graph.nodes.size, none)
  for done, node in order {
    invariant every at in 0..known.size { (known[at] is not none) == order[..done].has(at) }
    invariant every at in 0..known.size {
      if known[at] is some(total) { is_exact(graph.nodes, at, total) }
    }

    known[node] = total_of(graph.nodes, node, known)
  }

  prove every i in 0..order.size { not can_descend(graph.nodes, order[i], order.size) } by {
    ordered_nodes_end(graph.nodes, order, order.size)
  }

  prove every steps: Int {
    every at in 0..known.size {
      if not order.has(at) { can_descend(graph.nodes, at, steps) }
    }
  } by {
    other_nodes_never_end(graph.nodes, order, steps)
  }

  known
}

pub fn total_of_top(graph: LinkGraph) -> Bulk {
  proved require not is_endless(graph.nodes, top)
  claim is_exact(graph.nodes, top, result)

  total = totals(graph)[top]
  prove total is not none  // So the next line can't stop the program.
  total else never
}

fn total_of(nodes: [Node], at: Size, known: [Bulk?]) -> Bulk {
  proved require at < nodes.size
  proved require every edge in nodes[at].edges {
    edge.to < known.size and known[edge.to] is some(below) and is_exact(nodes, edge.to, below)
  }

  claim is_exact(nodes, at, result)

  var total = copy nodes[at].own
  for done, edge in nodes[at].edges {
    invariant every levels: Int {
      every measure: Measure {
        if not can_descend(nodes, at, levels) {
          total.amount(measure)
            == nodes[at].own.amount(measure)
              + nodes[at].edges[..done].sum(edge => copied(nodes, edge.to, levels - 1, measure))
        }
      }
    }

    below = known[edge.to] else panic("a node comes after all that it leads to")
    total = total.plus(below)
  }

  total
}

pub proof fn ordered_nodes_end(nodes: [Node], order: [Size], steps: Int) {
  require is_bottom_up(nodes, order)
  claim every i in 0..min(steps, order.size) { not can_descend(nodes, order[i], steps) }
  decreases max(steps, 0)

  if steps > 0 { ordered_nodes_end(nodes, order, steps - 1) }
}

pub proof fn other_nodes_never_end(nodes: [Node], order: [Size], steps: Int) {
  require has_no_way_out(nodes, order)
  require every node in nodes {
    every edge in node.edges { edge.to < nodes.size }
  }

  claim every at in 0..nodes.size {
    if not order.has(at) { can_descend(nodes, at, steps) }
  }

  decreases max(steps, 0)

  if steps > 0 { other_nodes_never_end(nodes, order, steps - 1) }
}
