// Works out what an export of each node would copy, following each edge only once.
import ./bulk { Bulk }
import ./finite_order { finite_order }
import ./link_graph { LinkGraph, Node }

// Returns each node's total, or none for a node that can reach a cycle.
pub fn totals(graph: LinkGraph) -> List<Bulk?> {
  var known = List<Bulk?>.filled(graph.nodes.size, none)
  for node in finite_order(graph) { known[node] = total_of(graph.nodes[node], known) }
  known
}

fn total_of(node: Node, known: [Bulk?]) -> Bulk {
  var total = copy node.own
  for edge in node.edges {
    below = known[edge.to] else panic("a node comes after all that it leads to")
    total = total.plus(below)
  }

  total
}
