// Separates the nodes whose export ends from those that can reach a cycle.
import ./link_graph { LinkGraph }

type Mark = unseen | open | endless | finite

// A node that the search is inside, and the first of its edges that isn't known to be finite.
data Visit { node: Size, next_edge: Size }

// Returns the nodes that can't reach a cycle, each after all the nodes that it leads to.
pub fn finite_order(graph: LinkGraph) -> List<Size> {
  var marks = List.filled(graph.nodes.size, Mark.unseen), order = List<Size>()
  for start in 0..graph.nodes.size {
    if marks[start] is :unseen { explore(graph, start, edit marks, edit order) }
  }

  order
}

// A depth-first search. It keeps its own stack, since a chain of links can be of any length.
fn explore(graph: LinkGraph, start: Size, edit marks: List<Mark>, edit order: List<Size>) {
  var trail: List<Visit> = [Visit { node: start, next_edge: 0 }]
  marks[start] = :open
  while trail.last() is some(visit) {
    edges = graph.nodes[visit.node].edges
    if visit.next_edge == edges.size {
      marks[visit.node] = :finite
      order.push(visit.node)
      _ = trail.pop()
      continue
    }

    next = edges[visit.next_edge].to
    match marks[next] {
      :finite => trail[trail.size - 1].next_edge += 1
      :unseen => {
        marks[next] = :open
        trail.push(Visit { node: next, next_edge: 0 })
      }
      :open | :endless => break
    }
  }

  // Whatever is still on the trail leads to the cycle that stopped the search.
  for visit in trail { marks[visit.node] = :endless }
}
