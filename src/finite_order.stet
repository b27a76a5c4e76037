// Separates the nodes whose export ends from those that can reach a cycle.
import ./link_graph { LinkGraph, Node }

// An open node holds its place on the search's trail, and a finite one its place in the order.
type Mark = unseen | open(Size) | endless | finite(Size)

// A node that the search is inside, and the first of its edges that isn't known to be finite.
data Visit { node: Size, next_edge: Size }

// Each node in the order comes after all the nodes that it leads to.
pub spec fn is_bottom_up(nodes: [Node], order: [Size]) -> Bool {
  every i in 0..order.size {
    order[i] < nodes.size and every edge in nodes[order[i]].edges {
      any j in 0..i { order[j] == edge.to }
    }
  }
}

// Each node that's missing from the order leads to another that's missing.
pub spec fn has_no_way_out(nodes: [Node], order: [Size]) -> Bool {
  every at in 0..nodes.size {
    if not order.has(at) {
      any edge in nodes[at].edges { not order.has(edge.to) }
    }
  }
}

// Returns the nodes that can't reach a cycle, each after all the nodes that it leads to.
pub fn finite_order(graph: LinkGraph) -> List<Size> {
  claim is_bottom_up(graph.nodes, result)
  claim has_no_way_out(graph.nodes, result)
  claim result.all_distinct(node => node)

  var marks = List.filled(graph.nodes.size, Mark.unseen), order = List<Size>()
  for start in 0..graph.nodes.size {
    invariant every at in 0..start { marks[at] is not :unseen }

    if marks[start] is :unseen { explore(graph, start, edit marks, edit order) }
  }

  order
}

// The finite nodes are just those in the order, and each endless one leads to another.
spec fn are_right(nodes: [Node], marks: [Mark], order: [Size]) -> Bool {
  marks.size == nodes.size
    and is_bottom_up(nodes, order)
    and (every i in 0..order.size { marks[order[i]] == :finite(i) })
    and (every at in 0..marks.size {
      if marks[at] is :finite(i) { i < order.size and order[i] == at }
    })
    and every at in 0..marks.size {
      if marks[at] is :endless {
        any edge in nodes[at].edges { edge.to < marks.size and marks[edge.to] is :endless }
      }
    }
}

// The trail has just the open nodes, and each is at the edge that leads to the next.
spec fn is_trail(nodes: [Node], marks: [Mark], trail: [Visit]) -> Bool {
  marks.size == nodes.size
    and (every i in 0..trail.size {
      trail[i].node < nodes.size
        and marks[trail[i].node] == :open(i)
        and trail[i].next_edge <= nodes[trail[i].node].edges.size
    })
    and (every at in 0..marks.size {
      if marks[at] is :open(i) { i < trail.size and trail[i].node == at }
    })
    and (every i in 0..trail.size {
      every k in 0..trail[i].next_edge {
        nodes[trail[i].node].edges[k].to < marks.size
          and marks[nodes[trail[i].node].edges[k].to] is :finite(_)
      }
    })
    and every i in 0..trail.size - 1 {
      trail[i].next_edge < nodes[trail[i].node].edges.size
        and nodes[trail[i].node].edges[trail[i].next_edge].to == trail[i + 1].node
    }
}

// A depth-first search. It keeps its own stack, since a chain of links can be of any length.
fn explore(graph: LinkGraph, start: Size, edit marks: List<Mark>, edit order: List<Size>) {
  proved require are_right(graph.nodes, marks, order), start < marks.size, marks[start] is :unseen
  proved require every mark in marks { mark is not :open(_) }
  claim are_right(graph.nodes, marks, order)
  claim every mark in marks { mark is not :open(_) }
  claim every at in 0..marks.size {
    if marks[at] is :unseen { at != start and (old marks)[at] is :unseen }
  }

  var trail: List<Visit> = [Visit { node: start, next_edge: 0 }]
  marks[start] = :open(0)
  while trail.last() is some(visit) {
    invariant are_right(graph.nodes, marks, order), is_trail(graph.nodes, marks, trail)

    edges = graph.nodes[visit.node].edges
    if visit.next_edge == edges.size {
      marks[visit.node] = :finite(order.size)
      order.push(visit.node)
      _ = trail.pop()
      continue
    }

    next = edges[visit.next_edge].to
    match marks[next] {
      :finite(_) => trail[trail.size - 1].next_edge += 1
      :unseen => {
        marks[next] = :open(trail.size)
        trail.push(Visit { node: next, next_edge: 0 })
      }
      :open(_) | :endless => break
    }
  }

  // Whatever is still on the trail leads to the cycle that stopped the search.
  spec before = marks
  for done, visit in trail {
    invariant every at in 0..marks.size {
      marks[at] == if before[at] is :open(i) and i < done { :endless } else { before[at] }
    }

    marks[visit.node] = :endless
  }
}
