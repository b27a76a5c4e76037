// Guesses which links are to blame for the cycles, so that few have to be suggested.
//
// Finding the fewest is NP-hard. But a stray link is usually a bottleneck, which a visitor who
// wanders round a tangle has to keep passing through. So each round sets aside the busiest links of
// each tangle, until no tangle is left. A bad guess only makes for more suggestions.
import graph { Graph }
import ./link_graph { Link }

const wandering_steps = 24
const careful_rounds = 8  // These take only one link from each tangle.

// Returns the suspects, with the likeliest first. The other links make no cycle, even with `fixed`.
// `fixed` lists each node's targets by the edges that have to stay.
pub fn find_suspects(fixed: [List<Size>], links: [Link]) -> List<Link> {
  var suspects = List<Link>(), undecided = copy links, rounds = 0, batch: Size = 1
  while not undecided.is_empty() {
    all = graph_of(fixed, undecided)
    tangle_of = all.strongly_connected_components().labels
    undecided.retain(link => tangle_of[link.from] == tangle_of[link.to])

    tangled = all.filter_edges((from, edge) => tangle_of[from] == tangle_of[edge.target])
    leaving = traffic(tangled)
    entering = traffic(tangled.reversed())
    undecided.sort_by(link => -leaving[link.from] * entering[link.to])

    var seen = List.filled(fixed.size, 0)
    for link in replace(edit undecided, []) {
      edit rank = seen[tangle_of[link.from]]
      if rank < batch { suspects.push(link) } else { undecided.push(link) }
      rank += 1
    }

    // The batches grow, so the number of rounds is logarithmic in the number of links.
    rounds += 1
    if rounds >= careful_rounds { batch += batch.ceil_div(4) }
  }

  suspects
}

fn graph_of(fixed: [List<Size>], links: [Link]) -> Graph {
  var edges = links.map(link => (Int(link.from), Int(link.to)))
  for from, targets in fixed {
    for to in targets { edges.push((from, to)) }
  }

  Graph.from_edges(fixed.size, edges) else panic("a library has under 2^30 folders and links")
}

// Starts a visitor at each node, and lets them wander. Returns how many leave each node by each one
// of its edges. Half of them rest at each step, or they could go round in waves and never settle.
fn traffic(graph: Graph) -> List<F64> {
  var busy_nodes = List<Size>()
  for node in 0..graph.node_count {
    if not graph.successors(node).is_empty() { busy_nodes.push(node) }
  }

  var visitors = List.filled(graph.node_count, 1.0), leaving = List.filled(graph.node_count, 0.0)
  for _ in 0..wandering_steps {
    for node in busy_nodes {
      visitors[node] /= 2.0
      leaving[node] = visitors[node] / F64(graph.successors(node).size)
    }

    for node in busy_nodes {
      for target in graph.successors(node) { visitors[target] += leaving[node] }
    }
  }

  leaving
}
