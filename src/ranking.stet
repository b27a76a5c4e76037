// Ranks links by the bulk that they add, which is what the export would lose without each one.
import big { Nat }
import ./bulk { Bulk }
import ./finite_order { finite_order }
import ./link_graph { Link, LinkGraph, top }
import ./totals { totals }

// An export follows the link `times` times, and copies `added` by way of it.
pub data Ranked { link: Link, times: Nat, added: Bulk }

// Returns every link that an export follows, with the most bytes first, and then the most files.
// The export has to end.
pub fn rank(graph: LinkGraph) -> List<Ranked> {
  below = totals(graph)
  visits = visit_counts(graph)
  var ranked = List<Ranked>()
  for link in graph.links() {
    times = visits[link.from]
    if times.is_zero() { continue }

    // With no cycle, no route uses a link twice, so this counts nothing twice.
    target = below[link.to] else panic("all that a finite export reaches is finite")
    ranked.push(Ranked { link, times, added: target.times(times) })
  }

  ranked.sort_with((a, b) => a.added.is_more_than(b.added))
  ranked
}

// How many routes lead from the top to each node.
fn visit_counts(graph: LinkGraph) -> List<Nat> {
  var visits = List.filled(graph.nodes.size, Nat.zero())
  visits[top] = Nat.from_u64(1)
  for node in reverse finite_order(graph) {
    for edge in graph.nodes[node].edges { visits[edge.to] = visits[edge.to].add(visits[node]) }
  }

  visits
}
