// The smallest export that trimming can leave, without losing a book or a shelf.
//
// If no link is kept, that's each book once. But kept links can make a folder be copied many times,
// and then it matters which way into each other node stays.
//
// Choosing those ways isn't proved. So they're checked, by code that is.
part proofs/smallest

import big { Nat }
import ./bulk { Bulk }
import ./link_graph { Edge, LinkGraph, Node, top }
import ./meaning {
  all_end, arrivals, can_descend, copied, ends_within_its_size, is_a_plan, is_exact, is_reached,
}
import ./ranking { arrivals_settle, is_visit_count, is_within, visit_counts }
import ./reach { reached_nodes }
import ./totals { total_of_top, totals }
import ./ways_in { ways_in_for_trimming }

// Whether every plan for `whole` that reaches just what `graph` does copies at least this many
// bytes.
pub spec fn always_copies(whole: LinkGraph, graph: LinkGraph, kept: Set<Size>, bytes: Int) -> Bool {
  every left: LinkGraph {
    every left_out: Set<Size> {
      every levels: Int {
        if is_a_plan(left, whole, kept, left_out)
            and reach_alike(left.nodes, graph.nodes)
            and not can_descend(left.nodes, top, levels) {
          copied(left.nodes, top, levels, :bytes) >= bytes
        }
      }
    }
  }
}

spec fn reach_alike(a: [Node], b: [Node]) -> Bool {
  every at in 0..a.size { is_reached(a, at) == is_reached(b, at) }
}

// `whole` is `graph`, or else has its suggested links too. Then this also checks that no other
// suggestions would allow a smaller export.
pub fn smallest_bytes(whole: LinkGraph, graph: LinkGraph, kept: Set<Size>) -> Nat {
  proved require all_end(graph.nodes), whole.nodes.size == graph.nodes.size
  claim always_copies(whole, graph, kept, result.value())

  ways = ways_in_for_trimming(graph.pinning(kept))
  smallest = whole.with_only(kept.union(ways))
  if totals(smallest).any(total => total is none) or not is_cheapest(whole, graph, smallest, ways) {
    panic("the wrong ways in were chosen")
  }

  total = total_of_top(smallest)
  proof none_is_smaller(whole, graph, kept, ways, smallest, total)
  total.bytes
}

// Whether `smallest` loses no node of `graph`, and copies the target of each of `ways` no more
// often than any folder that leads there in `whole`.
fn is_cheapest(whole: LinkGraph, graph: LinkGraph, smallest: LinkGraph, ways: Set<Size>) -> Bool {
  proved require all_end(graph.nodes), all_end(smallest.nodes)
  proved require smallest.nodes.size == whole.nodes.size
  claim if result {
    are_cheapest(whole.nodes, smallest.nodes, ways) and reach_alike(smallest.nodes, graph.nodes)
  }

  visits = visit_counts(smallest)
  chosen = targets_of(whole, ways)
  proof visits_are_arrivals(smallest, visits)
  for from, node in whole.nodes {
    if visits[from].is_zero() { continue }
    if node.edges.any(edge => chosen.has(edge.to) and visits[edge.to].compare(visits[from]) > 0) {
      return false
    }
  }

  not chosen.has(top) and reached_nodes(smallest) == reached_nodes(graph)
}

fn targets_of(graph: LinkGraph, links: Set<Size>) -> Set<Size> {
  claim every to: Size {
    if is_target(graph.nodes, links, to) { result.has(to) }
  }

  edges = graph.nodes.flat_map(node => node.edges.filter(edge => edge.is_among(links)))
  Set.of(edges.map(edge => edge.to))
}
