// The smallest export that any plan leaves, if it spares the kept links and reaches just what the
// suggestions do. If they cut nothing off, that covers plans with other suggestions too. Otherwise
// it covers only what trimming can make of these ones.
//
// If no link is kept, the smallest export is each book once. But kept links can make a folder be
// copied many times, and then it matters which way into each other node stays.
//
// Choosing those ways isn't proved. So they're checked, by code that is.
part proofs/smallest

import big { Nat }
import ./bulk { Bulk }
import ./link_graph { Edge, LinkGraph, Node, top }
import ./meaning {
  all_end, arrivals, can_descend, copied, ends_within_its_size, is_a_plan, is_exact, is_reached,
  reaches_all,
}
import ./reach { marks_reached, reached_nodes }
import ./suggestions { Suggestions }
import ./totals { total_of_top, totals }
import ./visits { arrivals_settle, is_visit_count, visit_counts }
import ./ways_in { ways_in_for_trimming }

// Whether every plan that's covered copies at least this many bytes.
pub spec fn is_lower_bound(
  whole: LinkGraph,
  suggestions: Suggestions,
  kept: Set<Size>,
  bytes: Int,
) -> Bool {
  if reaches_all(suggestions.remaining.nodes) {
    always_copies(whole, kept, suggestions.reached, bytes)
  } else {
    always_copies(suggestions.remaining, kept, suggestions.reached, bytes)
  }
}

// Whether every plan for `graph` that reaches just the marked nodes copies at least this many
// bytes.
spec fn always_copies(graph: LinkGraph, kept: Set<Size>, reached: [Bool], bytes: Int) -> Bool {
  every left: LinkGraph {
    every left_out: Set<Size> {
      every levels: Int {
        if is_a_plan(left, graph, kept, left_out)
            and marks_reached(left.nodes, reached)
            and not can_descend(left.nodes, top, levels) {
          copied(left.nodes, top, levels, :bytes) >= bytes
        }
      }
    }
  }
}

// `whole` still has the suggested links.
pub fn smallest_bytes(whole: LinkGraph, suggestions: Suggestions, kept: Set<Size>) -> Nat {
  proved require marks_reached(suggestions.remaining.nodes, suggestions.reached)
  claim is_lower_bound(whole, suggestions, kept, result.value())

  ways = ways_in_for_trimming(suggestions.remaining.pinning(kept))
  graph = if suggestions.cut_something_off() { suggestions.remaining } else { whole }
  confirmed_bytes(graph, kept, ways, suggestions.reached)
}

// What `graph` copies with only the kept links and `ways`, once it's confirmed that no plan for it
// copies less.
fn confirmed_bytes(graph: LinkGraph, kept: Set<Size>, ways: Set<Size>, reached: [Bool]) -> Nat {
  claim always_copies(graph, kept, reached, result.value())

  smallest = graph.with_only(kept.union(ways))
  if totals(smallest).any(total => total is none)
      or not is_cheapest(graph, smallest, ways, reached) {
    panic("the wrong ways in were chosen")
  }

  total = total_of_top(smallest)
  proof none_is_smaller(graph, kept, ways, reached, smallest, total)
  total.bytes
}

// Whether `smallest` reaches just the marked nodes, and copies the target of each of `ways` no more
// often than any folder that leads there in `graph`.
fn is_cheapest(graph: LinkGraph, smallest: LinkGraph, ways: Set<Size>, reached: [Bool]) -> Bool {
  proved require all_end(smallest.nodes), smallest.nodes.size == graph.nodes.size
  claim if result {
    are_cheapest(graph.nodes, smallest.nodes, ways) and marks_reached(smallest.nodes, reached)
  }

  visits = visit_counts(smallest)
  chosen = targets_of(graph, ways)
  proof visits_are_arrivals(smallest, visits)
  for from, node in graph.nodes {
    if visits[from].is_zero() { continue }
    if node.edges.any(edge => chosen.has(edge.to) and visits[edge.to].compare(visits[from]) > 0) {
      return false
    }
  }

  not chosen.has(top) and reached_nodes(smallest) == reached
}

fn targets_of(graph: LinkGraph, links: Set<Size>) -> Set<Size> {
  claim every to: Size {
    if is_target(graph.nodes, links, to) { result.has(to) }
  }

  edges = graph.nodes.flat_map(node => node.edges.filter(edge => edge.is_among(links)))
  Set.of(edges.map(edge => edge.to))
}
