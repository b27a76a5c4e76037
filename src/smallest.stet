// The smallest export that trimming can leave, without losing a book or a shelf.
//
// If no link is kept, that's each book once. But kept links can make a folder be copied many times,
// and then it matters which way into each other node stays.
//
// Choosing those ways isn't proved. So they're checked, by code that is.
part proofs/smallest

import big { Nat }
import ./bulk { Bulk }
import ./finite_order { finite_order }
import ./link_graph { Edge, Link, LinkGraph, Node, top }
import ./meaning {
  all_end, arrivals, can_descend, copied, ends_within_its_size, is_exact, is_reached,
}
import ./ranking { arrivals_settle, fewer_links_still_end, is_visit_count, is_within, visit_counts }
import ./reach { reached_nodes }
import ./totals { total_of_top }

// Whether every export that trims no kept link, and loses no node, copies at least this many bytes.
pub spec fn always_copies(graph: LinkGraph, kept: Set<Size>, bytes: Int) -> Bool {
  every left: LinkGraph {
    every trimmed: Set<Size> {
      every levels: Int {
        if is_allowed(graph, kept, left, trimmed) and not can_descend(left.nodes, top, levels) {
          copied(left.nodes, top, levels, :bytes) >= bytes
        }
      }
    }
  }
}

spec fn is_allowed(graph: LinkGraph, kept: Set<Size>, left: LinkGraph, trimmed: Set<Size>) -> Bool {
  left.is_all_but(graph, trimmed)
    and (every number in kept { not trimmed.has(number) })
    and every at in 0..graph.nodes.size {
      is_reached(left.nodes, at) == is_reached(graph.nodes, at)
    }
}

pub fn smallest_bytes(graph: LinkGraph, kept: Set<Size>) -> Nat {
  proved require all_end(graph.nodes)
  claim always_copies(graph, kept, result.value())

  ways = cheapest_ways(graph.pinning(kept))
  smallest = graph.with_only(kept.union(ways))
  proof fewer_links_still_end(graph, smallest)
  if not is_cheapest(graph, smallest, ways) { panic("the wrong ways in were chosen") }
  total = total_of_top(smallest)
  proof none_is_smaller(graph, kept, ways, smallest, total)
  total.bytes
}

// Whether `smallest` loses no node, and copies the target of each of `ways` no more often than any
// folder that leads there.
fn is_cheapest(graph: LinkGraph, smallest: LinkGraph, ways: Set<Size>) -> Bool {
  proved require all_end(graph.nodes), all_end(smallest.nodes)
  proved require smallest.nodes.size == graph.nodes.size
  claim if result { are_cheapest(graph.nodes, smallest.nodes, ways) }

  visits = visit_counts(smallest)
  chosen = targets_of(graph, ways)
  proof visits_are_arrivals(smallest, visits)
  for from, node in graph.nodes {
    if visits[from].is_zero() { continue }
    if node.edges.any(edge => chosen.has(edge.to) and visits[edge.to].compare(visits[from]) > 0) {
      return false
    }
  }

  not chosen.has(top) and reached_nodes(smallest) == reached_nodes(graph)
}

fn targets_of(graph: LinkGraph, links: Set<Size>) -> Set<Size> {
  claim every to: Size {
    if is_target(graph.nodes, links, to) { result.has(to) }
  }

  edges = graph.nodes.flat_map(node => node.edges.filter(edge => edge.is_among(links)))
  Set.of(edges.map(edge => edge.to))
}

// Returns the links that the smallest export needs, if any link may be trimmed. Each node that it
// wouldn't reach as a subfolder gets one, from the folder that's copied the fewest times. Going
// from the top down, those counts are final by the node's turn.
pub fn cheapest_ways(graph: LinkGraph) -> Set<Size> {
  var ways = Set<Size>(), cheapest = List<Link?>.filled(graph.nodes.size, none)
  var visits = List.filled(graph.nodes.size, Nat.zero())
  visits[top] = Nat.from_u64(1)
  for from in reverse finite_order(graph) {
    if visits[from].is_zero() {
      way = cheapest[from] else continue
      ways.add(way.number)
      visits[from] = visits[way.from]
    }

    for edge in graph.nodes[from].edges {
      if edge.link is some(number) {
        if cheapest[edge.to] is some(best) and visits[best.from].compare(visits[from]) <= 0 {
          continue
        }

        cheapest[edge.to] = Link { number, from, to: edge.to }
      } else {
        visits[edge.to] = visits[edge.to].add(visits[from])
      }
    }
  }

  ways
}
