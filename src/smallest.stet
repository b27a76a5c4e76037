// The smallest export that trimming can leave, without losing a book or a shelf.
//
// If no link is kept, that's each book once. But kept links can make a folder be copied many times,
// and then it matters which way into each other node stays.
import big { Nat }
import ./finite_order { finite_order }
import ./link_graph { Link, LinkGraph, top }
import ./meaning { all_end }
import ./ranking { fewer_links_still_end }
import ./totals { total_of_top }

pub fn smallest_bytes(graph: LinkGraph, kept: Set<Size>) -> Nat {
  proved require all_end(graph.nodes)

  smallest = graph.with_only(kept.union(cheapest_ways(graph.pinning(kept))))
  proof fewer_links_still_end(graph, smallest)
  total_of_top(smallest).bytes
}

// Returns the links that the smallest export needs, if any link may be trimmed. Each node that it
// wouldn't reach as a subfolder gets one, from the folder that's copied the fewest times. Going
// from the top down, those counts are final by the node's turn.
pub fn cheapest_ways(graph: LinkGraph) -> Set<Size> {
  var ways = Set<Size>(), cheapest = List<Link?>.filled(graph.nodes.size, none)
  var visits = List.filled(graph.nodes.size, Nat.zero())
  visits[top] = Nat.from_u64(1)
  for from in reverse finite_order(graph) {
    if visits[from].is_zero() {
      way = cheapest[from] else continue
      ways.add(way.number)
      visits[from] = visits[way.from]
    }

    for edge in graph.nodes[from].edges {
      if edge.link is some(number) {
        if cheapest[edge.to] is some(best) and visits[best.from].compare(visits[from]) <= 0 {
          continue
        }

        cheapest[edge.to] = Link { number, from, to: edge.to }
      } else {
        visits[edge.to] = visits[edge.to].add(visits[from])
      }
    }
  }

  ways
}
