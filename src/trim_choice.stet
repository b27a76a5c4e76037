// Chooses which links to trim. It takes them in order until the export fits, and then puts back
// those that later ones made needless.
import big { Nat }
import ./finite_order { finite_order }
import ./link_graph { LinkGraph, has_distinct_links, top }
import ./meaning { all_end }
import ./ranking { fewer_links_still_end }
import ./totals { totals }
import ./trim_order { trim_order }
import ./ways_in { ways_in_for_trimming }

// Light links go back first, since more of them fit. In each pass, a link may take the room that's
// left divided by one of these. The last has to be 1, or a needless link could stay trimmed.
const room_divisors: List<u64> = [4096, 256, 16, 4, 1]

// Returns link numbers. The export only fits without them if the smallest export does.
pub fn choose_trimmed(graph: LinkGraph, size: Nat) -> Set<Size> {
  proved require has_distinct_links(graph.nodes), all_end(graph.nodes)

  if room_left(bytes_below(graph), size) is not none { return Set() }
  order = order_that_fits(graph, size)
  needed = List
    .filled_by(order.size, count => count)
    .partition_point(count => not fits_without(graph, order[..count], size))

  var trimmed = Set.of(order[..needed])
  for divisor in room_divisors { put_back(graph, size, Nat.from_u64(divisor), edit trimmed) }
  trimmed
}

// Taking the heaviest links first may leave a node no way in but from a folder that kept links copy
// many times. If that's too much, the cheapest ways stay. They don't from the start, since one of
// them may be the one link that's enough.
fn order_that_fits(graph: LinkGraph, size: Nat) -> List<Size> {
  proved require has_distinct_links(graph.nodes), all_end(graph.nodes)

  order = trim_order(graph, size)
  if fits_without(graph, order, size) { return order }
  pinned = graph.pinning(ways_in_for_trimming(graph))
  proof fewer_links_still_end(graph, pinned)
  trim_order(pinned, size)
}

fn fits_without(graph: LinkGraph, links: [Size], size: Nat) -> Bool {
  room_left(bytes_below(graph.without(Set.of(links))), size) is not none
}

fn bytes_below(graph: LinkGraph) -> List<Nat> {
  totals(graph).map(total => (total else panic("no cycle is left to trim")).bytes)
}

fn room_left(below: [Nat], size: Nat) -> Nat? { size.checked_sub(below[top]) }

// Going from the top down, a folder's visits are final when its turn comes, and nothing below it
// has changed yet. So each link's bulk is exact. And it only grows after that, while the room
// shrinks.
fn put_back(graph: LinkGraph, size: Nat, divisor: Nat, edit trimmed: Set<Size>) {
  below = bytes_below(graph.without(trimmed))
  var room = room_left(below, size) else return
  var visits = List.filled(graph.nodes.size, Nat.zero())
  visits[top] = Nat.from_u64(1)
  for from in reverse finite_order(graph) {
    for edge in graph.nodes[from].edges {
      if edge.link is some(number) and trimmed.has(number) {
        added = visits[from].mul(below[edge.to])
        if added.mul(divisor).compare(room) > 0 { continue }
        room = room.checked_sub(added) else panic("it was just found to fit")
        _ = trimmed.swap_remove(number)
      }

      visits[edge.to] = visits[edge.to].add(visits[from])
    }
  }
}
