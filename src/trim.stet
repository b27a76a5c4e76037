// The links that are trimmed to fit a size, and the export that's left without them.
//
// Choosing them isn't proved. So the choice is measured afresh by code that is, and is checked.
import big { Nat }
import ./bulk { Bulk }
import ./link_graph { LinkGraph, has_distinct_links, top }
import ./meaning { all_end, is_exact, is_reached }
import ./ranking {
  Ranked, are_exact_if_restored, fewer_links_still_end, has_just, is_in_order, rank_left_out,
}
import ./reach { reached_nodes }
import ./totals { total_of_top }
import ./trim_choice { choose_trimmed }

// Each of `links` has what putting only it back would add. `total` is what `remaining` copies.
pub data Trim {
  numbers: ProofOnly<Set<Size>>,
  links: List<Ranked>,
  remaining: LinkGraph,
  total: Bulk,
}

pub spec fn Trim.is_right_for(self, graph: LinkGraph, kept: Set<Size>, size: Nat) -> Bool {
  @is_measured_for(graph) and @loses_nothing_of(graph) and @spares(kept) and @just_fits(size)
}

spec fn Trim.is_measured_for(self, graph: LinkGraph) -> Bool {
  @remaining.is_all_but(graph, @numbers)
    and has_just(graph.nodes, @numbers, @links)
    and has_distinct_links(@remaining.nodes)
    and all_end(@remaining.nodes)
    and is_exact(@remaining.nodes, top, @total)
    and are_exact_if_restored(graph.nodes, @remaining.nodes, @links)
    and is_in_order(@links)
}

spec fn Trim.loses_nothing_of(self, graph: LinkGraph) -> Bool {
  every at in 0..graph.nodes.size {
    is_reached(@remaining.nodes, at) == is_reached(graph.nodes, at)
  }
}

spec fn Trim.spares(self, kept: Set<Size>) -> Bool {
  every entry in @links { not kept.has(entry.link.number) }
}

// It fits, and wouldn't with any one link back.
spec fn Trim.just_fits(self, size: Nat) -> Bool {
  @total.amount(:bytes) <= size.value() and every entry in @links {
    @total.amount(:bytes) + entry.added.amount(:bytes) > size.value()
  }
}

// The smallest export with the kept links has to fit in `size`.
pub fn trim(graph: LinkGraph, size: Nat, kept: Set<Size>) -> Trim {
  proved require has_distinct_links(graph.nodes), all_end(graph.nodes)
  claim result.is_right_for(graph, kept, size)

  pinned = graph.pinning(kept)
  proof fewer_links_still_end(graph, pinned)
  trimmed = measure(graph, choose_trimmed(pinned, size))
  if not is_sound(trimmed, graph, size, kept) { panic("the wrong links were chosen for trimming") }
  trimmed
}

fn measure(graph: LinkGraph, chosen: Set<Size>) -> Trim {
  proved require has_distinct_links(graph.nodes), all_end(graph.nodes)
  claim result.is_measured_for(graph)

  remaining = graph.without(chosen)
  proof fewer_links_still_end(graph, remaining)
  links = rank_left_out(graph, remaining, chosen)
  Trim { numbers: proof_only(chosen), links, total: total_of_top(remaining), remaining }
}

fn is_sound(trimmed: Trim, graph: LinkGraph, size: Nat, kept: Set<Size>) -> Bool {
  proved require all_end(graph.nodes), trimmed.is_measured_for(graph)
  claim if result {
    trimmed.loses_nothing_of(graph) and trimmed.spares(kept) and trimmed.just_fits(size)
  }

  room = size.checked_sub(trimmed.total.bytes) else return false
  trimmed.links.all(
    entry => entry.added.bytes.compare(room) > 0 and not kept.has(entry.link.number)
  ) and reached_nodes(trimmed.remaining) == reached_nodes(graph)
}
