// The suggested links, and the export that's left without them.
import ./bulk { Bulk }
import ./cuts { Cut, are_all_needed, choose_cuts }
import ./link_graph { LinkGraph, has_distinct_links, top }
import ./meaning {
  all_end, has_no_cycle, is_endless, is_exact, subfolders_nest, without_a_cycle_all_end,
}
import ./totals { totals }

// `total` is what an export of `remaining` copies.
pub data Plan { cuts: List<Cut>, remaining: LinkGraph, total: Bulk }

pub fn plan(graph: LinkGraph) -> Plan {
  proved require subfolders_nest(graph.nodes), has_distinct_links(graph.nodes)
  claim result.remaining.is_all_but(graph, cut_numbers(result.cuts))
  claim has_no_cycle(result.remaining.nodes)
  claim all_end(result.remaining.nodes), has_distinct_links(result.remaining.nodes)
  claim are_all_needed(graph.nodes, result.cuts)
  claim is_exact(result.remaining.nodes, top, result.total)

  cuts = choose_cuts(graph)
  remaining = graph.without(cut_numbers(cuts))
  prove has_no_cycle(remaining.nodes)
  prove every at in 0..graph.nodes.size { not is_endless(remaining.nodes, at) } by {
    without_a_cycle_all_end(remaining.nodes, at)
  }

  Plan { cuts, remaining, total: total_of_top(remaining) }
}

fn total_of_top(graph: LinkGraph) -> Bulk {
  proved require not is_endless(graph.nodes, top)
  claim is_exact(graph.nodes, top, result)

  total = totals(graph)[top]
  prove total is not none
  total else never
}

fn cut_numbers(cuts: [Cut]) -> Set<Size> {
  claim every number: Size {
    result.has(number) == cuts.any(cut => cut.link.number == number)
  }

  Set.of(cuts.map(cut => cut.link.number))
}
