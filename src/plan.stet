// The suggested links, and the export that's left without them.
import ./bulk { Bulk }
import ./cuts { Cut, choose_cuts }
import ./link_graph { LinkGraph, top }
import ./meaning { is_endless, is_exact }
import ./totals { totals }

// `total` is what an export of `remaining` copies.
pub data Plan { cuts: List<Cut>, remaining: LinkGraph, total: Bulk }

pub fn plan(graph: LinkGraph) -> Plan {
  claim result.remaining.is_all_but(graph, cut_numbers(result.cuts))

  // The first of these holds because it's checked below. `choose_cuts` itself isn't proved.
  claim not is_endless(result.remaining.nodes, top)
  claim is_exact(result.remaining.nodes, top, result.total)

  cuts = choose_cuts(graph)
  remaining = graph.without(cut_numbers(cuts))
  total = totals(remaining)[top] else panic("the cuts leave no cycle")
  Plan { cuts, remaining, total }
}

fn cut_numbers(cuts: [Cut]) -> Set<Size> {
  claim every number: Size {
    result.has(number) == cuts.any(cut => cut.link.number == number)
  }

  Set.of(cuts.map(cut => cut.link.number))
}
