// The suggested links, and the export that's left without them.
import ./bulk { Bulk }
import ./cuts { Cut, choose_cuts }
import ./link_graph { LinkGraph, top }
import ./totals { totals }

// `total` is what an export of `remaining` copies.
pub data Plan { cuts: List<Cut>, remaining: LinkGraph, total: Bulk }

pub fn plan(graph: LinkGraph) -> Plan {
  cuts = choose_cuts(graph)
  remaining = graph.without(Set.of(cuts.map(cut => cut.link.number)))
  total = totals(remaining)[top] else panic("the cuts leave no cycle")
  Plan { cuts, remaining, total }
}
