// Everything that's worked out about a library, once it has been scanned.
import ./bulk { Bulk }
import ./library { Library, Uncounted }
import ./link_graph { LinkGraph, has_distinct_links, top }
import ./meaning { subfolders_nest }
import ./plan { Plan, plan }
import ./ranking { Ranked, rank }
import ./tangles { Tangle, tangles }
import ./totals { totals }

pub data Analysis {
  totals: List<Bulk?>,     // by node
  is_partial: List<Bool>,  // by node: whether it reaches something that couldn't be read
  tangles: List<Tangle>,
  plan: Plan,
  is_partial_after: List<Bool>,  // the same as `is_partial`, once the plan is followed
  ranking: List<Ranked>,         // the links that the plan leaves
}

pub fn analyze(library: Library) -> Analysis {
  proved require subfolders_nest(library.graph.nodes), has_distinct_links(library.graph.nodes)

  suggested = plan(library.graph)
  Analysis {
    totals: totals(library.graph),
    is_partial: partial_nodes(library.graph, library.uncounted),
    tangles: tangles(library.graph),
    is_partial_after: partial_nodes(suggested.remaining, library.uncounted),
    ranking: rank(suggested.remaining),
    plan: suggested,
  }
}

fn partial_nodes(graph: LinkGraph, uncounted: [Uncounted]) -> List<Bool> {
  var has_gap = List.filled(graph.nodes.size, false)
  for entry in uncounted {
    if entry.reason is :unreadable(_) { has_gap[entry.folder] = true }
  }

  graph.shape().ancestors(has_gap)
}
