// Everything that's worked out about a library, once it has been scanned.
import ./bulk { Bulk }
import ./library { Library, Uncounted }
import ./link_graph { LinkGraph }
import ./totals { totals }

// The lists are indexed by node. A node is partial if it reaches something that couldn't be read.
pub data Analysis { totals: List<Bulk?>, is_partial: List<Bool> }

pub fn analyze(library: Library) -> Analysis {
  Analysis {
    totals: totals(library.graph),
    is_partial: partial_nodes(library.graph, library.uncounted),
  }
}

fn partial_nodes(graph: LinkGraph, uncounted: [Uncounted]) -> List<Bool> {
  var has_gap = List.filled(graph.nodes.size, false)
  for entry in uncounted {
    if entry.reason is :unreadable(_) { has_gap[entry.folder] = true }
  }

  graph.shape().ancestors(has_gap)
}
