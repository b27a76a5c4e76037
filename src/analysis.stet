// Everything that's worked out about a library, once it has been scanned.
import ./bulk { Bulk }
import ./gaps { marks_gaps, partial_nodes }
import ./library { Library }
import ./link_graph { has_distinct_links }
import ./meaning { subfolders_nest }
import ./plan { Plan, plan }
import ./ranking { Ranked, are_exact, is_complete, is_in_order, rank }
import ./reach { each_book_once, is_each_book_once }
import ./tangles { Tangle, tangles }
import ./totals { are_totals, totals }

pub data Analysis {
  totals: List<Bulk?>,     // by node
  is_partial: List<Bool>,  // by node: whether it reaches something that couldn't be read
  tangles: List<Tangle>,
  plan: Plan,
  is_partial_after: List<Bool>,  // the same as `is_partial`, once the plan is followed
  once: Bulk,                    // each book that the plan leaves in the export, once
  ranking: List<Ranked>,         // the links that the plan leaves
}

pub fn analyze(library: Library) -> Analysis {
  proved require subfolders_nest(library.graph.nodes), has_distinct_links(library.graph.nodes)
  claim are_totals(library.graph.nodes, result.totals)
  claim marks_gaps(library.graph.nodes, library.uncounted, result.is_partial)
  claim result.plan.is_right_for(library.graph)
  claim marks_gaps(result.plan.remaining.nodes, library.uncounted, result.is_partial_after)
  claim is_each_book_once(result.plan.remaining.nodes, result.once)
  claim are_exact(result.plan.remaining.nodes, result.ranking)
  claim is_complete(result.plan.remaining.nodes, result.ranking), is_in_order(result.ranking)

  suggested = plan(library.graph)
  Analysis {
    totals: totals(library.graph),
    is_partial: partial_nodes(library.graph, library.uncounted),
    tangles: tangles(library.graph),
    is_partial_after: partial_nodes(suggested.remaining, library.uncounted),
    once: each_book_once(suggested.remaining),
    ranking: rank(suggested.remaining),
    plan: suggested,
  }
}
