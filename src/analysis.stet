// Everything that's worked out about a library, once it has been scanned.
import big { Nat }
import ./bulk { Bulk }
import ./gaps { marks_gaps, partial_nodes }
import ./library { Library }
import ./link_graph { LinkGraph, has_distinct_links }
import ./meaning { all_end, subfolders_nest }
import ./plan { Plan, plan }
import ./ranking { Ranked, are_exact, is_complete, is_in_order, rank }
import ./reach { each_book_once, is_each_book_once }
import ./tangles { Tangle, tangles }
import ./totals { are_totals, totals }
import ./trim { Trim, trim }

// What came of `--fit`.
pub type Fit = not_asked | too_small(size: Nat) | trimmed(size: Nat, trim: Trim)

spec fn Fit.is_right_for(self, graph: LinkGraph, once: Bulk, asked: Nat?) -> Bool {
  match self {
    :not_asked => asked is none
    :too_small(size) => asked == size and once.amount(:bytes) > size.value()
    :trimmed(size, trimmed) => asked == size
      and once.amount(:bytes) <= size.value()
      and trimmed.is_right_for(graph, Set(), size)
  }
}

pub fn Fit.trimmed_links(self) -> [Ranked] {
  if self is :trimmed(_, trimmed) { trimmed.links } else { [] }
}

// What's left of the graph that it was made for.
fn Fit.remaining(self, untrimmed: LinkGraph) -> read LinkGraph {
  if self is :trimmed(_, trimmed) { trimmed.remaining } else { untrimmed }
}

pub data Analysis {
  totals: List<Bulk?>,     // by node
  is_partial: List<Bool>,  // by node: whether it reaches something that couldn't be read
  tangles: List<Tangle>,
  plan: Plan,
  is_partial_after: List<Bool>,  // the same as `is_partial`, once the plan is followed
  once: Bulk,                    // each book that the plan leaves in the export, once
  fit: Fit,
  ranking: List<Ranked>,  // the links that are neither suggested nor trimmed
}

spec fn is_ranking_of(graph: LinkGraph, ranking: [Ranked]) -> Bool {
  are_exact(graph.nodes, ranking) and is_complete(graph.nodes, ranking) and is_in_order(ranking)
}

pub fn analyze(library: Library, size: Nat?) -> Analysis {
  proved require subfolders_nest(library.graph.nodes), has_distinct_links(library.graph.nodes)
  claim are_totals(library.graph.nodes, result.totals)
  claim marks_gaps(library.graph.nodes, library.uncounted, result.is_partial)
  claim result.plan.is_right_for(library.graph, Set())
  claim marks_gaps(result.plan.remaining.nodes, library.uncounted, result.is_partial_after)
  claim is_each_book_once(result.plan.remaining.nodes, result.once)
  claim result.fit.is_right_for(result.plan.remaining, result.once, size)
  claim match result.fit {
    :trimmed(_, trimmed) => is_ranking_of(trimmed.remaining, result.ranking)
    :not_asked | :too_small(_) => is_ranking_of(result.plan.remaining, result.ranking)
  }

  suggested = plan(library.graph) catch _ { panic("no link is kept yet") }
  once = each_book_once(suggested.remaining)
  fit = fit_to(suggested.remaining, once, size)
  Analysis {
    totals: totals(library.graph),
    is_partial: partial_nodes(library.graph, library.uncounted),
    tangles: tangles(library.graph),
    is_partial_after: partial_nodes(suggested.remaining, library.uncounted),
    ranking: rank(fit.remaining(suggested.remaining)),
    plan: suggested,
    once,
    fit,
  }
}

fn fit_to(graph: LinkGraph, once: Bulk, asked: Nat?) -> Fit {
  proved require has_distinct_links(graph.nodes), all_end(graph.nodes)
  claim result.is_right_for(graph, once, asked)

  size = asked else return :not_asked
  if once.bytes.compare(size) > 0 { :too_small(size) } else { :trimmed(size, trim(graph, size)) }
}
