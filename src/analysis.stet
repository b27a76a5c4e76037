// Everything that's worked out about a library, once it has been scanned.
import big { Nat }
import ./bulk { Bulk }
import ./cut_off { CutOff, cut_off }
import ./gaps { marks_gaps, partial_nodes, reaches_gap }
import ./library { Library }
import ./link_graph { LinkGraph, has_distinct_links, top }
import ./meaning { all_end, keeps_a_cycle, subfolders_nest }
import ./ranking { Ranked, are_exact, is_complete, is_in_order, rank }
import ./reach { each_book_once, is_each_book_once, marks_reached }
import ./smallest { is_lower_bound, smallest_bytes }
import ./suggestions { Suggestions, suggest }
import ./tangles { Tangle, tangles }
import ./totals { are_totals, totals }
import ./trim { Trim, trim }

// What came of `--fit`.
pub type Fit =
  | not_asked
  | too_small(size: Nat)           // even for each book once
  | too_small_for_kept(size: Nat)  // only because of the kept links
  | trimmed(size: Nat, trim: Trim)

// `whole` still has the suggested links.
spec fn Fit.is_right_for(
  self,
  whole: LinkGraph,
  suggestions: Suggestions,
  kept: Set<Size>,
  once: Bulk,
  asked: Nat?,
) -> Bool {
  match self {
    :not_asked => asked is none
    :too_small(size) => asked == size and once.amount(:bytes) > size.value()
    :too_small_for_kept(size) => asked == size
      and once.amount(:bytes) <= size.value()
      and not kept.is_empty()
      and is_lower_bound(whole, suggestions, kept, size.value() + 1)
    :trimmed(size, trimmed) => asked == size
      and once.amount(:bytes) <= size.value()
      and trimmed.is_right_for(suggestions.remaining, kept, size)
  }
}

pub fn Fit.is_impossible(self) -> Bool { self is :too_small(_) | :too_small_for_kept(_) }

pub fn Fit.trimmed_links(self) -> [Ranked] {
  if self is :trimmed(_, trimmed) { trimmed.links } else { [] }
}

// What's left of the graph that it was made for.
fn Fit.remaining(self, untrimmed: LinkGraph) -> read LinkGraph {
  if self is :trimmed(_, trimmed) { trimmed.remaining } else { untrimmed }
}

pub data Analysis {
  totals: List<Bulk?>,     // by node
  is_partial: List<Bool>,  // by node: whether it reaches something that couldn't be read
  tangles: List<Tangle>,
  suggestions: Suggestions,
  is_remaining_partial: Bool,  // the same for the top, without the suggested links
  once: Bulk,                  // each book that the suggestions leave in the export, once
  cut_off: CutOff,
  fit: Fit,
  ranking: List<Ranked>,  // the links that are neither suggested nor trimmed
}

// The skipped, suggested and trimmed links, in order.
pub fn Analysis.planned_paths(self, library: Library) -> List<Text> {
  links =
    @suggestions.links.map(entry => entry.link) + @fit.trimmed_links().map(entry => entry.link)
  (library.skipped.keys() + links.map(link => library.link_paths[link.number])).sorted()
}

spec fn is_ranking_of(graph: LinkGraph, ranking: [Ranked]) -> Bool {
  are_exact(graph.nodes, ranking) and is_complete(graph.nodes, ranking) and is_in_order(ranking)
}

spec fn Analysis.is_right_for(self, library: Library, kept: Set<Size>, size: Nat?) -> Bool {
  are_totals(library.graph.nodes, @totals)
    and marks_gaps(library.graph.nodes, library.uncounted, @is_partial)
    and @suggestions.is_right_for(library.graph, kept)
    and @is_remaining_partial == reaches_gap(@suggestions.remaining.nodes, library.uncounted, top)
    and is_each_book_once(@suggestions.remaining.nodes, @once)
    and @cut_off.is_right_for(library, @suggestions.remaining.nodes)
    and @fit.is_right_for(library.graph, @suggestions, kept, @once, size)
    and match @fit {
      :trimmed(_, trimmed) => is_ranking_of(trimmed.remaining, @ranking)
      :not_asked | :too_small(_) | :too_small_for_kept(_) =>
        is_ranking_of(@suggestions.remaining, @ranking)
    }
}

// Fails with a KeptCycle.
pub fn analyze(library: Library, size: Nat?) -> Analysis {
  proved require subfolders_nest(library.graph.nodes), has_distinct_links(library.graph.nodes)
  claim fails == keeps_a_cycle(library.graph.nodes, library.kept_numbers())
  claim if library.kept_numbers().is_empty() { succeeds }
  claim if succeeds { result.is_right_for(library, library.kept_numbers(), size) }

  kept = library.kept_numbers()
  suggestions = suggest(library.graph, kept)
  once = each_book_once(suggestions.remaining, suggestions.reached)
  fit = fit_to(library.graph, suggestions, kept, once, size)
  Analysis {
    totals: totals(library.graph),
    is_partial: partial_nodes(library.graph, library.uncounted),
    tangles: tangles(library.graph),
    is_remaining_partial: partial_nodes(suggestions.remaining, library.uncounted)[top],
    ranking: rank(fit.remaining(suggestions.remaining)),
    cut_off: cut_off(library, suggestions.remaining.nodes, suggestions.reached),
    suggestions,
    once,
    fit,
  }
}

fn fit_to(
  whole: LinkGraph,
  suggestions: Suggestions,
  kept: Set<Size>,
  once: Bulk,
  asked: Nat?,
) -> Fit {
  proved require has_distinct_links(suggestions.remaining.nodes),
    all_end(suggestions.remaining.nodes),
    marks_reached(suggestions.remaining.nodes, suggestions.reached)
  claim result.is_right_for(whole, suggestions, kept, once, asked)

  size = asked else return :not_asked
  if once.bytes.compare(size) > 0 { return :too_small(size) }
  if not kept.is_empty() and smallest_bytes(whole, suggestions, kept).compare(size) > 0 {
    return :too_small_for_kept(size)
  }

  :trimmed(size, trim(suggestions.remaining, size, kept))
}
