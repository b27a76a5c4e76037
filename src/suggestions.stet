// The suggested links, and the export that's left without them.
part proofs/keeping

import ./bulk { Bulk }
import ./link_graph { Link, LinkGraph, has_distinct_links, has_link, top }
import ./meaning {
  Trip, a_cycle_is_endless, all_end, has_no_cycle, has_subfolder, has_to_lead, is_endless, is_exact,
  is_round_trip, is_route, keeps_a_cycle, reaches_all, subfolders_nest, without_a_cycle_all_end,
}
import ./reach { marks_reached, reached_nodes }
import ./standstill { always_cuts_off, confirm_cutting_off }
import ./suggestion_choice {
  Suggested, are_all_needed, choose_suggested, leave_no_cycle, still_leads,
}
import ./tangles { tangles }
import ./totals { total_of_top, totals }

// `total` is what an export of `remaining` copies, and `reached` marks the nodes that it comes to.
pub data Suggestions {
  links: List<Suggested>,
  remaining: LinkGraph,
  total: Bulk,
  reached: List<Bool>,
}

// The scan only meets what the export reaches with every link in, so any other node has been lost.
pub fn Suggestions.cut_something_off(self) -> Bool { @reached.has(false) }

// No plan can both keep these links and break the cycles that they're on.
pub data KeptCycle { links: List<Link> }

pub spec fn Suggestions.is_right_for(self, graph: LinkGraph, kept: Set<Size>) -> Bool {
  @remaining.is_all_but(graph, numbers_of(@links))
    and (every entry in @links { not kept.has(entry.link.number) })
    and has_no_cycle(@remaining.nodes)
    and all_end(@remaining.nodes)
    and are_all_needed(graph.nodes, @links)
    and is_exact(@remaining.nodes, top, @total)
    and marks_reached(@remaining.nodes, @reached)
    and (reaches_all(@remaining.nodes) or always_cuts_off(graph, kept))
}

// `kept` has the numbers of the links that mustn't be suggested. Fails with a KeptCycle.
pub fn suggest(graph: LinkGraph, kept: Set<Size>) -> Suggestions {
  proved require has_distinct_links(graph.nodes)
  claim fails == keeps_a_cycle(graph.nodes, kept)
  claim if succeeds {
    result.is_right_for(graph, kept) and has_distinct_links(result.remaining.nodes)
  }

  refuse_kept_cycles(graph, kept)
  suggested = suggest_other_links(graph, kept)
  remaining = graph.without(numbers_of(suggested))
  prove every trip: Trip {
    not (is_round_trip(trip.stops) and is_route(remaining.nodes, trip.stops))
  } by {
    if is_route(remaining.nodes, trip.stops) {
      prove every i in 0..trip.stops.size - 1 {
        still_leads(graph.nodes, suggested, trip.stops[i], trip.stops[i + 1])
      }
    }
  }

  prove every at in 0..graph.nodes.size { not is_endless(remaining.nodes, at) } by {
    without_a_cycle_all_end(remaining.nodes, at)
  }

  suggestions = Suggestions {
    links: suggested,
    total: total_of_top(remaining),
    reached: reached_nodes(remaining),
    remaining,
  }

  if suggestions.cut_something_off() { confirm_cutting_off(graph, kept) }
  suggestions
}

fn refuse_kept_cycles(graph: LinkGraph, kept: Set<Size>) {
  claim fails == keeps_a_cycle(graph.nodes, kept)

  only_kept = graph.with_only(kept)
  proof only_a_kept_cycle_is_endless(graph, kept, only_kept)
  if totals(only_kept).any(total => total is none) {
    fail KeptCycle { links: tangles(only_kept).flat_map(tangle => tangle.links) }
  }
}

fn suggest_other_links(graph: LinkGraph, kept: Set<Size>) -> List<Suggested> {
  proved require has_distinct_links(graph.nodes), not keeps_a_cycle(graph.nodes, kept)
  claim leave_no_cycle(graph.nodes, result), are_all_needed(graph.nodes, result)
  claim every entry in result { not kept.has(entry.link.number) }

  pinned = graph.pinning(kept)
  proof pinned_links_nest(graph, kept, pinned)
  suggested = choose_suggested(pinned)
  proof suggestions_suit_the_whole(graph, kept, pinned, suggested)
  suggested
}

fn numbers_of(suggested: [Suggested]) -> Set<Size> {
  claim every number: Size {
    result.has(number) == suggested.any(entry => entry.link.number == number)
  }

  Set.of(suggested.map(entry => entry.link.number))
}
