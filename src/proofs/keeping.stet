// Why a kept link can be treated as a subfolder, unless that would put a folder inside itself.
part of suggestions

proof fn only_a_kept_cycle_is_endless(graph: LinkGraph, kept: Set<Size>, only_kept: LinkGraph) {
  require only_kept.has_only(graph, kept)
  claim all_end(only_kept.nodes) == not keeps_a_cycle(graph.nodes, kept)

  if has_no_cycle(only_kept.nodes) {
    prove every at in 0..only_kept.nodes.size { not is_endless(only_kept.nodes, at) } by {
      without_a_cycle_all_end(only_kept.nodes, at)
    }
  } else {
    prove every trip: Trip {
      if is_round_trip(trip.stops) and is_route(only_kept.nodes, trip.stops) {
        not all_end(only_kept.nodes)
      }
    } by {
      a_cycle_is_endless(only_kept.nodes, trip.stops, 0)
    }
  }
}

proof fn pinned_links_nest(graph: LinkGraph, kept: Set<Size>, pinned: LinkGraph) {
  require pinned.pins(graph, kept), not keeps_a_cycle(graph.nodes, kept)
  claim subfolders_nest(pinned.nodes)

  prove every from: Int {
    every to: Int {
      if has_subfolder(pinned.nodes, from, to) { has_to_lead(graph.nodes, kept, from, to) }
    }
  }
}

proof fn suggestions_suit_the_whole(
  graph: LinkGraph,
  kept: Set<Size>,
  pinned: LinkGraph,
  suggested: [Suggested],
) {
  require pinned.pins(graph, kept)
  require leave_no_cycle(pinned.nodes, suggested), are_all_needed(pinned.nodes, suggested)
  claim leave_no_cycle(graph.nodes, suggested), are_all_needed(graph.nodes, suggested)
  claim every entry in suggested { not kept.has(entry.link.number) }

  prove every from: Int {
    every to: Int {
      still_leads(pinned.nodes, suggested, from, to)
        == still_leads(graph.nodes, suggested, from, to)
    }
  }
}
