// The suggested links, and the export that's left without them.
import ./bulk { Bulk }
import ./cuts { Cut, are_all_needed, choose_cuts, still_leads }
import ./link_graph { LinkGraph, has_distinct_links, top }
import ./meaning {
  Trip, all_end, has_no_cycle, is_endless, is_exact, is_round_trip, is_route, subfolders_nest,
  without_a_cycle_all_end,
}
import ./totals { total_of_top }

// `total` is what an export of `remaining` copies.
pub data Plan { cuts: List<Cut>, remaining: LinkGraph, total: Bulk }

pub spec fn Plan.is_right_for(self, graph: LinkGraph) -> Bool {
  @remaining.is_all_but(graph, cut_numbers(@cuts))
    and has_no_cycle(@remaining.nodes)
    and all_end(@remaining.nodes)
    and are_all_needed(graph.nodes, @cuts)
    and is_exact(@remaining.nodes, top, @total)
}

pub fn plan(graph: LinkGraph) -> Plan {
  proved require subfolders_nest(graph.nodes), has_distinct_links(graph.nodes)
  claim result.is_right_for(graph), has_distinct_links(result.remaining.nodes)

  cuts = choose_cuts(graph)
  remaining = graph.without(cut_numbers(cuts))
  prove every trip: Trip {
    not (is_round_trip(trip.stops) and is_route(remaining.nodes, trip.stops))
  } by {
    if is_route(remaining.nodes, trip.stops) {
      prove every i in 0..trip.stops.size - 1 {
        still_leads(graph.nodes, cuts, trip.stops[i], trip.stops[i + 1])
      }
    }
  }

  prove every at in 0..graph.nodes.size { not is_endless(remaining.nodes, at) } by {
    without_a_cycle_all_end(remaining.nodes, at)
  }

  Plan { cuts, remaining, total: total_of_top(remaining) }
}

fn cut_numbers(cuts: [Cut]) -> Set<Size> {
  claim every number: Size {
    result.has(number) == cuts.any(cut => cut.link.number == number)
  }

  Set.of(cuts.map(cut => cut.link.number))
}
