// Chooses links to leave out, so that no cycle is left.
//
// It starts from the real subfolders, which have no cycle, and adds the links one at a time. A link
// is cut only if it would close a cycle among the edges that stay, so no cut is needless. That
// holds for any order of the links, so the guesswork in link_order.stet can't break it.
import ./acyclic { Acyclic, allows_no_round_trip }
import ./link_graph { Link, LinkGraph, Node, are_all_links, has_distinct_links, has_link }
import ./link_order { best_order }
import ./meaning { Trip, has_subfolder, is_round_trip, subfolders_nest }
import ./outline { Outline }
import ./search { is_path, leads }

// `cycle` is the nodes of a cycle that the link would close, from its target to its own folder.
// Only its outline exists when the program runs.
pub data Cut { link: Link, cycle: ProofOnly<List<Size>>, outline: Outline }

// Whether a real subfolder, or a link that isn't cut, leads straight from one node to the other.
pub spec fn still_leads(nodes: [Node], cuts: [Cut], from: Int, to: Int) -> Bool {
  0 <= from < nodes.size and any edge in nodes[from].edges {
    edge.to == to and every cut in cuts { edge.link != cut.link.number }
  }
}

pub spec fn leave_no_cycle(nodes: [Node], cuts: [Cut]) -> Bool {
  every trip: Trip {
    not (is_round_trip(trip.stops) and every i in 0..trip.stops.size - 1 {
      still_leads(nodes, cuts, trip.stops[i], trip.stops[i + 1])
    })
  }
}

// Each cut is of a link, and its cycle needs no other link that's cut.
pub spec fn are_all_needed(nodes: [Node], cuts: [Cut]) -> Bool {
  cuts.all_distinct(cut => cut.link.number) and every cut in cuts {
    has_link(nodes, cut.link)
      and cut.outline.is_of(cut.cycle)
      and cut.cycle.size > 0
      and cut.cycle[0] == cut.link.to
      and cut.cycle[cut.cycle.size - 1] == cut.link.from
      and every i in 0..cut.cycle.size - 1 {
        still_leads(nodes, cuts, cut.cycle[i], cut.cycle[i + 1])
      }
  }
}

pub fn choose_cuts(graph: LinkGraph) -> List<Cut> {
  proved require subfolders_nest(graph.nodes), has_distinct_links(graph.nodes)
  claim leave_no_cycle(graph.nodes, result), are_all_needed(graph.nodes, result)

  components = graph.shape().strongly_connected_components().labels
  cut_in_order(graph, components, best_order(graph, components))
}

fn cut_in_order(graph: LinkGraph, components: [u32], links: [Link]) -> List<Cut> {
  proved require subfolders_nest(graph.nodes), are_all_links(graph.nodes, links)
  claim never panics
  claim terminates
  claim leave_no_cycle(graph.nodes, result), are_all_needed(graph.nodes, result)

  var acyclic = Acyclic.new(graph, components), cuts = List<Cut>()
  for done, link in links {
    invariant acyclic.is_for(graph.nodes), cuts.all_distinct(cut => cut.link.number)
    invariant every cut in cuts {
      any i in 0..done { links[i] == cut.link }
    }

    invariant every from, node in graph.nodes {
      every edge in node.edges {
        if edge.link is none { acyclic.allows(from, edge.to) }
      }
    }

    invariant every i in 0..done {
      acyclic.allows(links[i].from, links[i].to) or any cut in cuts { cut.link == links[i] }
    }

    invariant every from: Int {
      every to: Int {
        if leads(acyclic.targets(), from, to) {
          is_settled(graph.nodes, links, done, cuts, from, to)
        }
      }
    }

    invariant every cut in cuts {
      is_path(acyclic.targets(), cut.cycle, cut.link.to, cut.link.from)
        and cut.outline.is_of(cut.cycle)
    }

    if acyclic.add_unless_cycle(link) is some(cycle) {
      cuts.push(Cut { link, cycle: proof_only(cycle), outline: Outline(cycle) })
    }
  }

  prove every trip: Trip {
    not (is_round_trip(trip.stops) and every i in 0..trip.stops.size - 1 {
      still_leads(graph.nodes, cuts, trip.stops[i], trip.stops[i + 1])
    })
  } by {
    allows_no_round_trip(acyclic, trip)
  }

  cuts
}

// A subfolder leads there, or else a link that has had its turn and wasn't cut.
spec fn is_settled(
  nodes: [Node],
  links: [Link],
  done: Int,
  cuts: [Cut],
  from: Int,
  to: Int,
) -> Bool {
  has_subfolder(nodes, from, to) or any i in 0..min(done, links.size) {
    links[i].from == from
      and links[i].to == to
      and every cut in cuts { cut.link.number != links[i].number }
  }
}
