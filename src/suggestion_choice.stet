// Chooses links to leave out, so that no cycle is left.
//
// It starts from the real subfolders, which have no cycle, and adds the links one at a time. A link
// is suggested only if it would close a cycle among the edges that stay, so none is needless. That
// holds for any order of the links, so the guesswork in suggestion_order.stet can't break it.
import ./acyclic { Acyclic, allows_no_round_trip }
import ./link_graph { Link, LinkGraph, Node, are_all_links, has_distinct_links, has_link }
import ./meaning { Trip, has_subfolder, is_round_trip, subfolders_nest }
import ./outline { Outline }
import ./search { is_path, leads }
import ./suggestion_order { best_order }

// `cycle` is the nodes of a cycle that the link would close, from its target to its own folder.
// Only its outline exists when the program runs.
pub data Suggested { link: Link, cycle: ProofOnly<List<Size>>, outline: Outline }

// Whether a real subfolder, or a link that isn't suggested, leads straight from one node to the
// other.
pub spec fn still_leads(nodes: [Node], suggested: [Suggested], from: Int, to: Int) -> Bool {
  0 <= from < nodes.size and any edge in nodes[from].edges {
    edge.to == to and every entry in suggested { edge.link != entry.link.number }
  }
}

pub spec fn leave_no_cycle(nodes: [Node], suggested: [Suggested]) -> Bool {
  every trip: Trip {
    not (is_round_trip(trip.stops) and every i in 0..trip.stops.size - 1 {
      still_leads(nodes, suggested, trip.stops[i], trip.stops[i + 1])
    })
  }
}

// Each entry is a link, and its cycle needs no other link that's suggested.
pub spec fn are_all_needed(nodes: [Node], suggested: [Suggested]) -> Bool {
  suggested.all_distinct(entry => entry.link.number) and every entry in suggested {
    has_link(nodes, entry.link)
      and entry.outline.is_of(entry.cycle)
      and entry.cycle.size > 0
      and entry.cycle[0] == entry.link.to
      and entry.cycle[entry.cycle.size - 1] == entry.link.from
      and every i in 0..entry.cycle.size - 1 {
        still_leads(nodes, suggested, entry.cycle[i], entry.cycle[i + 1])
      }
  }
}

pub fn choose_suggested(graph: LinkGraph) -> List<Suggested> {
  proved require subfolders_nest(graph.nodes), has_distinct_links(graph.nodes)
  claim leave_no_cycle(graph.nodes, result), are_all_needed(graph.nodes, result)

  components = graph.shape().strongly_connected_components().labels
  suggest_in_order(graph, components, best_order(graph, components))
}

fn suggest_in_order(graph: LinkGraph, components: [u32], links: [Link]) -> List<Suggested> {
  proved require subfolders_nest(graph.nodes), are_all_links(graph.nodes, links)
  claim never panics
  claim terminates
  claim leave_no_cycle(graph.nodes, result), are_all_needed(graph.nodes, result)

  var acyclic = Acyclic.new(graph, components), suggested = List<Suggested>()
  for done, link in links {
    invariant acyclic.is_for(graph.nodes), suggested.all_distinct(entry => entry.link.number)
    invariant every entry in suggested {
      any i in 0..done { links[i] == entry.link }
    }

    invariant every from, node in graph.nodes {
      every edge in node.edges {
        if edge.link is none { acyclic.allows(from, edge.to) }
      }
    }

    invariant every i in 0..done {
      acyclic.allows(links[i].from, links[i].to)
        or any entry in suggested { entry.link == links[i] }
    }

    invariant every from: Int {
      every to: Int {
        if leads(acyclic.targets(), from, to) {
          is_settled(graph.nodes, links, done, suggested, from, to)
        }
      }
    }

    invariant every entry in suggested {
      is_path(acyclic.targets(), entry.cycle, entry.link.to, entry.link.from)
        and entry.outline.is_of(entry.cycle)
    }

    if acyclic.add_unless_cycle(link) is some(cycle) {
      suggested.push(Suggested { link, cycle: proof_only(cycle), outline: Outline(cycle) })
    }
  }

  prove every trip: Trip {
    not (is_round_trip(trip.stops) and every i in 0..trip.stops.size - 1 {
      still_leads(graph.nodes, suggested, trip.stops[i], trip.stops[i + 1])
    })
  } by {
    allows_no_round_trip(acyclic, trip)
  }

  suggested
}

// A subfolder leads there, or else a link that has had its turn and wasn't suggested.
spec fn is_settled(
  nodes: [Node],
  links: [Link],
  done: Int,
  suggested: [Suggested],
  from: Int,
  to: Int,
) -> Bool {
  has_subfolder(nodes, from, to) or any i in 0..min(done, links.size) {
    links[i].from == from
      and links[i].to == to
      and every entry in suggested { entry.link.number != links[i].number }
  }
}
