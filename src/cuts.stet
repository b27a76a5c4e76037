// Chooses links to leave out, so that no cycle is left.
//
// It starts from the real subfolders, which have no cycle, and adds the links one at a time. A link
// is cut only if it would close a cycle among the edges that stay, so no cut is needless. That
// holds for any order of the links, so the guesswork in link_order.stet can't break it.
import ./kept { Kept }
import ./link_graph { Link, LinkGraph }
import ./link_order { best_order }

// `cycle` is the nodes of a cycle that the link would close, from its target to its own folder.
pub data Cut { link: Link, cycle: List<Size> }

pub fn choose_cuts(graph: LinkGraph) -> List<Cut> { cut_in_order(graph, best_order(graph)) }

fn cut_in_order(graph: LinkGraph, links: [Link]) -> List<Cut> {
  var kept = Kept.new(graph), cuts = List<Cut>()
  for link in links {
    if kept.add_unless_cycle(link) is some(cycle) { cuts.push(Cut { link, cycle }) }
  }

  cuts
}
