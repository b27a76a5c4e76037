// Chooses links to leave out, so that no cycle is left.
//
// It starts from the real subfolders, which have no cycle, and adds the links one at a time. A link
// is cut only if it would close a cycle among the edges that stay, so no cut is needless.
import ./kept { Kept }
import ./link_graph { Link, LinkGraph, top }
import ./suspects { Verdict, find_suspects }

// `cycle` is the nodes of a cycle that the link would close, from its target to its own folder.
pub data Cut { link: Link, cycle: List<Size> }

// An edge between two strongly connected components is on no cycle, so `kept` leaves those out.
type Chooser { components: List<u32>, kept: Kept, cuts: List<Cut> = [] }

pub fn choose_cuts(graph: LinkGraph) -> List<Cut> {
  var chooser = Chooser.new(graph)
  undecided = chooser.keep_ways_in(graph)
  Verdict { innocent, suspects } = find_suspects(chooser.kept.targets(), undecided)
  for link in innocent { chooser.kept.add(link.from, link.to) }
  for link in reverse suspects { _ = chooser.keep_or_cut(link) }
  take chooser.cuts
}

fn Chooser.new(graph: LinkGraph) -> Chooser {
  components = graph.shape().strongly_connected_components().labels
  var kept = Kept.new(graph.nodes.size)
  for from, node in graph.nodes {
    for edge in node.edges {
      if edge.link is none and components[from] == components[edge.to] { kept.add(from, edge.to) }
    }
  }

  Chooser { components, kept }
}

fn Chooser.is_on_cycle(self, link: Link) -> Bool { @components[link.from] == @components[link.to] }

// Returns true if the link stays.
fn Chooser.keep_or_cut(edit self, link: Link) -> Bool {
  if not @is_on_cycle(link) { return true }
  if @kept.path(link.to, link.from) is some(cycle) {
    @cuts.push(Cut { link, cycle })
    return false
  }

  @kept.add(link.from, link.to)
  true
}

// Decides first on the links that bring a new folder into the export, since cutting one of those
// could lose its books. Returns all the other links that are on a cycle.
fn Chooser.keep_ways_in(edit self, graph: LinkGraph) -> List<Link> {
  var is_reached = List.filled(graph.nodes.size, false), waiting = Deque<Link>()
  var undecided = List<Link>()
  reach(graph, top, edit is_reached, edit waiting)
  while waiting.pop_front() is some(link) {
    if is_reached[link.to] {
      if @is_on_cycle(link) { undecided.push(link) }
    } else if @keep_or_cut(link) {
      reach(graph, link.to, edit is_reached, edit waiting)
    }
  }

  undecided + graph.links().filter(link => not is_reached[link.from] and @is_on_cycle(link))
}

// Marks a node and the real folders below it, and queues the links in those that are new.
fn reach(graph: LinkGraph, start: Size, edit is_reached: List<Bool>, edit links: Deque<Link>) {
  var folders: List<Size> = [start]
  while folders.pop() is some(from) {
    if replace(edit is_reached[from], true) { continue }
    for edge in graph.nodes[from].edges {
      match edge.link {
        some(number) => links.push_back(Link { number, from, to: edge.to })
        none => folders.push(edge.to)
      }
    }
  }
}
