// The edges that have been chosen to stay, and a search for the cycle that one more would close.
import ./link_graph { Link, LinkGraph }
import ./search { Edges }

// An edge that leads to a lower level is on no cycle, so `edges` leaves those out.
pub type Kept { levels: List<u32>, edges: Edges }

// Starts with the real subfolders, and no links.
pub fn Kept.new(graph: LinkGraph) -> Kept {
  levels = levels_of(graph)
  var edges = Edges.new(graph.nodes.size)
  for from, node in graph.nodes {
    for edge in node.edges {
      if edge.link is none and levels[from] == levels[edge.to] { edges.add(from, edge.to) }
    }
  }

  Kept { levels, edges }
}

// Numbers the nodes so that no edge leads to a higher number. The components are the finest such
// levels. Finding them isn't proved, so they're checked, and one level for all is only slower.
fn levels_of(graph: LinkGraph) -> List<u32> {
  labels = graph.shape().strongly_connected_components().labels
  for from, node in graph.nodes {
    if node.edges.any(edge => labels[edge.to] > labels[from]) {
      return List.filled(graph.nodes.size, u32(0))
    }
  }

  labels
}

pub fn Kept.may_be_on_cycle(self, from: Size, to: Size) -> Bool { @levels[from] == @levels[to] }

// Keeps the link, or else returns the cycle that it would close, from its target to its own folder.
pub fn Kept.add_unless_cycle(edit self, link: Link) -> List<Size>? {
  if not @may_be_on_cycle(link.from, link.to) { return none }
  if @edges.path(link.to, link.from) is some(cycle) { return cycle }
  @edges.add(link.from, link.to)
  none
}

// Lists the targets of each node's edges.
pub fn Kept.targets(self) -> [List<Size>] { @edges.targets() }
